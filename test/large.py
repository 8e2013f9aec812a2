#!/usr/bin/env python3
"""Runs the built program on large logs, and checks each picture against a plain count of the rows."""
import os
import random
import re
import shlex
import subprocess
from collections import Counter
from xml.etree import ElementTree

from graphs import Graph

SVG = "{http://www.w3.org/2000/svg}"
rng = random.Random(1)


def wandering(step_count):
    """A session that mostly moves on, and sometimes goes back or jumps."""
    place = 0
    while place < step_count:
        yield f"page {place}"
        if rng.random() < 0.12:
            return
        place = rng.choice([place + 1] * 6 + [place, max(place - 1, 0), rng.randrange(step_count)])


def leading_number(text):
    return int(text.split()[0].replace(",", ""))


def read_picture(svg):
    """Returns each arrow's label, and the notes in each step's box."""
    arrows, boxes = {}, {}
    for element in ElementTree.fromstring(svg).find(SVG + "g"):
        if element.tag == SVG + "g":
            ends = re.fullmatch(r"(.*) → (.*): \d+", element.find(SVG + "title").text).groups()
            arrows[ends] = sum(leading_number(label.text) for label in element.findall(SVG + "text"))
        elif element.tag == SVG + "rect":
            notes = None
        elif notes is None:
            notes = boxes["(start)" if element.text == "Start" else element.text] = []
        else:
            notes.append(element.text)
    return arrows, boxes


def check_lines(svg):
    """Each line runs between the boxes that its title names, and a busier one is never thinner."""
    elements = list(ElementTree.fromstring(svg).find(SVG + "g"))
    frames = {
        "(start)" if name.text == "Start" else name.text: [float(box.get(part)) for part in ("x", "y", "width", "height")]
        for box, name in zip(elements, elements[1:])
        if box.tag == SVG + "rect"
    }

    def touches(point, step):
        (x, y), (left, top, width, height) = map(float, point.split(",")), frames[step]
        return abs(min(x - left, left + width - x, y - top, top + height - y)) < 0.21

    weights = []
    for arrow in (element for element in elements if element.tag == SVG + "g"):
        source, target, count = re.fullmatch(r"(.*) → (.*): (\d+)", arrow.find(SVG + "title").text).groups()
        lines, heads, labels = (arrow.findall(SVG + tag) for tag in ("path", "polygon", "text"))
        assert int(count) == sum(leading_number(label.text) for label in labels), (source, target)
        assert len(lines) == len(heads) == len(labels) <= (2 if target == "(end)" else 1), (source, target)
        for line, head, label in zip(lines, heads, labels):
            assert touches(re.match(r"M([-\d.,]+)", line.get("d"))[1], source), (source, target)
            assert target == "(end)" or touches(head.get("points").split()[1], target), (source, target)
            weights.append((leading_number(label.text), float(line.get("stroke-width"))))
    widths = [width for _, width in sorted(weights)]
    assert widths == sorted(widths)


def check_endings(svg, sessions, boxes, goal):
    """Each session's ending is beside its last step, as finished or left, or else in the heading."""
    root, drawn = ElementTree.fromstring(svg), Counter()
    for arrow in root.find(SVG + "g").findall(SVG + "g"):
        if ending := re.fullmatch(r"(.*) → \(end\): \d+", arrow.find(SVG + "title").text):
            for label in arrow.findall(SVG + "text"):
                drawn[ending[1], label.text.split()[1]] += leading_number(label.text)
    shown = [steps for steps in sessions if steps[-1] in boxes]
    assert dict(drawn) == Counter((steps[-1], "finished" if goal in steps else "left") for steps in shown)

    hidden = len(sessions) - len(shown)
    lines = [text.text for text in root.findall(SVG + "text") if text.text.startswith("Sessions that end")]
    assert lines == ([f"Sessions that end at hidden steps: {hidden:,}"] if hidden else [])


def check_min(arrows, bare, boxes, moves, least):
    """Counts from `least` up are drawn, and below it just what --detail 0 draws, apart from loops."""
    everything = set(boxes) | {"(end)"}
    common = {move for move, count in moves.items() if set(move) <= everything and count >= least}
    assert set(arrows) == common | {(a, b) for a, b in bare if a != b}, least


def check(sessions, runs):
    """Each run has its options, and the fewest and most steps that it may show."""
    rows = [f"{n},{step},{time}\n" for n, steps in enumerate(sessions) for time, step in enumerate(steps)]
    rng.shuffle(rows)
    with open("log.csv", "w") as log:
        log.writelines(["session,step,time\n"] + rows)
    moves = Counter(move for steps in sessions for move in zip(["(start)"] + steps, steps + ["(end)"]))
    visits = Counter(step for steps in sessions for step in ["(start)"] + steps)

    for options, fewest, most in runs:
        args = shlex.split(options)
        svg = subprocess.check_output([os.environ["PROGRAM"], "log.csv", *args])
        arrows, boxes = read_picture(svg)
        assert fewest <= len(boxes) - 1 <= most, (options, len(boxes))
        check_lines(svg)
        check_endings(svg, sessions, boxes, goal=args[-1] if "--goal" in args else None)
        if "--min" in args:
            at = args.index("--min")
            no_detail = [*args[:at], "--detail", "0", *args[at + 2 :]]
            bare, _ = read_picture(subprocess.check_output([os.environ["PROGRAM"], "log.csv", *no_detail]))
            check_min(arrows, bare, boxes, moves, least=int(args[at + 1]))

        shown = Counter()
        for move, count in arrows.items():
            assert count == moves[move], (options, move)
            shown[move[0]] += count
        for step, notes in boxes.items():
            hidden = sum(leading_number(note) for note in notes if "hidden" in note)
            assert shown[step] + hidden == leading_number(notes[0]) == visits[step], (options, step)

        everything = set(boxes) | {"(end)"}
        assert {place for move in arrows for place in move} == everything, options
        assert Graph(arrows).connected() == everything, options


# About a million events, with nearly every possible arrow.
check(
    [list(wandering(40)) for _ in range(140_000)],
    [
        ("--detail 0", 40, 40),
        ("", 40, 40),
        ("--detail 100", 40, 40),
        ("--min 100", 40, 40),
        ("--min 1000000", 40, 40),
        ("--steps 5", 5, 5),
        ("--steps 20 --goal 'page 3'", 20, 20),
    ],
)

# A log with many ties gives the same map when it's upside down.
rows = [(n % 100 + time // 2, n, step) for n in range(50_000) for time, step in enumerate(wandering(20))]
lines = [f"{n},{step},{time}\n" for time, n, step in sorted(rows, key=lambda row: row[0])]
upright, upside_down = (
    subprocess.check_output([os.environ["PROGRAM"]], input="".join(["session,step,time\n"] + lines[::way]), text=True)
    for way in (1, -1)
)
assert upright == upside_down

# Far more steps than a map can show. Few need to be added to connect the busiest.
check(
    [list(wandering(20_000)) for _ in range(50_000)],
    [("", 40, 50), ("--steps 200", 200, 250), ("--steps 200 --min 100", 200, 250)],
)

# One long session, in which every step is needed.
check([[f"page {n}" for n in range(5_000)]], [("--steps 1", 5_000, 5_000), ("--steps 1 --min 2", 5_000, 5_000)])

# A crawler, which visits each page once, and one of 40 indexes after every tenth page. Hundreds of
# pages are added to connect the indexes, and the map comes apart without any one of them.
crawl = [step for n in range(20_000) for step in [f"page {n}"] + [f"index {rng.randrange(40)}"] * (n % 10 == 9)]
most = 40 + 40 * 2 * 10  # Each index needs at most ten pages in, and ten out.
check([crawl], [("", 40, most), ("--min 2", 40, most)])
arrows, boxes = read_picture(subprocess.check_output([os.environ["PROGRAM"], "log.csv", "--detail", "100"]))
indexes = {f"index {n}" for n in range(40)}
for page in set(boxes) - indexes - {"(start)"}:
    assert not indexes <= Graph(arrows).connected(without=page), page
