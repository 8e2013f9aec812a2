#!/usr/bin/env python3
"""Runs fifty rules on a raw export of three million rows, in which nearly every address differs.
The export is made by adding noise to a clean log, so it has to give that log's map."""
import os
import random
import subprocess

GAP = 1800
PAGES = [f"page{n}" for n in range(15)] + ["confirmed"]
rng = random.Random(1)
raw, clean = [], []  # The raw rows are each a time and a line.
dropped = ignored = after_goal = 0


def add_visit(shopper, time):
    """Adds one session of a shopper's, and returns the time of its last row."""
    global ignored, after_goal
    session, place, has_bought = len(raw), 0, False
    while True:
        raw.append((time, f"{shopper},/shop/{len(raw)}/{PAGES[place]}?from=mail,{time}\n"))
        if has_bought:
            after_goal += 1
        else:
            clean.append(f"{session},{PAGES[place]},{time}\n")
        has_bought |= PAGES[place] == "confirmed"
        while rng.random() < 0.2:
            time += GAP
            raw.append((time, f"{shopper},heartbeat {len(raw)},{time}\n"))
            ignored += 1
        if rng.random() < 0.1:
            return time
        time += rng.choice([0, 7, GAP])
        place = (place + rng.choice([1, 1, 2, 3, 0])) % len(PAGES)


while len(raw) < 3_000_000:
    shopper, time = f"u{len(raw)}", rng.randrange(86_400)
    for _ in range(rng.randint(1, 3)):
        time = add_visit(shopper, time) + rng.choice([GAP + 1, 86_400])
    if rng.random() < 0.01:
        crawl = ["/shop/0/page1?", "heartbeat", "/robots.txt", "/admin"]
        raw += [(n * 86_400, f"bot-{shopper},{step},{n * 86_400}\n") for n, step in enumerate(crawl)]
        dropped += len(crawl)

# The rules that match nothing come first, so that they're tried on every row.
unused = [f"ignore /shop/*/page*?*banner={n}*" for n in range(32)]
rules = unused + [f"rename /shop/*/{page}?* => {page}" for page in PAGES] + ["ignore heartbeat*", "drop /robots.txt"]
assert len(rules) == 50
with open("rules.txt", "w") as file:
    file.write("\n".join(rules))
with open("raw.csv", "w") as file:
    file.writelines(["session,step,time\n"] + [line for _, line in sorted(raw, key=lambda row: row[0])[::-1]])
with open("clean.csv", "w") as file:
    file.writelines(["session,step,time\n"] + clean)


def run(*args):
    command = [os.environ["PROGRAM"], "--format", "text", "-d", "100", "--goal", "confirmed", *args]
    return subprocess.run(command, capture_output=True, text=True, check=True, timeout=60)


got = run("raw.csv", "--rules", "rules.txt", "--gap", str(GAP), "--stop-at-goal")
line = f"Rows left out: {dropped:,} dropped, {ignored:,} ignored, {after_goal:,} after the goal"
assert got.stdout == run("clean.csv").stdout.replace("\n\n", f"\n{line}\n\n", 1), got.stdout[:500]
assert len(got.stderr.splitlines()) == len(unused), got.stderr
assert f" {len(raw) - dropped - ignored - after_goal:,} events" in got.stdout
