#!/usr/bin/env python3
"""Crawlers' passes over a large site take seconds, and each step beyond --steps is needed."""
import os
import random
import subprocess
import time
from collections import Counter

from graphs import Graph

rng = random.Random(1)
shoppers = [["cart", "address", "pay"]] * 100


def shown_steps(steps, timeout=None):
    command = [os.environ["PROGRAM"], "log.csv", "--format", "text", "--steps", str(steps)]
    table = subprocess.check_output(command, text=True, timeout=timeout).split("\n\n")[1]
    return {line.split()[0] for line in table.splitlines()[1:]} | {"(end)"}


def check(sessions, steps=40, samples=3):
    """It takes a search of the whole map to see that a step is needed, so only some are tried."""
    with open("log.csv", "w") as log:
        log.write("session,step,time\n")
        log.writelines(f"{n},{step},{at}\n" for n, names in enumerate(sessions) for at, step in enumerate(names))

    # With every step shown there's none to choose, so that run says how fast this machine is.
    began = time.monotonic()
    shown_steps(10**9)
    shown = shown_steps(steps, timeout=5 + 10 * (time.monotonic() - began))

    visits = Counter(step for names in sessions for step in names)
    asked = set(sorted(visits, key=lambda step: (-visits[step], step))[:steps])
    assert asked <= shown

    made = (move for names in sessions for move in zip(["(start)"] + names, names + ["(end)"]))
    graph = Graph((a, b) for a, b in made if a in shown and b in shown)
    assert asked <= graph.connected()
    added = sorted(shown - asked - {"(start)", "(end)"})
    for step in rng.sample(added, min(samples, len(added))):
        assert not asked <= graph.connected(without=step), step


# Three passes over 200,000 pages, each of which misses a different tenth of them.
check(shoppers + [[f"/p/{page}" for page in range(200_000) if rng.random() < 0.9] for _ in range(3)])


def crawlers(size):
    """Yields passes over a site that leave many ways around its pages, in regular and random patterns."""
    pages = [f"/p/{page:06}" for page in range(size)]

    def missing(share):
        return [page for page in pages if rng.random() >= share]

    yield [missing(0.5) for _ in range(6)]
    yield [missing(0.1)[::way] for way in (1, -1, 1)]
    yield [pages, pages[::2], pages[1::2]]
    yield [pages[::-1], pages[::-2], pages[::-3]]
    yield [[page for at, page in enumerate(pages) if at % 3 != skipped] for skipped in range(3)]
    yield [[page for at in range(0, size, 20) for page in rng.sample(pages[at : at + 20], 18)] for _ in range(3)]
    yield [[page for at, page in enumerate(pages) if at // 50 % 3 != skipped] for skipped in range(2)]


def reloading(names):
    """Every thousandth page is loaded twice, so that the busiest steps are all through the site."""
    return [step for name in names for step in [name] * (2 if name.endswith("077") else 1)]


# In the small site, every added step is tried.
for size, samples in ((600, 600), (100_000, 2)):
    for passes in crawlers(size):
        check(shoppers + passes, samples=samples)
        check(shoppers + [reloading(names) for names in passes], steps=3 + size // 500, samples=samples)

# Each busy page is reached from either of two lists, so dropping one list decides about the next.
check(
    [[f"/list/{page + next:06}"] + [f"/p/{page}"] * 2 for page in range(50_000) for next in (0, 1)],
    steps=50_000,
)
