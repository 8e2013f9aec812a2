#!/usr/bin/env python3
"""Crawlers' passes over a large site take seconds, and each step beyond --steps is needed."""
import os
import random
import subprocess
import time
from collections import Counter, defaultdict

rng = random.Random(1)
shoppers = [["cart", "address", "pay"]] * 100


def shown_steps(steps, timeout=None):
    command = [os.environ["PROGRAM"], "log.csv", "--format", "text", "--steps", str(steps)]
    table = subprocess.check_output(command, text=True, timeout=timeout).split("\n\n")[1]
    return {line.split()[0] for line in table.splitlines()[1:]} | {"(end)"}


def reached(root, onward, avoiding):
    seen, pending = {root, avoiding}, [root]
    while pending:
        for step in onward[pending.pop()]:
            if step not in seen:
                seen.add(step)
                pending.append(step)
    return seen


def check(sessions, steps=40, samples=3):
    """It takes a search of the whole map to see that a step is needed, so only some are tried."""
    with open("log.csv", "w") as log:
        log.write("session,step,time\n")
        log.writelines(f"{n},{step},{at}\n" for n, names in enumerate(sessions) for at, step in enumerate(names))

    # With every step shown there's none to choose, so that run says how fast this machine is.
    began = time.monotonic()
    shown_steps(10**9)
    shown = shown_steps(steps, timeout=5 + 10 * (time.monotonic() - began))

    visits = Counter(step for names in sessions for step in names)
    asked = set(sorted(visits, key=lambda step: (-visits[step], step))[:steps])
    assert asked <= shown

    onward, backward = defaultdict(set), defaultdict(set)
    for names in sessions:
        for a, b in zip(["(start)"] + names, names + ["(end)"]):
            if a in shown and b in shown:
                onward[a].add(b)
                backward[b].add(a)

    def connects(without):
        return asked <= reached("(start)", onward, without) and asked <= reached("(end)", backward, without)

    assert connects(without=None)
    added = sorted(shown - asked - {"(start)", "(end)"})
    for step in rng.sample(added, min(samples, len(added))):
        assert not connects(without=step), step


# Three passes over 200,000 pages, each of which misses a different tenth of them.
check(shoppers + [[f"/p/{page}" for page in range(200_000) if rng.random() < 0.9] for _ in range(3)])
