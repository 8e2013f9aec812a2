"""Searches a map's moves, for the scripts that check its paths."""
from collections import defaultdict


def reached(root, onward, avoiding):
    seen, pending = {root, avoiding}, [root]
    while pending:
        for step in onward[pending.pop()]:
            if step not in seen:
                seen.add(step)
                pending.append(step)
    return seen - {avoiding}


class Graph:
    def __init__(self, moves):
        self.onward, self.backward = defaultdict(set), defaultdict(set)
        for a, b in moves:
            self.onward[a].add(b)
            self.backward[b].add(a)

    def connected(self, without=None):
        """The places that are on a path from the start to the ending, with one step left out."""
        return reached("(start)", self.onward, without) & reached("(end)", self.backward, without)
