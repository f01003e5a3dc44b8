#!/usr/bin/env python3
"""Runs solve --par in the built program, $PROGRAM, on levels that fill its memory in different ways.

Each has to stay within the 1.5 GB that the help promises. They take about ten minutes in all.
"""
import pathlib, sys

sys.path.insert(0, str(pathlib.Path(__file__).parent / "../test"))
from harness import walled
from par import PROMISED_BYTES, UNDECIDED, par


def grid(across, down, right, below, gap=1, idle=0):
    """Draws an open room of barrels, each with its mark so far right of it and below it.

    Further barrels can be shut away on their marks, which makes each state larger.
    """
    pitch, drop = right + 1 + gap, below + 2
    width = max(across * pitch + 2, 62 if idle else 0)
    rows = [[" "] * width for _ in range(down * drop + 1)]
    rows[0][0] = "@"
    for y in range(1, down * drop, drop):
        for x in range(1, across * pitch + 1, pitch):
            rows[y][x], rows[y + below][x + right] = "$", "."

    rows += ["#" * width] + ["*" * width] * idle if idle else []
    return walled(["".join(row) for row in rows], width)


SHAPES = [
    (4, 3, 1, 1), (4, 4, 1, 1), (7, 2, 1, 1), (5, 2, 2, 1), (4, 2, 2, 2), (3, 2, 4, 4),
    (6, 3, 1, 1), (23, 1, 0, 1, 0), (24, 1, 0, 1, 0), (26, 1, 0, 1, 0), (30, 1, 0, 1, 0),
    (60, 1, 0, 1, 0), (60, 5, 0, 1, 0), (26, 1, 0, 1, 0, 1),
]

for shape in SHAPES:
    done = par(grid(*shape), codes=[0, 3], max_bytes=PROMISED_BYTES)
    has_par = done.lines[0].startswith("Par is ")
    assert has_par or done.lines[-1] == UNDECIDED, (shape, done)
    assert has_par or shape != (23, 1, 0, 1, 0), "the longest row that fits got no par"
    print(shape, "par" if has_par else "no par", f"{done.peak_bytes / 1e9:.2f} GB", flush=True)
