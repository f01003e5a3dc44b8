#!/usr/bin/env python3
"""Runs solve --par in the built program, $PROGRAM, on levels that fill its memory in different ways.

Each has to stay within the 1.5 GB that the help promises. They take about ten minutes in all.
"""
import os, subprocess, sys


def grid(across, down, right, below, gap=1, idle=0):
    """Draws an open room of barrels, each with its mark so far right of it and below it.

    Further barrels can be shut away on their marks, which makes each state larger.
    """
    pitch, drop = right + 1 + gap, below + 2
    width = max(across * pitch + 2, 62 if idle else 0)
    rows = [[" "] * width for _ in range(down * drop + 1)]
    rows[0][0] = "@"
    for y in range(1, down * drop, drop):
        for x in range(1, across * pitch + 1, pitch):
            rows[y][x], rows[y + below][x + right] = "$", "."

    rows += ["#" * width] + ["*" * width] * idle if idle else []
    edge = "#" * (width + 2)
    return "\n".join([edge] + [f"#{''.join(row)}#" for row in rows] + [edge])


SHAPES = [
    (4, 3, 1, 1), (4, 4, 1, 1), (7, 2, 1, 1), (5, 2, 2, 1), (4, 2, 2, 2), (3, 2, 4, 4),
    (6, 3, 1, 1), (23, 1, 0, 1, 0), (24, 1, 0, 1, 0), (26, 1, 0, 1, 0), (30, 1, 0, 1, 0),
    (60, 1, 0, 1, 0), (60, 5, 0, 1, 0), (26, 1, 0, 1, 0, 1),
]

over = []
for shape in SHAPES:
    command = [os.environ["PROGRAM"], "solve", "-", "--par"]
    process = subprocess.Popen(command, stdin=subprocess.PIPE, stdout=subprocess.PIPE, text=True)
    process.stdin.write(grid(*shape))
    process.stdin.close()
    output = process.stdout.read()
    peak = os.wait4(process.pid, 0)[2].ru_maxrss * (1 if sys.platform == "darwin" else 1024)
    assert "Par is " in output or "Par undecided" in output, (shape, output)
    assert "Par is " in output or shape != (23, 1, 0, 1, 0), "the longest row that fits got no par"
    print(shape, "par" if "Par is " in output else "no par", f"{peak / 1e9:.2f} GB", flush=True)
    if peak > 1_500_000_000:
        over.append(shape)

assert not over, over
