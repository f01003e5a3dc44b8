#!/usr/bin/env python3
"""Runs the built program, $PROGRAM, on levels/limits.txt, turned and mirrored in all eight ways."""
from harness import LEVELS, run

levels = (LEVELS / "limits.txt").read_text().split("\n\n")[1:]
assert levels

for level in levels:
    title, *rows = level.splitlines()
    answer = title[2:].split(":")[0]
    for turn in range(8):
        solved = run("\n".join(rows), "solve", codes=[1 if answer == "Hopeless" else 0])
        assert solved.output.startswith(f"Level 1\n{answer}"), (title, turn, solved)
        rows = rows[::-1] if turn % 2 else ["".join(column) for column in zip(*rows)]
