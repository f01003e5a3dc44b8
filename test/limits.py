#!/usr/bin/env python3
"""Runs the built program, $PROGRAM, on levels/limits.txt, turned and mirrored in all eight ways."""
import os, pathlib, subprocess

text = (pathlib.Path(__file__).parent / "../levels/limits.txt").read_text()
levels = text.split("\n\n")[1:]
assert levels

for level in levels:
    title, *rows = level.splitlines()
    answer = title[2:].split(":")[0]
    for turn in range(8):
        command = [os.environ["PROGRAM"], "solve", "-"]
        run = subprocess.run(command, input="\n".join(rows), capture_output=True, text=True)
        assert run.stdout.startswith(f"Level 1\n{answer}"), (title, turn, run)
        assert run.returncode == (1 if answer == "Hopeless" else 0), (title, turn, run)
        rows = rows[::-1] if turn % 2 else ["".join(column) for column in zip(*rows)]
