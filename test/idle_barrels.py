#!/usr/bin/env python3
"""Has the built program, $PROGRAM, solve easy levels among 1,740 barrels that are on their marks."""
import os, subprocess


def hall(*tracks):
    rows = [*tracks] + ["", " " + "*" * 60] * 29 + ["", ""]
    return "\n".join(["#" * 64] + [f"#{row:62}#" for row in rows] + ["#" * 64])


def run(level, command, *arguments):
    command = [os.environ["PROGRAM"], command, "-", *arguments]
    done = subprocess.run(command, input=level, capture_output=True, text=True)
    assert done.returncode == 0, done
    return done.stdout.splitlines()[1:]


def check_solved(level, pushes):
    counts, letters = run(level, "solve")
    assert counts.startswith(f"Solved in {pushes} pushes"), counts
    assert run(level, "review", letters)[-1].startswith("Solved already"), letters


track = "$" + " " * 58 + "."
two_tracks = hall("@" + track, " " + track)
by_hand = "R" * 59 + "l" * 59 + "d" + "R" * 59
assert run(two_tracks, "review", by_hand) == [
    "After these moves:", "Solved already: every barrel is on a mark."]
check_solved(two_tracks, 118)

# Three barrels start on marks in the tracks, and have to be passed on. That takes no more pushes.
blocked = ["@$" + "*".center(58) + ".", " $" + "*".center(29) * 2 + "."]
check_solved(hall(*blocked), 118)
