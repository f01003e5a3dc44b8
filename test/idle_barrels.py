#!/usr/bin/env python3
"""Has the built program, $PROGRAM, solve easy levels among 1,740 barrels that are on their marks."""
from harness import check_replays, run, walled

IDLE_ROWS = ["", " " + "*" * 60] * 29 + ["", ""]


def check_solved(level, pushes):
    counts, letters = run(level, "solve").lines
    assert counts.startswith(f"Solved in {pushes} pushes"), counts
    check_replays(level, letters)


track = "$" + " " * 58 + "."
two_tracks = walled(["@" + track, " " + track] + IDLE_ROWS)
by_hand = "R" * 59 + "l" * 59 + "d" + "R" * 59
assert run(two_tracks, "review", by_hand).lines == [
    "After these moves:", "Solved already: every barrel is on a mark."]
check_solved(two_tracks, 118)

# Three barrels start on marks in the tracks, and have to be passed on. That takes no more pushes.
blocked = ["@$" + "*".center(58) + ".", " $" + "*".center(29) * 2 + "."]
check_solved(walled(blocked + IDLE_ROWS), 118)
