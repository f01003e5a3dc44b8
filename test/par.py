#!/usr/bin/env python3
"""Runs solve --par in the built program, $PROGRAM, for what takes real levels, cores and memory."""
import os, pathlib, resource, subprocess, sys

WORKBOOK = (pathlib.Path(__file__).parent / "../levels/workbook.txt").read_text().split("\n\n")


def run(level, command, *arguments, code=0, env=None):
    """Returns the lines under the level's heading."""
    command = [os.environ["PROGRAM"], command, "-", *arguments]
    done = subprocess.run(command, input=level, capture_output=True, text=True, env=env)
    assert done.returncode == code, done
    return done.stdout.splitlines()[1:]


def check_par(level, pushes, moves):
    counts, letters = run(level, "solve", "--par")
    assert counts == f"Par is {pushes} pushes and {moves} moves:", (level, counts)
    assert (sum(map(str.isupper, letters)), len(letters)) == (pushes, moves), letters
    assert run(level, "review", letters)[-1].startswith("Solved already"), letters


def widest(rows):
    return "\n".join(["#" * 64] + [f"#{row:62}#" for row in rows] + ["#" * 64])


def check_workbook():
    """These come from a separate program, which knows only upright barrels."""
    for number, pushes, moves in [(5, 26, 86), (6, 43, 115), (13, 18, 60), (28, 34, 107)]:
        check_par(WORKBOOK[number], pushes, moves)


def check_both_gauges():
    """A sealed room takes a level past the deep search's size, and so to the plain bound."""
    room = "\n".join(["", "#" * 40, f"#{'':38}#", "#" * 40])
    for number in [1, 7, 11, 12, 15, 16, 17, 18, 21, 23, 27, 31, 36, 45, 48, 60]:
        level = WORKBOOK[number].rstrip("\n")
        assert run(level, "solve", "--par")[0] == run(level + room, "solve", "--par")[0], number


def check_one_core():
    one_core = {**os.environ, "STET_CORES": "1"}
    for level in [WORKBOOK[26], WORKBOOK[39]]:
        assert run(level, "solve", "--par") == run(level, "solve", "--par", env=one_core)


def check_largest():
    """In a room of 64 by 64, one barrel is pushed down 59 squares, and one rolls beside it."""
    rows = ["@", "", " " * 60 + "$o"] + [""] * 58 + ["*" * 60 + ".."]

    # It's 62 steps to behind the lying barrel, and 2 from there to behind the other.
    check_par(widest(rows), 1 + 59, 62 + 1 + 2 + 59)


def check_memory():
    """Sixty barrels can be pushed in any order, so each state has many ways into it."""
    level = widest(["@", " " + "$" * 60, " " + "." * 60])
    limit = ["--max-states", "2000000"]
    undecided = run(level, "solve", *limit) + ["Par undecided. Try a higher --max-states."]
    assert run(level, "solve", "--par", *limit, code=3) == undecided

    # This is the most that any run has taken, and level 6 has two million states too.
    unit = 1 if sys.platform == "darwin" else 1024
    peak = resource.getrusage(resource.RUSAGE_CHILDREN).ru_maxrss * unit
    assert peak < 450_000_000, peak


check_workbook()
check_both_gauges()
check_one_core()
check_largest()
check_memory()
