#!/usr/bin/env python3
"""Runs solve --par in the built program, $PROGRAM, for what takes real levels, cores and memory."""
from harness import WORKBOOK, check_replays, run, walled

LEVELS = WORKBOOK.split("\n\n")
UNDECIDED = "Par undecided. Try a higher --max-states."

# The help promises the first of these. The second is for a par of up to two million states.
PROMISED_BYTES = 1_500_000_000
MODEST_BYTES = 450_000_000


def par(level, *arguments, max_bytes=MODEST_BYTES, **options):
    """Runs solve --par, and checks the memory that it took."""
    done = run(level, "solve", "--par", *arguments, **options)
    assert done.peak_bytes < max_bytes, (level, done)
    return done


def check_par(level, pushes, moves):
    counts, letters = par(level).lines
    assert counts == f"Par is {pushes} pushes and {moves} moves:", (level, counts)
    assert (sum(map(str.isupper, letters)), len(letters)) == (pushes, moves), letters
    check_replays(level, letters)


def check_workbook():
    """These come from a separate program, which knows only upright barrels."""
    for number, pushes, moves in [(5, 26, 86), (6, 43, 115), (13, 18, 60), (28, 34, 107)]:
        check_par(LEVELS[number], pushes, moves)


def check_both_gauges():
    """A sealed room takes a level past the deep search's size, and so to the plain bound."""
    room = "\n" + walled([""], 38)
    for number in [1, 7, 11, 12, 15, 16, 17, 18, 21, 23, 27, 31, 36, 45, 48, 60]:
        level = LEVELS[number].rstrip("\n")
        assert par(level).lines[0] == par(level + room).lines[0], number


def check_one_core():
    for level in [LEVELS[26], LEVELS[39]]:
        assert par(level).output == par(level, cores=1).output


def check_largest():
    """In a room of 64 by 64, one barrel is pushed down 59 squares, and one rolls beside it."""
    rows = ["@", "", " " * 60 + "$o"] + [""] * 58 + ["*" * 60 + ".."]

    # It's 62 steps to behind the lying barrel, and 2 from there to behind the other.
    check_par(walled(rows), 1 + 59, 62 + 1 + 2 + 59)


def check_limit_of_states():
    """Sixty barrels can be pushed in any order, so each state has many ways into it."""
    level = walled(["@", " " + "$" * 60, " " + "." * 60])
    limit = ["--max-states", 2_000_000]
    assert par(level, *limit, codes=[3]).lines == run(level, "solve", *limit).lines + [UNDECIDED]


def check_limit_of_memory():
    """These twelve can be pushed in any order and by two ways each, until the memory is full."""
    level = walled(["@"] + [" $  $  $  $", "  .  .  .  .", ""] * 3, 13)
    counts, _, last = par(level, codes=[3], max_bytes=PROMISED_BYTES).lines
    assert counts.startswith("Solved in 24 pushes") and last == UNDECIDED, (counts, last)


if __name__ == "__main__":
    check_workbook()
    check_both_gauges()
    check_one_core()
    check_largest()
    check_limit_of_states()
    check_limit_of_memory()
