#!/usr/bin/env python3
"""Runs the built program, $PROGRAM, on millions of states and on the largest level it accepts."""
import re
from harness import check_replays, run, walled

HARD = """\
###################
#   #. $ ##   #   #
# $ $ ## #    # $ #
#  $@    #. # $   #
#  .#    #    # . #
#    .#      .   ##
#.    .    # $#  ##
#   ## ## $       #
#     $   $  #  # #
#       .#   #.   #
#.    ##  $  #    #
# #  #            #
###################
"""


def check_memory():
    """Five million states have to fit in 250 MB, in either search."""
    # With six more barrels, it's too much for the deep search, and stays with the plain one.
    crowded = HARD.replace("# #  #            #", "# #  #      ******#")
    assert crowded.count("$") + crowded.count("*") == 17
    for level in [HARD, crowded]:
        solved = run(level, "solve", "--max-states", 5_000_000, codes=[3])
        assert "stopped at 5,000,000 states" in solved.output, solved
        assert solved.peak_bytes < 250_000_000, (level, solved)


def check_largest():
    """In a room of 64 by 64, 60 barrels roll down, and 60 are pushed one square, as their stops."""
    level = walled(["@"] + [" " + symbol * 60 for symbol in "o" + " " * 56 + "..$ "])
    counts, letters, *_ = run(level, "traps").lines
    assert counts.startswith("Solved in 120 pushes"), counts
    check_replays(level, letters)
    assert re.search(r"^120\. ", run(level, "solve", "--steps").output, re.MULTILINE)


check_memory()
check_largest()
