#!/usr/bin/env python3
"""Runs the built program, $PROGRAM, on the sixty levels that it was tuned on."""
import re
from harness import WORKBOOK, run

# These are the fewest pushes that the plain search finds by itself, given 140 million states.
FEWEST = """
    16 21 37 9 26 43 19 2 8 27 20 23 18 22 18 11 12 16 33 19 14 24 14 27 30 30 20 34 29 40
    19 38 31 20 8 17 29 25 29 36 26 21 27 21 18 27 29 20 30 24 18 32 13 24 26 26 23 36 45 21
""".split()

output = run(WORKBOOK, "solve").output
assert re.findall(r"^Solved in (\S+)", output, re.MULTILINE) == FEWEST, output


def traps(*arguments, cores=None):
    """Some levels are undecided at this limit."""
    limit = ["--max-states", 100_000]
    return run(WORKBOOK, "traps", *limit, *arguments, codes=[0, 3], cores=cores).output


# The number of cores changes nothing, and nor do the other levels in the file.
all_cores = traps()
assert traps(cores=1) == all_cores
assert all_cores.endswith("\n" + traps("--level", 60))
