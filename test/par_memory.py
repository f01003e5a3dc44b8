#!/usr/bin/env python3
"""Has the built program, $PROGRAM, give up on a par within the memory that its help promises."""
import os, resource, subprocess, sys

# These barrels can be pushed in any order and by two ways each, so a state has many ways into it.
LEVEL = """\
###############
#@            #
# $  $  $  $  #
#  .  .  .  . #
#             #
# $  $  $  $  #
#  .  .  .  . #
#             #
# $  $  $  $  #
#  .  .  .  . #
#             #
###############
"""

command = [os.environ["PROGRAM"], "solve", "-", "--par"]
run = subprocess.run(command, input=LEVEL, capture_output=True, text=True)
assert run.returncode == 3 and "Solved in 24 pushes" in run.stdout, run
assert run.stdout.endswith("Par undecided. Try a higher --max-states.\n"), run

unit = 1 if sys.platform == "darwin" else 1024
peak = resource.getrusage(resource.RUSAGE_CHILDREN).ru_maxrss * unit
assert peak <= 1_500_000_000, peak
