#!/bin/sh
# Runs the built program, $PROGRAM, on millions of states and on the largest level that it accepts.
set -eu

cat > hard <<'END'
###################
#   #. $ ##   #   #
# $ $ ## #    # $ #
#  $@    #. # $   #
#  .#    #    # . #
#    .#      .   ##
#.    .    # $#  ##
#   ## ## $       #
#     $   $  #  # #
#       .#   #.   #
#.    ##  $  #    #
# #  #            #
###################
END

# With six more barrels, the level is too much for the deep search, and stays with the plain one.
sed '12s/      #$/******#/' hard > crowded
test "$(tr -cd '$*' < crowded | wc -c)" -eq 17

# Five million states have to fit in 250 MB, in either search.
for level in hard crowded; do
  python3 - "$level" <<'END'
import os, resource, subprocess, sys

command = [os.environ["PROGRAM"], "solve", sys.argv[1], "--max-states", "5000000"]
run = subprocess.run(command, capture_output=True, text=True)
assert run.returncode == 3 and "stopped at 5,000,000 states" in run.stdout, run
unit = 1 if sys.platform == "darwin" else 1024
peak = resource.getrusage(resource.RUSAGE_CHILDREN).ru_maxrss * unit
assert peak < 250_000_000, f"{sys.argv[1]} took {peak} bytes"
END
done

# A room of 64 by 64, with 60 barrels to roll down it and 60 to push one square, as their stops.
row() { printf '#%s%s #\n' "$1" "$(printf '%60s' '' | tr ' ' "$2")"; }
wall=$(printf '%64s' '' | tr ' ' '#')
{
  echo "$wall"
  row @ ' '
  row ' ' o
  for _ in $(seq 56); do row ' ' ' '; done
  row ' ' .
  row ' ' .
  row ' ' '$'
  row ' ' ' '
  echo "$wall"
} > largest
"$PROGRAM" traps largest > out
grep -q '^Solved in 120 pushes' out
"$PROGRAM" review largest "$(sed -n 3p out)" > reviewed
grep -q '^Solved already' reviewed
"$PROGRAM" solve largest --steps > out
grep -q '^120\. ' out
