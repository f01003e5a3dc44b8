#!/bin/sh
# Runs the built program, $PROGRAM, on the sixty levels that it was tuned on.
set -eu

workbook="$(dirname "$0")/../levels/workbook.txt"

# These are the fewest pushes that the plain search finds by itself, given 140 million states.
set -- \
  16 21 37 9 26 43 19 2 8 27 20 23 18 22 18 11 12 16 33 19 14 24 14 27 30 30 20 34 29 40 \
  19 38 31 20 8 17 29 25 29 36 26 21 27 21 18 27 29 20 30 24 18 32 13 24 26 26 23 36 45 21
"$PROGRAM" solve "$workbook" > out
test "$(grep -c '^Solved in' out)" = $#
for pushes in $(awk '/^Solved in/ { print $3 }' out); do
  test "$1" = "$pushes"
  shift
done

# The number of cores changes nothing, and nor do the other levels in the file.
traps() { "$PROGRAM" traps "$workbook" --max-states 100000 "$@" || test $? = 3; }
traps > all_cores
(export STET_CORES=1; traps) > one_core
cmp all_cores one_core
traps --level 60 > alone
tail -n "$(wc -l < alone)" all_cores | cmp - alone
