#!/bin/sh
# Tries the built program, $PROGRAM, on real files and streams.
set -eu

printf '#######\n#@ o .#\n#######\n' > level
"$PROGRAM" solve level > out
test "$(tail -n 1 out)" = rR

if [ -w /dev/full ]; then
  code=0
  "$PROGRAM" solve level > /dev/full 2> err || code=$?
  test "$code" = 2
  grep -q 'output was lost' err
fi
