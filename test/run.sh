#!/bin/sh
# Runs the built program, $PROGRAM, on a problem with millions of states.
set -eu

"$PROGRAM" search --sizes 1,2 --ceiling 14 -o large.cert 2> searched
grep -qx 'region 21: unsafe, failing at move 28' searched
grep -qx 'region 22: safe, with 3,093,374 states listed' searched
grep -qx 'smallest safe region: 22' searched

"$PROGRAM" check large.cert > checked
cmp searched checked

# One state in three million is missing, and the certificate comes through a pipe.
code=0
sed 2000000d large.cert | "$PROGRAM" check - > checked 2> errors || code=$?
test "$code" = 1
test ! -s checked
grep -q "^safeheap: rejected: region 22: .* leads to a heap that isn't listed" errors

# Output that's lost isn't mistaken for a verdict.
if [ -w /dev/full ]; then
  code=0
  "$PROGRAM" search --sizes 1,2 --ceiling 3 2> searched | "$PROGRAM" check - > /dev/full 2> errors || code=$?
  test "$code" = 2
  grep -q "^safeheap: the summary wasn't written" errors
fi
