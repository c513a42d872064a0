#!/bin/sh
# Runs the built program, $PROGRAM, on a problem with millions of states.
set -eu

"$PROGRAM" search --sizes 1,2 --ceiling 14 -o large.cert 2> searched
grep -qx 'region 21: unsafe, failing at move 28' searched
grep -qx 'region 22: safe, with 3,093,374 states listed' searched
grep -qx 'smallest safe region: 22' searched
