#!/bin/sh
# Runs the built program under ideal, on a problem whose safe region has 2,113,859 heaps.
set -eu
. "$(dirname "$0")/helpers.sh"

question="--sizes 1,2 --ceiling 12 --policy ideal"
timeout 60 "$PROGRAM" search $question --budget 2113859 -o large.cert 2> searched
grep -qx 'region 16: unsafe, failing at move 19' searched
grep -qx 'region 17: safe, with 358,134 states listed' searched
grep -qx 'smallest safe region: 17' searched
timeout 60 "$PROGRAM" check large.cert > checked
cmp searched checked

exits_with 3 "$PROGRAM" search $question --budget 2113858 --from 17 > short.cert 2> searched
grep -qx 'region 17 undecided at 2113858' short.cert

# One line is missing from a plan or from the set. A file and a pipe give the same reason.
for region in 16 17; do
  heading=$(grep -n "^region $region " large.cert | cut -d : -f 1)
  sed "$((heading + 5000))d" large.cert > damaged.cert
  exits_with 1 "$PROGRAM" check damaged.cert > checked 2> errors
  test ! -s checked
  grep -q "^safeheap: rejected: region $region: from [.#=]*, " errors
  test "$(cat errors)" = "$(cat damaged.cert | "$PROGRAM" check - 2>&1)"
done
