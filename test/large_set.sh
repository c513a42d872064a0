#!/bin/sh
# Finds and checks a set of three million states with the built program, and then damages it.
set -eu
. "$(dirname "$0")/helpers.sh"

"$PROGRAM" search --sizes 1,2 --ceiling 14 -o large.cert 2> searched
grep -qx 'region 21: unsafe, failing at move 28' searched
grep -qx 'region 22: safe, with 3,093,374 states listed' searched
grep -qx 'smallest safe region: 22' searched

"$PROGRAM" check large.cert > checked
cmp searched checked

# One state is missing, and the certificate comes through a pipe.
sed 2000000d large.cert > damaged.cert
cat damaged.cert | exits_with 1 "$PROGRAM" check - > checked 2> pipe_errors
test ! -s checked
grep -q "^safeheap: rejected: region 22: .* leads to a heap that isn't listed" pipe_errors

# A file is read on all cores, and read again to explain a rejection.
exits_with 1 "$PROGRAM" check damaged.cert > checked 2> file_errors
cmp pipe_errors file_errors
sed '2000000s/$/x/' large.cert > damaged.cert
test "$("$PROGRAM" check - < damaged.cert 2>&1)" = "safeheap: rejected: line 2000000: expected a heap of 22 bytes"
