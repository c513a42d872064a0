#!/bin/sh
# Checks several certificates at once with the built program: large ones, and a great many.
set -eu
. "$(dirname "$0")/helpers.sh"

question="--sizes 1,2 --ceiling 14"
exits_with 3 "$PROGRAM" search $question --budget 3000000 -o low.cert 2> low
grep -q '^region 22: undecided' low
mkdir later
"$PROGRAM" search $question --from 22 -o later/high.cert 2> high
{ head -n 22 low; grep '^region 22: safe' high; echo 'smallest safe region: 22'; } > expected

"$PROGRAM" check low.cert later/high.cert > checked
cmp expected checked
"$PROGRAM" check later/high.cert - low.cert < later/high.cert > checked
cmp expected checked
cat later/high.cert | "$PROGRAM" check low.cert - > checked
cmp expected checked

# A region is checked even if an earlier file has decided it.
sed 2000000d later/high.cert > 'one short.cert'
exits_with 1 "$PROGRAM" check later/high.cert 'one short.cert' > checked 2> errors
test ! -s checked
grep -q "^safeheap: rejected: one short.cert: region 22: .* leads to a heap that isn't listed" errors

# There are more files than can be open at once.
ulimit -n 256
timeout 60 "$PROGRAM" check later/high.cert $(yes low.cert | head -n 2000) > checked
cmp expected checked
