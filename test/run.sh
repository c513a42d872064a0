#!/bin/sh
# Runs the built program, $PROGRAM, on a problem with millions of states.
set -eu

"$PROGRAM" search --sizes 1,2 --ceiling 14 -o large.cert 2> searched
grep -qx 'region 21: unsafe, failing at move 28' searched
grep -qx 'region 22: safe, with 3,093,374 states listed' searched
grep -qx 'smallest safe region: 22' searched

"$PROGRAM" check large.cert > checked
cmp searched checked

# One state in three million is missing, and the certificate comes through a pipe.
code=0
sed 2000000d large.cert | "$PROGRAM" check - > checked 2> errors || code=$?
test "$code" = 1
test ! -s checked
grep -q "^safeheap: rejected: region 22: .* leads to a heap that isn't listed" errors

# Output that's lost isn't mistaken for a verdict.
if [ -w /dev/full ]; then
  code=0
  "$PROGRAM" search --sizes 1,2 --ceiling 3 2> searched | "$PROGRAM" check - > /dev/full 2> errors || code=$?
  test "$code" = 2
  grep -q "^safeheap: the summary wasn't written" errors
fi

# A file is read on all cores, and read again to explain a rejection.
sed 2000000d large.cert > damaged.cert
code=0
"$PROGRAM" check damaged.cert > checked 2> file_errors || code=$?
test "$code" = 1
test "$(cat file_errors)" = "$(cat damaged.cert | "$PROGRAM" check - 2>&1)"
sed '2000000s/$/x/' large.cert > damaged.cert
test "$("$PROGRAM" check - < damaged.cert 2>&1)" = "safeheap: rejected: line 2000000: expected a heap of 22 bytes"
rm damaged.cert

# The checksums are of what a search wrote when it took one word at a time and sorted them all.
test "$(cksum < large.cert)" = "1161214760 71153211"
ln -s /dev/stdout link
"$PROGRAM" search --sizes 1,2 --ceiling 14 -o link 2> errors > printed.cert
cmp large.cert printed.cert
test "$(wc -l < errors)" = 24

# These are near the edge of what can be decided.
while read -r sizes ceiling policy expected sum; do
  code=0
  "$PROGRAM" search --sizes "$sizes" --ceiling "$ceiling" --policy "$policy" --budget 100000000 -o large.cert 2> searched || code=$?
  test "$code" = "$expected"
  test "$(cksum < large.cert)" = "$sum"
  code=0
  "$PROGRAM" check large.cert > checked || code=$?
  test "$code" = "$expected"
  cmp searched checked
done <<END
1,2,4 11 best-fit 0 519631160 637453536
1,2,4 9 worst-fit 0 2732142180 126627371
2,3,5 18 first-fit 0 772188727 202151758
1,2,4 12 best-fit 3 345247980 8762
END
