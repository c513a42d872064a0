#!/bin/sh
# Compares large certificates with those that a search wrote when it took one word at a time and
# sorted them all. All but the first are near the edge of what can be decided.
set -eu
. "$(dirname "$0")/helpers.sh"

while read -r expected sum size question; do
  exits_with "$expected" "$PROGRAM" search $question -o large.cert 2> searched
  test "$(cksum < large.cert)" = "$sum $size"
  exits_with "$expected" "$PROGRAM" check large.cert > checked
  cmp searched checked
done <<END
0 1161214760 71153211 --sizes 1,2 --ceiling 14
0 519631160 637453536 --sizes 1,2,4 --ceiling 11 --policy best-fit --budget 100000000
0 2732142180 126627371 --sizes 1,2,4 --ceiling 9 --policy worst-fit --budget 100000000
0 772188727 202151758 --sizes 2,3,5 --ceiling 18 --policy first-fit --budget 100000000
3 345247980 8762 --sizes 1,2,4 --ceiling 12 --policy best-fit --budget 100000000
END
