#!/bin/sh
# Runs the same commands on different numbers of cores, and compares all that they write.
set -eu
. "$(dirname "$0")/helpers.sh"

# Each is large enough to have many shards, and its certificate to be read on all cores. In the last
# two, the budget is just enough for the safe region and then one state short.
while read -r expected question; do
  for cores in 1 2 3 4; do
    export STET_CORES=$cores
    exits_with "$expected" "$PROGRAM" search $question -o saved.$cores 2> searched.$cores
    cmp saved.1 saved.$cores
    cmp searched.1 searched.$cores

    "$PROGRAM" search $question 2> /dev/null | cmp saved.1 -

    exits_with "$expected" "$PROGRAM" check saved.$cores > checked
    cmp searched.1 checked
  done
done <<END
0 --sizes 1,2,4 --ceiling 9 --policy best-fit
0 --sizes 1,2,4 --ceiling 8 --policy worst-fit
0 --sizes 2,3,5 --ceiling 15
0 --sizes 1,2 --ceiling 10 --policy ideal
3 --sizes 1,2,4 --ceiling 12 --policy best-fit --budget 2000000
0 --sizes 1,2 --ceiling 14 --budget 3093374
3 --sizes 1,2 --ceiling 14 --budget 3093373
END
