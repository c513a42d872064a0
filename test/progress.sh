#!/bin/sh
# Looks at what the built program has printed and saved when a search is stopped.
set -eu
. "$(dirname "$0")/helpers.sh"

echo old > saved.cert

# A search is stopped as soon as region 12 has its line, with minutes of work still to do.
slow="--sizes 1 --ceiling 28 --policy ideal"
"$PROGRAM" search $slow --to 12 2>&1 > /dev/null | sed '$d' > expected
mkfifo progress
timeout 60 "$PROGRAM" search $slow -o saved.cert 2> progress &
while read -r line; do
  echo "$line"
  case $line in "region 12:"*) kill $! ;; esac
done < progress > printed
exits_with 143 wait $!
head -n 13 printed | cmp expected -
test "$(grep -c '^smallest' printed)" = 0
test "$(cat saved.cert)" = old
