#!/bin/sh
# Gives the built program standard streams that are shared, linked to, closed or full.
set -eu
. "$(dirname "$0")/helpers.sh"

# Without -o, the whole summary follows the certificate.
question="--sizes 1,2 --ceiling 10 --policy ideal"
"$PROGRAM" search $question -o whole.cert 2> summary
"$PROGRAM" search $question > both 2>&1
cat whole.cert summary | cmp - both

# A link to standard output gets what a file would, and the summary comes just once.
ln -s /dev/stdout link
"$PROGRAM" search --sizes 1,2 --ceiling 14 -o large.cert 2> /dev/null
"$PROGRAM" search --sizes 1,2 --ceiling 14 -o link 2> errors > printed.cert
cmp large.cert printed.cert
test "$(wc -l < errors)" = 24

# A standard error that's closed or full doesn't cost the certificate, or change the exit code.
save() {
  rm -f saved.cert
  "$PROGRAM" search $question -o saved.cert && cmp whole.cert saved.cert
}

{ save 2>&1 && touch finished; } | head -n 1 > printed
test -e finished
test "$(cat printed)" = "sizes 1,2, ceiling 10, ideal"
save 2>&-
if [ -w /dev/full ]; then save 2> /dev/full; fi

# Output that's lost isn't mistaken for a verdict.
if [ -w /dev/full ]; then
  "$PROGRAM" search --sizes 1,2 --ceiling 3 2> searched |
    exits_with 2 "$PROGRAM" check - > /dev/full 2> errors
  grep -q "^safeheap: the summary wasn't written" errors
fi
