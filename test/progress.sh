#!/bin/sh
# Looks at what the built program has printed and saved when a search is stopped, or a stream fails.
set -eu

echo old > saved.cert

# A search is stopped as soon as region 12 has its line, with minutes of work still to do.
slow="--sizes 1 --ceiling 28 --policy ideal"
"$PROGRAM" search $slow --to 12 2>&1 > /dev/null | sed '$d' > expected
mkfifo progress
timeout 60 "$PROGRAM" search $slow -o saved.cert 2> progress &
while read -r line; do
  echo "$line"
  case $line in "region 12:"*) kill $! ;; esac
done < progress > printed
code=0
wait $! || code=$?
head -n 13 printed | cmp expected -
test "$code" = 143
test "$(grep -c '^smallest' printed)" = 0
test "$(cat saved.cert)" = old

# Without -o, the whole summary follows the certificate.
question="--sizes 1,2 --ceiling 10 --policy ideal"
"$PROGRAM" search $question -o whole.cert 2> summary
"$PROGRAM" search $question > both 2>&1
cat whole.cert summary | cmp - both

# A standard error that's closed or full doesn't cost the certificate, or change the exit code.
save() {
  rm saved.cert
  "$PROGRAM" search $question -o saved.cert && cmp whole.cert saved.cert
}

{ save 2>&1 && touch finished; } | head -n 1 > printed
test -e finished
test "$(cat printed)" = "sizes 1,2, ceiling 10, ideal"
save 2>&-
if [ -w /dev/full ]; then save 2> /dev/full; fi
