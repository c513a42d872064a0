#!/bin/sh
# Anyone may write a certificate, so the time to check one has to stay in proportion to its length,
# whichever of its parts are long. Each of these takes about a second, or less.
set -eu
. "$(dirname "$0")/helpers.sh"

n=1000000
repeat() { yes "$2" | head -n "$1"; }

# With a ceiling of 3, each list allows the same requests as 1,2.
{ seq 1 2; seq 4 $n; } > ascending.sizes
{ seq $n -1 4; seq 2 -1 1; } > descending.sizes
{ repeat $n 2; echo 1; } > repeated.sizes
{ repeat $n 4; repeat $n 1; echo 2; } > illegal.sizes

detours=$(printf '#.. allocate 1\n... free at 0')
moves() {
  echo 'region 3 unsafe'
  repeat $n "$detours"
  printf '#.. allocate 1\n##. allocate 1\n.#. free at 0\ncannot allocate %s\n' "$1"
}

closed=$("$PROGRAM" search --sizes 1,2 --ceiling 3 --from 4 2> /dev/null | grep '^[.#]')
states() {
  echo 'region 4 safe'
  repeat $n "$closed"
  echo "$1"
}

moves 2 > genuine.body
moves 1 > served.body
states '....' > closed.body
states '####' > leaking.body

certificate() {
  printf 'safeheap certificate 1\nsizes '
  paste -s -d , "$1"
  printf 'ceiling %s\npolicy %s\n' "$2" "$3"
  cat "$4.body"
  echo end
}

expect() {
  if ! timeout 30 "$PROGRAM" check long.cert 2>&1 | grep -qxF "$2"; then
    echo "$1 was too slow, or didn't give: $2"
    exit 1
  fi
}

while read -r body expected; do
  for sizes in *.sizes; do
    certificate "$sizes" 3 first-fit "$body" > long.cert
    expect "$body.body with $sizes" "$expected"
  done
done <<END
genuine region 3: unsafe, failing at move 1000004
served safeheap: rejected: region 3: move 1000004 finds room
closed region 4: safe, with 1,000,001 states listed
leaking safeheap: rejected: region 4: from ####, free at 0 leads to a heap that isn't listed
END

# Under ideal, every line of a plan may name the largest size. This one has each heap of 1-byte
# blocks in a region of 18.
awk -v size=$n 'BEGIN {
  print "region 18 unsafe"
  for (heap = 0; heap < 2 ^ 18; heap++) {
    picture = ""
    for (bit = 0; bit < 18; bit++) picture = picture (int(heap / 2 ^ bit) % 2 ? "#" : ".")
    print picture, "cannot allocate", size
  }
}' > plan.body

while read -r body ceiling lists expected; do
  for sizes in $lists; do
    certificate "$sizes" "$ceiling" ideal "$body" > long.cert
    expect "$body.body with $sizes under ideal" "$expected"
  done
done <<END
plan $((2 * n)) *scending.sizes region 18: unsafe, failing at move 1
closed 3 *.sizes region 4: safe, with 1,000,001 states listed
leaking 3 *.sizes safeheap: rejected: region 4: from ####, free at 0 leads to a heap that isn't listed
END

# Two files' lists have to be compared.
echo 'region 1 undecided at 1' > undecided.body
certificate ascending.sizes $n first-fit undecided > ascending.cert
certificate descending.sizes $n first-fit undecided > descending.cert
exits_with 3 timeout 30 "$PROGRAM" check ascending.cert descending.cert > /dev/null
