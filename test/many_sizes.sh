#!/bin/sh
# Anyone may write a certificate, so a long list of sizes mustn't hold up the checker.
set -eu

{
  echo 'safeheap certificate 1'
  echo "sizes $(seq -s , 1000000 -1 1)"
  printf 'ceiling 1\npolicy first-fit\nregion 2 safe\n..\n.#\nend\n'
} > long.cert

test "$(timeout 30 "$PROGRAM" check long.cert 2>&1)" \
  = "safeheap: rejected: region 2: from .., allocate 1 leads to a heap that isn't listed"
