#!/bin/sh
# Parts have their sizes, and join into the order that one file has.
set -eu
export LC_ALL=C

seq 300000 > in
"$PROGRAM" in --seed 7 --memory 64K --out out

"$PROGRAM" in --seed 7 --memory 64K --parts 80%,1000,rest --out split
cat split/* | cmp - out
[ "$(wc -l < split/part-1)" -eq 240000 ]
[ "$(wc -l < split/part-2)" -eq 1000 ]

# Very many parts get smaller buffers, but the same order.
"$PROGRAM" in --seed 7 --memory 1M --parts "$(yes 7, | head -n 10001 | tr -d '\n')rest" --out many
[ "$(cat many/* | cksum)" = "$("$PROGRAM" in --seed 7 --memory 1M | cksum)" ]
