#!/bin/sh
# A seed gives its saved order on real files and pipes, in memory and in piles.
set -eu
export LC_ALL=C

seq 300000 > in

# The output has the input's records in another order, which a pipe doesn't change.
"$PROGRAM" in --seed 7 --out out
sort -n out | cmp - in
if cmp -s in out; then echo "the records weren't shuffled"; exit 1; fi
cat in | "$PROGRAM" --seed 7 | cmp - out

# The same holds in piles of piles, which leave nothing behind.
mkdir piles
"$PROGRAM" in --seed 7 --memory 64K --temp-dir piles --out out
sort -n out | cmp - in
cat in | TMPDIR=piles "$PROGRAM" --seed 7 --memory 64K | cmp - out
rmdir piles

# People keep seeds to repeat their experiments, so these orders must never change.
[ "$(cksum < out)" = "3773865798 1988895" ]
[ "$("$PROGRAM" in --seed 7 --memory 64K --group-by 1 --separator 5 | cksum)" = "309390921 1988895" ]

# So must that of keys which are too long to hash in one piece.
for n in $(seq 60); do printf "%0$((65530 + n % 12 + n % 2 * 65536))d\t%d\n" 0 "$n"; done > keys
[ "$("$PROGRAM" keys --seed 7 --memory 64K --group-by 1 | cksum)" = "3939911020 5898441" ]
