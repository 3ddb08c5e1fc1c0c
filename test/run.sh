#!/bin/sh
# Runs the built program, $PROGRAM, on real files and pipes. It starts in an empty folder.
set -eu
export LC_ALL=C

seq 300000 > in

# The output has the input's records in another order, which a pipe doesn't change.
"$PROGRAM" in --seed 7 --out out
sort -n out | cmp - in
if cmp -s in out; then echo "the records weren't shuffled"; exit 1; fi
cat in | "$PROGRAM" --seed 7 | cmp - out

# The same holds in piles of piles, which leave nothing behind.
mkdir piles
"$PROGRAM" in --seed 7 --memory 64K --temp-dir piles --out out
sort -n out | cmp - in
cat in | TMPDIR=piles "$PROGRAM" --seed 7 --memory 64K | cmp - out
rmdir piles

# Parts have their sizes, and join into that same order.
"$PROGRAM" in --seed 7 --memory 64K --parts 80%,1000,rest --out split
cat split/* | cmp - out
[ "$(wc -l < split/part-1)" -eq 240000 ]
[ "$(wc -l < split/part-2)" -eq 1000 ]

# People keep seeds to repeat their experiments, so these orders must never change.
[ "$(cksum < out)" = "3773865798 1988895" ]
[ "$("$PROGRAM" in --seed 7 --memory 64K --group-by 1 --separator 5 | cksum)" = "309390921 1988895" ]
