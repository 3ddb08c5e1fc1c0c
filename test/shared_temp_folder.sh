#!/bin/sh
# Runs that share a temporary folder make their piles under one name, and don't disturb each other.
set -eu
export LC_ALL=C

seq 300000 > in
"$PROGRAM" in --seed 7 --memory 64K --out out

mkdir piles
pids=
for n in 1 2 3 4 5 6; do
  "$PROGRAM" in --seed 7 --memory 64K --temp-dir piles --out "out-$n" &
  pids="$pids $!"
done
for pid in $pids; do wait "$pid"; done
for n in 1 2 3 4 5 6; do cmp "out-$n" out; done
rmdir piles
