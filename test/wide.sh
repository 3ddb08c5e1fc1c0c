#!/bin/sh
# A table whose rows are too long to hold is grouped by its last column, in well under a second.
set -eu
export LC_ALL=C

row=$(yes 0, | head -n 20000 | tr -d '\n')
for n in $(seq 1000); do echo "$n,${row}user$((n % 50))"; done > table

timeout 20 "$PROGRAM" table --seed 1 --memory 1M --group-by 20002 --separator , --out out \
  || { echo "it failed, or took over 20 seconds"; exit 1; }
sort -n out | cmp - table

# People keep seeds to repeat their experiments, so this order must never change.
[ "$(cksum < out)" = "2697916723 40010693" ]
