#!/bin/sh
# Shuffles 30 million records with the default budget, which takes piles and several cores.
set -eu
export LC_ALL=C

seq 30000000 | "$PROGRAM" --seed 7 --temp-dir . --parts 1%,rest --out split

# No record is lost or repeated.
[ "$(cat split/* | sort -n -T . | cksum)" = "$(seq 30000000 | cksum)" ]

# The first part draws evenly on the whole input, and its records rise as often as they fall. Each
# margin is about five standard deviations.
awk '
  { tenths[int(($1 - 1) / 3000000)]++; if (NR > 1 && $1 > last) rises++; last = $1 }
  END {
    for (t = 0; t < 10; t++) if (tenths[t] < 29200 || tenths[t] > 30800) exit 1
    if (NR != 300000 || rises < 149200 || rises > 150800) exit 1
  }
' split/part-1

# One core gives the same order as several, and that order must never change.
[ "$(cat split/* | cksum)" = "66873064 258888897" ]
[ "$(seq 30000000 | STET_CORES=1 "$PROGRAM" --seed 7 --temp-dir . | cksum)" = "66873064 258888897" ]
