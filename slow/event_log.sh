#!/bin/sh
# Shuffles logs of 1.9 and 3.8 GB, in which a few users are much busier than the rest. It takes a
# few minutes and 12 GB of the current folder's disk, so the gate doesn't run it. It needs GNU time.
#
#     PROGRAM=out/fairshuffle slow/event_log.sh
set -eu
work=$(mktemp -d ./event_log.XXXXXX)
trap 'rm -r "$work"' EXIT

# The arguments are the number of events, the budget in MB, and the output's cksum.
check() {
  seq "$1" | awk '{
    x = ($1 * 7919 % 1000003) / 1000003
    print $1 "\tu" int(1000000 * x * x * x) "\tclicked on an item in the shop"
  }' > "$work/in"
  for cores in 1 4; do
    rm -f "$work/out"
    STET_CORES=$cores /usr/bin/time -f %M -o "$work/peak" \
      "$PROGRAM" "$work/in" --seed 1 --group-by 2 --memory "$2M" --temp-dir "$work" --out "$work/out"
    peak=$(cat "$work/peak")
    echo "$1 events in $2 MB on $cores cores: $peak KB"
    [ "$peak" -le $((($2 + 6) * 1024)) ] || { echo "that's over the budget"; exit 1; }
    [ "$(cksum < "$work/out")" = "$3" ] || { echo "the order has changed"; exit 1; }
  done
}

check 40000000 64 "2674754950 1874986220"
check 80000000 100 "4042638127 3761083550"
