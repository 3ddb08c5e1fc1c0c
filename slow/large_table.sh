#!/bin/sh
# Splits a CSV table of 2 GB by a named column. It takes a minute or two and 6 GB of the current
# folder's disk, so the gate doesn't run it. It needs GNU time.
#
#     PROGRAM=out/fairshuffle slow/large_table.sh
set -eu
work=$(mktemp -d ./large_table.XXXXXX)
trap 'rm -r "$work"' EXIT

seq 40000000 | awk 'BEGIN { print "id,user,review" } {
  user = "u" ($1 * 7919 % 2000003)
  if ($1 % 10 == 0) print $1 "," user ",\"Good, and cheap.\nShe said \"\"yes\"\"\""
  else if ($1 % 2 == 0) print $1 ",\"" user "\",\"clicked on an item, in the shop\""
  else print $1 "," user ",clicked on an item in the shop"
}' > "$work/in"

/usr/bin/time -f "%e %M" -o "$work/used" "$PROGRAM" "$work/in" --seed 1 --csv --header \
  --group-by user --parts 80%,10%,10% --temp-dir "$work" --out "$work/out"
read -r seconds peak < "$work/used"
echo "$seconds seconds, $peak KB"
[ "${seconds%.*}" -lt 30 ] || { echo "that's too slow"; exit 1; }
[ "$peak" -le $(((256 + 6) * 1024)) ] || { echo "that's over the budget"; exit 1; }

# The parts have two more headers than the input.
[ "$(cat "$work"/out/* | wc -c)" -eq $(($(wc -c < "$work/in") + 2 * 15)) ]
