#!/bin/sh
# A large file's start is checked as a small one's is, though several cores read it.
set -eu
export LC_ALL=C

seq 300000 > in

# It's refused if a byte-order mark would be part of its first key. The message's remedy works.
{ printf '\357\273\277'; cat in; } > marked
is_refused() {
  code=0
  "$PROGRAM" "$@" --seed 7 --group-by 1 --out refused 2> err || code=$?
  [ "$code" -eq 1 ] && grep -q "byte-order mark" err && [ ! -e refused ]
}
is_refused marked
is_refused < marked
cat marked | is_refused
[ "$(tail -c +4 marked | "$PROGRAM" --seed 7 --group-by 1 | cksum)" = "$("$PROGRAM" --seed 7 --group-by 1 < in | cksum)" ]

# It's refused if its separator was forgotten.
sed 's/$/,x/' in > commas
if "$PROGRAM" commas --seed 7 --memory 1M --group-by 1 > out 2> err; then exit 1; fi
grep -q -e "--csv or --separator" err
[ ! -s out ]
