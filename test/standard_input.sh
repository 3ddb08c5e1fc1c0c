#!/bin/sh
# A large file is read by several cores at once, even as standard input.
set -eu
export LC_ALL=C

seq 300000 > in
"$PROGRAM" in --seed 7 --memory 64K --out out

# That doesn't take back what another program has read of it.
{ echo header; cat in; } > headed
{ read -r _; "$PROGRAM" --seed 7 --memory 64K; } < headed | cmp - out

# A last record is still given its newline.
printf %s "$(cat in)" > unfinished
"$PROGRAM" --seed 7 --memory 64K < unfinished | cmp - out
