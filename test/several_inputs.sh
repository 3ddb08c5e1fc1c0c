#!/bin/sh
# Several inputs get one file's order, whether they're large files or pipes, and on real cores.
set -eu
export LC_ALL=C

seq 3000000 > month
head -n 1000000 month > first
printf %s "$(sed -n 1000001,2000000p month)" > second
tail -n +2000001 month > third
mkfifo early late
for options in "--memory 1M" "--memory 64M" "--memory 64M --group-by 1" "--memory 1G"; do
  "$PROGRAM" month --seed 7 $options --out out
  "$PROGRAM" first - third --seed 7 $options < second | cmp - out

  # A named pipe isn't opened until its turn, so one writer can fill them in order.
  { cat first > early; cat third > late; } &
  "$PROGRAM" early second late --seed 7 $options | cmp - out
  wait $!
done

# The output may be an input under another name.
ln -s third link
"$PROGRAM" first second third --seed 7 --memory 1G --out link
cmp link out

# A line is counted within its own file, though other cores have read on by the time it's refused.
{ seq -f '%g,' 500000; echo short; } > bad
sed 's/$/,/' first > good
if "$PROGRAM" good good bad good --seed 7 --memory 64M -g 2 -t , 2> err; then exit 1; fi
[ "$(cat err)" = 'fairshuffle: "bad": line 500001 has no field 2 (see --separator)' ]
