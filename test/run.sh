#!/bin/sh
# Runs the built program, $PROGRAM, on real files and pipes. It starts in an empty folder.
set -eu
export LC_ALL=C

seq 300000 > in

# The output has the input's records in another order, which a pipe doesn't change.
"$PROGRAM" in --seed 7 --out out
sort -n out | cmp - in
if cmp -s in out; then echo "the records weren't shuffled"; exit 1; fi
cat in | "$PROGRAM" --seed 7 | cmp - out

# The same holds in piles of piles, which leave nothing behind.
mkdir piles
"$PROGRAM" in --seed 7 --memory 64K --temp-dir piles --out out
sort -n out | cmp - in
cat in | TMPDIR=piles "$PROGRAM" --seed 7 --memory 64K | cmp - out

# Runs that share that folder make their piles under one name, and don't disturb each other.
pids=
for n in 1 2 3 4 5 6; do
  "$PROGRAM" in --seed 7 --memory 64K --temp-dir piles --out "out-$n" &
  pids="$pids $!"
done
for pid in $pids; do wait "$pid"; done
for n in 1 2 3 4 5 6; do cmp "out-$n" out; done
rmdir piles

# Parts have their sizes, and join into that same order.
"$PROGRAM" in --seed 7 --memory 64K --parts 80%,1000,rest --out split
cat split/* | cmp - out
[ "$(wc -l < split/part-1)" -eq 240000 ]
[ "$(wc -l < split/part-2)" -eq 1000 ]

# People keep seeds to repeat their experiments, so these orders must never change.
[ "$(cksum < out)" = "3773865798 1988895" ]
[ "$("$PROGRAM" in --seed 7 --memory 64K --group-by 1 --separator 5 | cksum)" = "309390921 1988895" ]

# So must that of keys which are too long to hash in one piece.
for n in $(seq 60); do printf "%0$((65530 + n % 12 + n % 2 * 65536))d\t%d\n" 0 "$n"; done > keys
[ "$("$PROGRAM" keys --seed 7 --memory 64K --group-by 1 | cksum)" = "3939911020 5898441" ]

# A large file is read by several cores at once, even as standard input. That doesn't take back
# what another program has read of it, and a last record is still given its newline.
{ echo header; cat in; } > headed
{ read -r _; "$PROGRAM" --seed 7 --memory 64K; } < headed | cmp - out
printf %s "$(cat in)" > unfinished
"$PROGRAM" --seed 7 --memory 64K < unfinished | cmp - out

# Such a file is refused too if a byte-order mark would be part of its first key. The remedy that
# the message gives works.
{ printf '\357\273\277'; cat in; } > marked
is_refused() {
  code=0
  "$PROGRAM" "$@" --seed 7 --group-by 1 --out refused 2> err || code=$?
  [ "$code" -eq 1 ] && grep -q "byte-order mark" err && [ ! -e refused ]
}
is_refused marked
is_refused < marked
cat marked | is_refused
[ "$(tail -c +4 marked | "$PROGRAM" --seed 7 --group-by 1 | cksum)" = "$("$PROGRAM" --seed 7 --group-by 1 < in | cksum)" ]

# So is one whose separator was forgotten.
sed 's/$/,x/' in > commas
if "$PROGRAM" commas --seed 7 --memory 1M --group-by 1 > out 2> err; then exit 1; fi
grep -q -e "--csv or --separator" err
[ ! -s out ]

# Very many parts get smaller buffers, but the same order.
"$PROGRAM" in --seed 7 --memory 1M --parts "$(yes 7, | head -n 10001 | tr -d '\n')rest" --out many
[ "$(cat many/* | cksum)" = "$("$PROGRAM" in --seed 7 --memory 1M | cksum)" ]

# Several inputs get one file's order, whether they're large files or pipes, and on real cores.
seq 3000000 > month
head -n 1000000 month > first
printf %s "$(sed -n 1000001,2000000p month)" > second
tail -n +2000001 month > third
mkfifo early late
for options in "--memory 1M" "--memory 64M" "--memory 64M --group-by 1" "--memory 1G"; do
  "$PROGRAM" month --seed 7 $options --out out
  "$PROGRAM" first - third --seed 7 $options < second | cmp - out

  # A named pipe isn't opened until its turn, so one writer can fill them in order.
  { cat first > early; cat third > late; } &
  "$PROGRAM" early second late --seed 7 $options | cmp - out
  wait $!
done

# The output may be an input under another name.
ln -s third link
"$PROGRAM" first second third --seed 7 --memory 1G --out link
cmp link out

# A line is counted within its own file, though other cores have read on by the time it's refused.
{ seq -f '%g,' 500000; echo short; } > bad
sed 's/$/,/' first > good
if "$PROGRAM" good good bad good --seed 7 --memory 64M -g 2 -t , 2> err; then exit 1; fi
[ "$(cat err)" = 'fairshuffle: "bad": line 500001 has no field 2 (see --separator)' ]
