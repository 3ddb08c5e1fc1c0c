#!/bin/sh
# A run that's stopped by a signal leaves neither piles nor an unfinished output.
set -eu

mkdir work
for options in "" "--parts 50%,50%"; do
  # The input would take far longer to shuffle than the signal takes to come.
  yes "a record" | head -c 4000000000 | "$PROGRAM" --seed 1 --memory 1M --temp-dir work --out work/out $options 2> err &
  pid=$!
  while [ -z "$(ls -A work)" ]; do sleep 0.05; done
  sleep 0.2
  kill -TERM "$pid"
  code=0
  wait "$pid" || code=$?
  [ "$code" -eq 143 ] || { echo "expected the exit code 143, but got $code: $(cat err)"; exit 1; }
  [ -z "$(ls -A work)" ] || { echo "it left $(ls -A work)"; exit 1; }
done

# It ends at once, even while it's waiting for a named pipe to be read.
seq 1000000 > in
mkfifo unread
code=0
timeout --preserve-status --kill-after 10 1 "$PROGRAM" in --seed 1 --out unread 2> err || code=$?
[ "$code" -eq 143 ] || { echo "expected the exit code 143, but got $code: $(cat err)"; exit 1; }

# A run that prints its output leaves no piles either. This budget makes thousands, and each has a
# name for a moment, so some of these signals come just then.
for _ in $(seq 40); do
  timeout 0.1 "$PROGRAM" in --seed 1 --memory 64K --temp-dir work > /dev/null 2> err || true
  [ -z "$(ls -A work)" ] || { echo "it left $(ls -A work)"; exit 1; }
done

# A reader that has gone ends it quietly with 141, at its only write or after many.
shuffle() { "$PROGRAM" --seed 1 2> err || echo "$?" >> err; }
is_quiet() { [ "$(cat err)" = 141 ] || { echo "expected just 141, but got: $(cat err)"; exit 1; }; }
mkfifo gone
{ read -r _ < gone; seq 3; } | shuffle | { exec <&-; echo > gone; }
is_quiet
shuffle < in | head -n 100000 > /dev/null
is_quiet
