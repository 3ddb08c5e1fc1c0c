#!/usr/bin/env python3
"""Checks that a run whose output isn't being read, as with `| less`, can be stopped cleanly."""
import os
import re
import select
import signal
import subprocess
import time

SIGNALS = [signal.SIGINT, signal.SIGTERM, signal.SIGHUP]


def heed_signals():
    for number in SIGNALS:
        signal.signal(number, signal.SIG_DFL)


def start(arguments, **streams):
    command = [os.environ["PROGRAM"], "-s", "1", "-T", "work", *arguments]
    return subprocess.Popen(command, stderr=subprocess.PIPE, preexec_fn=heed_signals, **streams)


def wait_until_full(run, output):
    while run.poll() is None and select.select([], [output], [], 0)[1]:
        time.sleep(0.01)


def stop(name, run, number):
    """It has to end by the signal within a second, say a line at most, and leave nothing."""
    run.send_signal(number)
    try:
        run.wait(1)
    except subprocess.TimeoutExpired:
        run.kill()
    outcome = (run.wait(), run.stderr.read().decode(), os.listdir("work"))
    if not re.fullmatch("(fairshuffle:.*\n)?", outcome[1]) or outcome[::2] != (-number, []):
        failures.append(f"{name}, {number.name}: {outcome}"[:300])


os.mkdir("work")
failures = []

# One is shuffled in memory, and the other in piles on several cores.
for count in [1_000_000, 100_000_000]:
    _, output = os.pipe()
    with subprocess.Popen(["seq", str(count)], stdout=subprocess.PIPE) as numbers:
        run = start([], stdin=numbers.stdout, stdout=output)
        wait_until_full(run, output)
        stop(f"{count} lines", run, signal.SIGINT)

assert not failures, "\n".join(failures)
