#!/usr/bin/env python3
"""Checks that a run whose output isn't being read, as with `| less`, can be stopped cleanly.

For more drawn cases than the gate tries, give the first seed and the last.
"""
import os
import pty
import random
import select
import signal
import subprocess
import time

from program import drawn_seeds
from stopping import SIGNALS, faults_of_stop, start


def wait_until_full(run, output):
    # A terminal may find a little more room without waking its writer, and then never looks full.
    end = time.monotonic() + (5 if os.isatty(output) else 600)
    while run.poll() is None and select.select([], [output], [], 0)[1] and time.monotonic() < end:
        time.sleep(0.01)


def stop(name, run, number):
    failures.extend(faults_of_stop(name, run, number, seconds=1))


os.mkdir("work")
failures = []

# One is shuffled in memory, and the other in piles on several cores.
for count in [1_000_000, 100_000_000]:
    _, output = os.pipe()
    with subprocess.Popen(["seq", str(count)], stdout=subprocess.PIPE) as numbers:
        run = start([], stdin=numbers.stdout, stdout=output)
        wait_until_full(run, output)
        stop(f"{count} lines", run, signal.SIGINT)

# A large batch keeps its core busy for seconds, with no wait at which to notice a signal.
with open("in", "wb") as file:
    file.write(b"\n" * 100_000_000)
run = start(["in", "-m", "2G"], stdout=os.pipe()[1])
time.sleep(0.5)
stop("a large batch", run, signal.SIGINT)

# An input may stall too, while it's being scattered.
for budget in ["64K", "64M"]:
    run = start(["-m", budget], stdin=subprocess.PIPE, stdout=os.pipe()[1])
    run.stdin.write(b"a record\n" * 4_000_000)
    time.sleep(0.2)
    stop(f"a stalled input in {budget}", run, signal.SIGTERM)

# Small budgets scatter these again and again between writes. Groups of every size, and a few long
# records, make each kind of temporary file.
with open("in", "wb") as file:
    for n in range(600_000):
        file.write(b"%d\t%s\n" % (n % (1 + n % 997), b"x" * (300_000 if n % 30_000 == 0 else 60)))

for seed in drawn_seeds(60):
    rng = random.Random(seed)
    arguments = ["in", "-m", rng.choice(["64K", "64K", "300K", "4M", "64M", "1G"])]
    arguments += rng.choice([[], ["-g", "1"]])
    reader, output = rng.choice([os.pipe, os.pipe, pty.openpty])()
    arguments += rng.choice([[], ["-o", "/dev/stdout"], ["-o", f"/dev/fd/{output}"]])
    errors = rng.choice([subprocess.PIPE, subprocess.PIPE, output])  # As with `2>&1 | less`.
    run = start(arguments, stdout=output, stderr=errors, pass_fds=[output])

    # The signal comes at any time, or once the reader has stopped at any place.
    if rng.random() < 0.3:
        time.sleep(rng.uniform(0, 0.1))
    else:
        unread = rng.choice([0, rng.randrange(3_000_000)])
        while unread > 0 and select.select([reader], [], [], 60)[0]:
            unread -= len(os.read(reader, min(unread, 65536)))
        wait_until_full(run, output)
        time.sleep(rng.choice([0, 0.05]))
    stop(f"seed {seed}: {' '.join(arguments)}", run, rng.choice(SIGNALS))
    os.close(reader)
    os.close(output)

assert not failures, "\n".join(failures)
