#!/usr/bin/env python3
"""Checks that a stopped run is given the time that it needs to remove a huge unfinished output."""
import glob
import os
import re
import shutil
import signal
import subprocess
import time

# The run is frozen for this long as it cleans up, so that it's slow on any disk.
DELAY_SECONDS = 10


def wait_until(run, condition):
    while run.poll() is None and not condition():
        time.sleep(0.002)


def stop_slowly():
    """Returns none if the run was too quick to be caught, and otherwise how it ended."""
    command = [os.environ["PROGRAM"], "in", "-s", "1", "-o", "work/out", "-p", "1," * 64_999 + "rest"]
    run = subprocess.Popen(command, stderr=subprocess.PIPE)
    wait_until(run, lambda: glob.glob("work/.*/.*/part-60000"))
    run.terminate()
    some_parts = [path for n in range(1, 60) for path in glob.glob(f"work/.*/.*/part-{n:02}000")]
    wait_until(run, lambda: not all(map(os.path.exists, some_parts)))
    run.send_signal(signal.SIGSTOP)
    was_caught = run.poll() is None and bool(glob.glob("work/.*/.*/"))
    time.sleep(DELAY_SECONDS if was_caught else 0)
    run.send_signal(signal.SIGCONT)
    outcome = (run.wait(), run.stderr.read(), os.listdir("work"))
    return outcome if was_caught else None


with open("in", "wb") as file:
    file.writelines(b"%d\n" % n for n in range(1, 1_000_001))

for _ in range(5):
    os.mkdir("work")
    if outcome := stop_slowly():
        break
    shutil.rmtree("work")

assert outcome, "no run was caught while it was cleaning up"
code, said, left = outcome
assert (code, left) == (-signal.SIGTERM, []), outcome
assert re.fullmatch(b"(fairshuffle:.*\n)?", said), outcome
