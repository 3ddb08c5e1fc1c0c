#!/usr/bin/env python3
"""Checks that a stopped run is given the time that it needs to remove a huge unfinished output."""
import glob
import os
import shutil
import signal
import subprocess
import time

from program import PROGRAM, write_numbers
from stopping import faults_of_end

# The run is frozen for this long as it cleans up, so that it's slow on any disk.
DELAY_SECONDS = 10


def wait_until(run, condition):
    while run.poll() is None and not condition():
        time.sleep(0.002)


def stop_slowly():
    """Returns none if the run was too quick to be caught, and otherwise any faults of its end."""
    command = [PROGRAM, "in", "-s", "1", "-o", "work/out", "-p", "1," * 64_999 + "rest"]
    run = subprocess.Popen(command, stderr=subprocess.PIPE)
    wait_until(run, lambda: glob.glob("work/.*/.*/part-60000"))
    run.terminate()
    some_parts = [path for n in range(1, 60) for path in glob.glob(f"work/.*/.*/part-{n:02}000")]
    wait_until(run, lambda: not all(map(os.path.exists, some_parts)))
    run.send_signal(signal.SIGSTOP)
    was_caught = run.poll() is None and bool(glob.glob("work/.*/.*/"))
    time.sleep(DELAY_SECONDS if was_caught else 0)
    run.send_signal(signal.SIGCONT)
    faults = faults_of_end("a slow cleanup", run, signal.SIGTERM)
    return faults if was_caught else None


write_numbers("in", 1_000_000)

for _ in range(5):
    os.mkdir("work")
    if (faults := stop_slowly()) is not None:
        break
    shutil.rmtree("work")

assert faults is not None, "no run was caught while it was cleaning up"
assert not faults, faults
