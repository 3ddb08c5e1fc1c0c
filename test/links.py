#!/usr/bin/env python3
"""Checks that symbolic links make no difference to a run. The simulated machine has no limits."""
import os
import subprocess
import tempfile

RECORDS = b"".join(b"%d\n" % n for n in range(20_000))  # They need piles.


def shuffle(*arguments, **variables):
    command = [os.environ["PROGRAM"], "-s", "1", "-m", "64K", *arguments]
    run = subprocess.run(command, input=RECORDS, capture_output=True, env=variables)
    assert (run.returncode, run.stderr) == (0, b""), (arguments, variables, run.stderr)
    return run.stdout


# Not in /tmp, which is a case of its own.
with tempfile.TemporaryDirectory(dir="/var/tmp") as top:
    expected = shuffle()
    os.mkdir(f"{top}/store")
    os.mkdir(f"{top}/job")
    os.chdir(f"{top}/job")
    os.symlink("../store", "data")
    with open("data/day-1.txt", "wb") as file:
        file.write(RECORDS)

    assert shuffle("data/day-1.txt") == expected
    assert shuffle("data/day-1.txt", "-T", ".") == expected
