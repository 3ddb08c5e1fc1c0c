#!/usr/bin/env python3
"""Checks that a run with too low a limit on open files says so, and leaves nothing behind."""
import os
import subprocess

REFUSAL = b"fairshuffle: the limit on open files is too low (see ulimit -n)\n"


def shuffle(limit, cores, arguments):
    limited = ["sh", "-c", f'ulimit -n {limit} && exec "$@"', "sh", os.environ["PROGRAM"]]
    command = [*limited, "-s", "1", "-T", "w", *arguments.split()]
    return subprocess.run(command, capture_output=True, env={**os.environ, "STET_CORES": str(cores)})


def check_refusal(run, name):
    outcome = (run.returncode, run.stderr, os.listdir("w"))
    assert outcome == (1, REFUSAL, []), (name, outcome)


os.mkdir("w")
subprocess.run("seq 20000000 > huge", shell=True, check=True)
for limit in [144, 143, 142, 141, 140, 100]:
    check_refusal(shuffle(limit, 4, "huge -o w/out"), limit)
