#!/usr/bin/env python3
"""Checks that a run with too low a limit on open files says so, and leaves nothing behind."""
import glob
import os
import shutil
import subprocess

from program import on_cores, with_file_limit

REFUSAL = b"fairshuffle: the limit on open files is too low (see ulimit -n)\n"

LOWEST = 6  # With fewer, the runtime may not get as far as the program.


def shuffle(limit, cores, arguments):
    command = [*with_file_limit(limit), "-s", "1", "-T", "w", *arguments.split()]
    return subprocess.run(command, capture_output=True, env=on_cores(cores))


def check_refusal(run, name):
    outcome = (run.returncode, run.stderr, os.listdir("w"))
    assert outcome == (1, REFUSAL, []), (name, outcome)


def take_output(run):
    output = run.stdout
    for path in sorted(glob.glob("w/out") + glob.glob("w/split/*")):
        with open(path, "rb") as file:
            output += file.read()
    assert set(os.listdir("w")) <= {"out", "split"}
    shutil.rmtree("w")
    os.mkdir("w")
    return output


def check_every_limit(cores, arguments, enough):
    """Each limit gives the usual output or a clean refusal, and `enough` is enough."""
    expected = take_output(shuffle(1000, cores, arguments))
    successes = 0
    for limit in range(LOWEST, enough + 1):
        run, name = shuffle(limit, cores, arguments), f"{arguments}, {cores} cores, limit {limit}"
        if run.returncode != 0 and limit < enough:
            check_refusal(run, name)
            continue

        assert (run.returncode, run.stderr) == (0, b""), (name, run.stderr)
        assert take_output(run) == expected, name
        if (successes := successes + 1) == 3:
            break
    print(name, flush=True)


os.mkdir("w")
subprocess.run("seq 20000000 > huge", shell=True, check=True)
for limit in [144, 143, 142, 141, 140, 100]:
    check_refusal(shuffle(limit, 4, "huge -o w/out"), limit)

# Files are opened for inputs, cores, piles of piles, long records and headers, busy groups and parts.
subprocess.run("seq 10 > tiny; seq 100000 > small; seq 3000000 > large", shell=True, check=True)
with open("busy", "wb") as file:
    file.write(b"h" * 100_000 + b"\n")
    file.writelines(b"%d\t%s\n" % (n % 5, b"x" * 600_000) for n in range(20))
    file.writelines(b"u%d\n" % (n % 20 if n % 2 else n) for n in range(2_000_000))

check_every_limit(1, "tiny", 20)
check_every_limit(1, "tiny tiny -o w/out", 20)
check_every_limit(1, "tiny -p 1,rest -o w/split", 28)
check_every_limit(1, "small small -m 64K -p 0,1,50%,rest -o w/split", 80)
check_every_limit(1, "small -m 64K", 70)
check_every_limit(2, "large large -m 100M -p 1,50%,rest -o w/split", 160)
check_every_limit(8, "huge -o w/out", 168)
check_every_limit(4, "busy --header -g 1 -m 100M -p 0,50%,rest -o w/split", 190)
