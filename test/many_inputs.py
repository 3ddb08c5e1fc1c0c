#!/usr/bin/env python3
"""Checks that thousands of inputs get one file's order within the budget, or else are refused.

For more drawn cases than the gate tries, give the first seed and the last.
"""
import filecmp
import os
import random
import re
import subprocess

from peak import check_peak, run_for_peak, skip_without_proc
from program import PROGRAM, drawn_seeds, with_file_limit

REFUSAL = rb"fairshuffle: the names of \d+ inputs need more --memory, such as (\d+)M \(see --help\)\n"


def shuffle(names, budget_kb, *options):
    """Returns the exit code and the message of a run that can't keep all of its inputs open."""
    settings = ["-s", "1", "-m", f"{budget_kb}K", "-T", ".", *options]
    code, errors, peak = run_for_peak([*with_file_limit(1000), *names, *settings, "-o", "out"])
    if code != 0:
        assert code == 2 and re.fullmatch(REFUSAL, errors) and not os.path.exists("out"), errors
        return code, errors

    check_peak(f"{len(names)} inputs", peak, budget_kb)
    with open("joined", "wb") as joined:
        for name in names:
            with open(name, "rb") as file:
                joined.write(file.read())
    subprocess.run([PROGRAM, "joined", *settings, "-o", "expected"], check=True)
    assert filecmp.cmp("out", "expected", shallow=False), "the order isn't one file's"
    os.remove("out")
    return code, errors


def is_accepted(names, budget_kb, temp):
    """Asks without shuffling, since the output is opened only once that's decided."""
    command = [PROGRAM, *names, "-s", "1", "-m", f"{budget_kb}K", "-T", temp, "-o", "no/such/out"]
    return subprocess.run(command, capture_output=True).returncode == 1


def write_hard_input(budget_kb, rng):
    """It has groups that fill the room, long keys, and small groups that fill the piles' buffers."""
    with open("hard", "wb") as file:
        for key in range(4):
            file.write(b"f%d\t%s\n" % (key, b"x" * 2000) * (budget_kb * 768 // 4100))
            file.write(b"t%d\n" % key * (budget_kb * 768 // 46))
        for key in range(200):
            file.write(b"%d%s\t%s\n" % (key, b"k" * rng.randint(65536, 131072), b"x" * 100_000))
        for key in range(budget_kb):
            file.write(b"s%d\t%s\n" % (key, b"x" * 2000))


skip_without_proc()
os.mkdir("days")
os.symlink("days", "linked")
days = [f"day-{day}.tsv" for day in range(20_000)]
for day, name in enumerate(days):
    with open(f"days/{name}", "wb") as file:
        file.writelines(b"u%d\t%d\n" % (n * day % 997, day) for n in range(day % 40))

assert shuffle([f"days/{name}" for name in days[:500]], 64) == (0, b"")
assert shuffle([f"days/{name}" for name in days[:3000]], 16 << 10, "-g", "1") == (0, b"")
assert shuffle([f"days/{name}" for name in days], 256 << 10) == (0, b"")

# The budget that a refusal suggests is enough.
names = [f"linked/{name}" for name in days[:5000]]
code, errors = shuffle(names, 1024)
assert code == 2 and shuffle(names, int(re.fullmatch(REFUSAL, errors)[1]) << 10) == (0, b"")

# Nearly the most names that a budget allows.
for seed in drawn_seeds(6):
    rng = random.Random(seed)
    budget_kb = rng.randint(64, [1, 8, 40][seed % 3] << 10)
    folder, temp = rng.choice(["days", "linked"]), rng.choice([".", "linked"])
    names = ["hard", *(f"{folder}/{name}" for name in days)]
    write_hard_input(budget_kb, rng)
    count = 0
    for step in [16384 >> halvings for halvings in range(12)]:
        if count + step <= len(names) and is_accepted(names[: count + step], budget_kb, temp):
            count += step
    while shuffle(names[:count], budget_kb, "-g", "1", "-T", temp)[0] != 0:
        count = count * 98 // 100
