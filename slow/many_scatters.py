#!/usr/bin/env python3
"""Checks that memory doesn't creep up when piles are scattered again and again.

It takes a few minutes and 4 GB of the current folder's disk, so the gate doesn't run it. It needs
GNU time.

    PROGRAM=out/fairshuffle slow/many_scatters.py
"""
import os
import random
import subprocess
import tempfile


def write_input(file, rng, budget_kb):
    room = budget_kb * 768  # This holds under 32M, where the budget has nothing to spare.

    # Groups that fill the room.
    for key in range(8):
        file.write(b"f%d\n" % key * (room // 46))

    # Groups of up to 17 times the room, whose piles are scattered among from 8 to 128 others.
    for key in range(ord("0"), ord("z")):
        file.write(b"%c\t%s\n" % (key, b"x" * rng.randint(0, 260_000)))
        file.write(b"%c\n" % key * (rng.randint(1, 17) * room // 44))

    # Long keys and records of every length, and small groups that fill the piles' buffers.
    for key in range(3000):
        key_size, rest = 65536 + int(2 ** rng.uniform(0, 16)), int(2 ** rng.uniform(0, 19))
        file.write(b"%d%s\t%s\n" % (key, b"k" * key_size, b"x" * rest))
    for key in range(budget_kb):
        file.write(b"s%d\t%s\n" % (key, b"x" * rng.choice([1000, 3000])))


program = os.path.abspath(os.environ["PROGRAM"])
over = []
for seed, budget_kb in enumerate([1024, 4000, 18000, 29641, 32767]):
    with tempfile.TemporaryDirectory(dir=".") as work:
        with open(f"{work}/in", "wb") as file:
            write_input(file, random.Random(seed), budget_kb)
        options = f"in -s {seed} -g 1 -m {budget_kb}K -T . -o out".split()
        options += ["--parts", "1," * 19_999 + "rest"]  # The most that any budget has to allow for.
        subprocess.run(["/usr/bin/time", "-f%M", "-opeak", program, *options], cwd=work, check=True)
        with open(f"{work}/peak") as file:
            extra_kb = int(file.read()) - budget_kb
    print(f"{budget_kb}K: the budget and {extra_kb} KB", flush=True)
    if extra_kb > 6 << 10:
        over.append(budget_kb)

assert not over, f"over these budgets: {over}"
