#!/usr/bin/env python3
"""Checks that memory doesn't creep up when piles are scattered again and again.

The gate tries the small budgets, where the margin is thinnest. With --all it tries larger ones too.
"""
import random
import subprocess
import sys
import tempfile

from peak import check_peak
from program import PROGRAM, skip_without

# Each is a seed and a budget in KB.
SMALL = [(0, 1024), (1, 4000), (5, 64), (7, 512), (6, 8192), (8, 512)]
CSV_SEEDS = [8]
LARGE = [(2, 18000), (3, 29641), (4, 32767)]


def write_input(file, rng, budget_kb, is_csv):
    room = budget_kb * 768  # This holds under 32M, where the budget has nothing to spare.

    # Groups that fill the room.
    for key in range(8):
        file.write(b"f%d\n" % key * (room // 46))

    # Groups of up to 17 times the room, whose piles are scattered among from 8 to 128 others.
    for key in range(ord("0"), ord("z")):
        file.write(b"%c\t%s\n" % (key, b"x" * rng.randint(0, 260_000)))
        file.write(b"%c\n" % key * (rng.randint(1, 17) * room // 44))

    # Long keys and records of every length, and small groups that fill the piles' buffers.
    for key in range(3000):
        key_size, rest = 65536 + int(2 ** rng.uniform(0, 16)), int(2 ** rng.uniform(0, 19))
        line = b'"%d""%s"\t"%s\n"\n' if is_csv else b"%d%s\t%s\n"
        file.write(line % (key, b"k" * key_size, b"x" * rest))
    for key in range(budget_kb):
        file.write(b"s%d\t%s\n" % (key, b"x" * rng.choice([1000, 3000])))


skip_without("/usr/bin/time", "there's no GNU time to measure memory by")

for seed, budget_kb in SMALL + (LARGE if "--all" in sys.argv else []):
    with tempfile.TemporaryDirectory(dir=".") as work:
        with open(f"{work}/in", "wb") as file:
            write_input(file, random.Random(seed), budget_kb, seed in CSV_SEEDS)
        options = f"in -s {seed} -g 1 -m {budget_kb}K -T . -o out".split()
        options += ["--csv", "--header", "-t", "\t"] if seed in CSV_SEEDS else []
        # The most parts that the budget allows, in the longest list that an argument holds.
        sizes = "00001," * 19_999 if budget_kb < 8192 else "1," * 65_500
        options += ["--parts", f"{sizes}rest"]
        subprocess.run(["/usr/bin/time", "-f%M", "-opeak", PROGRAM, *options], cwd=work, check=True)
        with open(f"{work}/peak") as file:
            check_peak(f"seed {seed}", int(file.read()), budget_kb)
