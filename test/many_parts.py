#!/usr/bin/env python3
"""Checks that a run with very many parts stays within its budget, or else is refused.

For more drawn cases than the gate tries, give the first seed and the last.
"""
import os
import random
import shutil
import subprocess

from peak import check_peak, run_for_peak, skip_without_proc
from program import PROGRAM, drawn_seeds, write_numbers

REFUSAL = b"fairshuffle: more than 20,000 parts need a --memory of 8M or more (see --help)\n"


def check(budget_kb, sizes, *options):
    """Divides `in` into parts of these sizes, and a last one for the rest."""
    name = f"{len(sizes) + 1} parts in {budget_kb}K"
    command = [PROGRAM, "in", "-s", "1", "-m", f"{budget_kb}K", "-T", ".", *options]
    code, errors, peak = run_for_peak([*command, "-o", "out", "-p", ",".join([*sizes, "rest"])])
    check_peak(name, peak, budget_kb)
    if len(sizes) >= 20_000 and budget_kb < 8 << 10:
        assert (code, errors, os.listdir()) == (2, REFUSAL, ["in"]), f"{name}: {errors}"
        return

    assert (code, errors) == (0, b""), f"{name}: {errors}"
    parts = sorted(os.listdir("out"))
    assert len(parts) == len(sizes) + 1, name
    with subprocess.Popen(command, stdout=subprocess.PIPE) as whole:
        for part in parts:
            with open(f"out/{part}", "rb") as file:
                contents = file.read()
            assert contents == whole.stdout.read(len(contents)), f"{name}: {part} is wrong"
        assert whole.stdout.read() == b"", f"{name}: the parts are short"
    shutil.rmtree("out")


skip_without_proc()

write_numbers("in", 1_000_000)
check(1024, ["1"] * 64_999)

# Each side of the limits.
write_numbers("in", 5)
check(8191, ["0"] * 19_999 + ["2"])
check(8192, ["0"] * 19_999 + ["2"])
check(64, ["0"] * 19_998 + ["2"])

# A long list isn't taken for a long name.
check(64, ["000000000000"] * 9_998 + ["2"])

# Any budget, and any list that fits in an argument, which Linux limits to 128 KB.
write_numbers("in", 1_000_000)
for seed in drawn_seeds(6):
    rng = random.Random(seed)
    count = rng.choice([rng.randint(2, 20_000), 10_000, 20_000, rng.randint(20_001, 65_000)])
    sizes = [size for size in ["1", "15", "00010", "0.001%"] if (len(size) + 1) * count < 131_000]
    budget_kb = rng.randint(64, rng.choice([1, 8, 16, 64]) << 10)
    check(budget_kb, [rng.choice(sizes)] * (count - 1), *rng.choice([[], ["-g", "1"]]))
