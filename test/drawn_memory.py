#!/usr/bin/env python3
"""Checks that the built program stays within its budget, for drawn budgets, inputs and cores.

Memory runs short when piles of different sizes come near the budget, so that's what is drawn. For
more cases than the gate tries, give the first seed and the last.
"""
import os
import random

from peak import measure, skip_without_proc
from program import drawn_seeds


def write_input(rng, budget_kb, is_grouped):
    """Writes runs of equal records, each of which takes much of the budget as a batch."""
    budget = budget_kb << 10
    huge = (budget // 20, budget * 2 // 5)  # Without groups, only such records make piles uneven.
    paddings = rng.choice([(0, 40), (100, 3000), (100, 3000), huge]) if is_grouped else huge
    with open("in", "wb") as file:
        key = 0
        # A smaller output would be in its pipe before it could be measured.
        while key < 24 or file.tell() < 4_000_000:
            record = b"\t%d\t%s\n" % (key, b"x" * rng.randint(*paddings))
            cost = 2 * len(record) + (40 if is_grouped else 8)
            file.write(record * max(1, rng.randint(budget // 5, budget * 4 // 5) // cost))
            key += 1


skip_without_proc()
for seed in drawn_seeds(24):
    rng = random.Random(seed)
    budget_kb = rng.randint(64, rng.choice([1, 8, 128, 128]) << 10)
    is_grouped = rng.random() < 0.7
    cores = rng.choice([1, 2, 4, 64])
    write_input(rng, budget_kb, is_grouped)
    os.environ["STET_CORES"] = str(cores)
    options = ["-s", str(seed), *(["-g", "2"] if is_grouped else [])]
    measure(f"{' '.join(options)} -m {budget_kb}K on {cores} cores", budget_kb, *options)
