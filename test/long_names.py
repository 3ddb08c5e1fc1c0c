#!/usr/bin/env python3
"""Checks that a run with long names stays within its budget, or else suggests one that's enough.

For more drawn cases than the gate tries, give the first seed and the last.
"""
import os
import random
import re
import subprocess

from peak import check_peak, run_for_peak, skip_without_proc
from program import PROGRAM, drawn_seeds, write_numbers

REFUSAL = rb"fairshuffle: the .* need more --memory, such as (\d+)M \(see --help\)\n"


def check(name, arguments, budget_kb, out, expected, may_refuse=True):
    code, errors, peak = run_for_peak([PROGRAM, *arguments, "-m", f"{budget_kb}K", "-o", out])
    if code == 2 and may_refuse and (advice := re.fullmatch(REFUSAL, errors)):
        assert not os.path.exists(out), name
        return check(name, arguments, int(advice[1]) << 10, out, expected, may_refuse=False)

    assert (code, errors) == (0, b""), f"{name}: {errors}"
    check_peak(name, peak, budget_kb)
    plain = subprocess.run([PROGRAM, *expected, "-m", f"{budget_kb}K"], stdout=subprocess.PIPE)
    with open(out, "rb") as file:
        assert file.read() == plain.stdout, f"{name}: the names changed the order"
    os.remove(out)


skip_without_proc()
os.symlink(".", "here")
folder = "".join(f"{n:0200}/" for n in range(1, 20))
os.makedirs(folder)
for n in range(64):
    write_numbers(f"{folder}{n}", 10_000)
write_numbers("joined", 10_000, 64)
names = [f"here/{folder}{n}" for n in range(64)]
check("64 long names", [*names, "-s", "1"], 64, "out", ["joined", "-s", "1"])


def draw_folder(role, rng):
    """Makes a folder of any depth and length, and returns a way to reach it, perhaps by a link."""
    length, step = rng.choice([0, 0, 150, 600, 3400, 3400]), rng.choice([8, 40, 200])
    path = role + f"/{'x' * step}" * (rng.randint(length // 2, length) // (step + 1))
    subprocess.run(["mkdir", "-p", path], check=True)
    os.symlink(path, f"{role}-link")
    return os.path.abspath(rng.choice([path, f"here/{path}", f"{role}-link"]))


# Any name may be long: those of the inputs, the output, the temporary folders and the working one.
write_numbers("large", 100_000, 40)
top = os.getcwd()
for seed in drawn_seeds(16):
    rng = random.Random(seed)
    inputs, out, temp, unused, working = (draw_folder(f"{role}{seed}", rng) for role in "iotuw")
    count = rng.choice([1, 2, 64, rng.randint(1, 64), rng.randint(65, 300)])
    os.link("large", f"{inputs}/large")
    open(f"{inputs}/empty", "x").close()
    names = [f"{inputs}/large"] + [f"{inputs}/empty"] * (count - 1)
    os.environ["TMPDIR"], options = rng.choice([(temp, []), (unused, ["-T", temp]), ("", ["-T", "."])])
    os.chdir(working)
    budget_kb = rng.choice([64, 512, rng.randint(64, 8 << 10)])
    expected = [f"{top}/large", "-s", "1", "-T", top]
    check(f"seed {seed}", [*names, "-s", "1", *options], budget_kb, f"{out}/out", expected)
    os.chdir(top)
