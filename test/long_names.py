#!/usr/bin/env python3
"""Checks that a run with long names stays within its budget, or else suggests one that's enough."""
import os
import re
import subprocess

from peak import OVERHEAD_MB, run_for_peak, skip_without_proc

REFUSAL = rb"fairshuffle: the .* need more --memory, such as (\d+)M \(see --help\)\n"
PROGRAM = os.environ["PROGRAM"]


def check(name, arguments, budget_kb, out, expected, may_refuse=True):
    code, errors, peak = run_for_peak([PROGRAM, *arguments, "-m", f"{budget_kb}K", "-o", out])
    if code == 2 and may_refuse and (advice := re.fullmatch(REFUSAL, errors)):
        assert not os.path.exists(out), name
        return check(name, arguments, int(advice[1]) << 10, out, expected, may_refuse=False)

    extra_kb = int(peak * 1024) - budget_kb
    print(f"{name}, in {budget_kb}K: the budget and {extra_kb} KB", flush=True)
    assert (code, errors) == (0, b""), f"{name}: {errors}"
    assert extra_kb <= OVERHEAD_MB << 10, f"{name}: over the budget"
    plain = subprocess.run([PROGRAM, *expected, "-m", f"{budget_kb}K"], stdout=subprocess.PIPE)
    with open(out, "rb") as file:
        assert file.read() == plain.stdout, f"{name}: the names changed the order"
    os.remove(out)


def write_numbers(path, count, times=1):
    with open(path, "wb") as file:
        file.write(b"".join(b"%d\n" % n for n in range(1, count + 1)) * times)


skip_without_proc()
os.symlink(".", "here")
folder = "".join(f"{n:0200}/" for n in range(1, 20))
os.makedirs(folder)
for n in range(64):
    write_numbers(f"{folder}{n}", 10_000)
write_numbers("joined", 10_000, 64)
names = [f"here/{folder}{n}" for n in range(64)]
check("64 long names", [*names, "-s", "1"], 64, "out", ["joined", "-s", "1"])
