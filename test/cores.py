#!/usr/bin/env python3
"""Checks the order of groups, and their cut into parts, when real cores share the work."""
import hashlib
import itertools
import os
import subprocess

from program import PROGRAM, on_cores

# People keep seeds to repeat their experiments, so this order must never change.
SAVED_ORDER = "09c6aec428db762c6904aff75817cbc3f4d3bc1397650a02295a822f2ac2c4ac"


def key(record):
    return record.split(b"\t")[1]


def event(n):
    """One user has more than a budget's room, a few are busy, and some have long names."""
    if n % 5 < 2:
        return b"%d\tbusiest\t%s\n" % (n, b"x" * 150)
    if n % 5 == 2:
        return b"%d\tbusy%d\t\n" % (n, n % 7)
    user = 50_000 * (n * 7919 % 10007) ** 2 // 10007**2 + n % 11
    return b"%d\t%s%d\t%s\n" % (n, b"u" * (user % 80), user, b"x" * (n % 40))


def run(budget, cores, *options):
    command = [PROGRAM, "in", "-s", "3", "-g", "2", "-m", budget, "-T", ".", *options]
    return subprocess.run(command, env=on_cores(cores), stdout=subprocess.PIPE, check=True).stdout


def cuts_near(groups):
    """Returns places at, before and after the start of each busy group and of many others."""
    cuts, start = [], 0
    for number, group in enumerate(groups):
        if len(group) > 1000 or number % 2000 == 1:
            cuts += [max(start - 1, 0), start, start + 1, start + len(group) // 2, start + len(group)]
        start += len(group)
    return sorted(cuts)


def parts_of(groups, cuts):
    """Puts each group in the part where it begins."""
    parts, part, start = [[] for _ in range(len(cuts) + 1)], 0, 0
    for group in groups:
        while part < len(cuts) and cuts[part] <= start:
            part += 1
        parts[part] += group
        start += len(group)
    return [b"".join(records) for records in parts]


records = [event(n) for n in range(600_000)]
with open("in", "wb") as file:
    file.writelines(records)
by_key = [list(group) for _, group in itertools.groupby(sorted(records, key=key), key)]

# These have two loaders and three. They happen to make the same piles of this input.
for budget in ["64M", "96M"]:
    whole = run(budget, 4)
    groups = [list(group) for _, group in itertools.groupby(whole.splitlines(True), key)]
    assert sorted(groups, key=lambda group: key(group[0])) == by_key, f"{budget}: a group has changed"
    assert hashlib.sha256(whole).hexdigest() == SAVED_ORDER, f"{budget}: the order has changed"

    cuts = cuts_near(groups)
    sizes = ",".join(str(end - start) for start, end in zip([0, *cuts], cuts))
    expected = parts_of(groups, cuts)
    for cores in [1, 2, 4, 64]:
        folder = f"{budget} on {cores} cores"
        run(budget, cores, "--parts", f"{sizes},rest", "--out", folder)
        for name, part in zip(sorted(os.listdir(folder)), expected, strict=True):
            with open(f"{folder}/{name}", "rb") as file:
                assert file.read() == part, f"{folder}: {name} is wrong"
            os.remove(file.name)

# When one core fails the others stop, and the first bad line is the one that's reported.
with open("in", "wb") as file:
    file.writelines([*records[:400_000], b"no key\n", *records[400_000:401_000], b"nor this\n"])
failure = subprocess.run(
    [PROGRAM, "in", "-s", "3", "-g", "2", "-m", "96M", "-T", ".", "-o", "out"],
    env=on_cores(4),
    capture_output=True,
    timeout=120,
)
assert failure.stderr == b"fairshuffle: line 400001 has no field 2 (see --separator)\n", failure
assert failure.returncode == 1 and not os.path.exists("out")
