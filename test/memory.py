#!/usr/bin/env python3
"""Checks that the built program stays within its budget, on inputs that are many times larger."""
import itertools

from peak import measure, skip_without_proc


def shuffle(name, budget_mb, *options):
    """Shuffles `in` within its budget, and returns the output's records."""
    measure(name, budget_mb << 10, "-s", "1", *options)
    with open("file", "rb") as out:
        return out.readlines()


def check(name, records, budget_mb=16):
    with open("in", "wb") as file:
        file.writelines(records)
    assert sorted(shuffle(name, budget_mb)) == sorted(records), name


def check_groups(name, records, budget_mb=16):
    def key(record):
        return record[:-1].split(b"\t")[1]

    with open("in", "wb") as file:
        file.writelines(records)
    output = shuffle(name, budget_mb, "--group-by", "2")
    assert sorted(output, key=key) == sorted(records, key=key), name  # The sort is stable.
    runs = sum(1 for _ in itertools.groupby(output, key))
    assert runs == len(set(map(key, records))), f"{name}: a group was split"


skip_without_proc()

short = [b"%d\t%s\n" % (n, b"x" * (n % 150)) for n in range(1_000_000)]
check("many records", short)
check("records that only just fit", short[:70_000])
check("the smallest budgets", short[:200_000], budget_mb=1)
check("piles on several cores", [b"%d%s\n" % (n, b"x" * 7_000_000) for n in range(30)], budget_mb=64)
check("a space that outgrows its reservation", [b"x" * 9999 + b"\n"] * 19_000, budget_mb=400)
check("empty records, whose index is larger than they are", [b"\n"] * 5_000_000)
check("records larger than the budget", [b"a" * 40_000_000 + b"\n", *short[:999], b"b" * 40_000_000 + b"\n"])

check_groups("many groups", [b"%d\t%d\n" % (n, n % 300_000) for n in range(900_000)])
check_groups("groups that only just fit", [b"\t%d\n" % n for n in range(225_000)])
check_groups(
    "a group larger than the budget",
    [b"%d\t%d\t%s\n" % (n, 0 if n % 10 else n, b"x" * 200) for n in range(300_000)],
)
check_groups(
    "uneven groups that each take much of the budget",
    [
        b"%d\t%d\t%s\n" % (n, key, b"x" * 1000)
        for key in range(24)
        for n in range(1000 * (1 + key * 7 % 24))
    ],
    budget_mb=64,
)
check_groups(
    "busy groups among many small ones, on several cores",
    [b"%d\t%d\n" % (n, n % 5 if n % 4 else n) for n in range(2_500_000)],
    budget_mb=100,
)
huge = b"k" * 25_000_000
check_groups(
    "keys larger than the budget",
    [b"1\t%sa\n" % huge, b"2\t%sb\n" % huge, *short[:999], b"%s\t%sa\n" % (huge, huge)],
)
