#!/usr/bin/env python3
"""Checks real CSV tables on real cores, against Python's own reader and the order of plain lines."""
import csv
import io
import os
import random
import subprocess

from program import PROGRAM, on_cores

MARK = b"\xef\xbb\xbf"
HEADER = MARK + b'id,"the\r\nreview",user\r\n'


def run(*options, cores=4, **streams):
    command = [PROGRAM, "-s", "3", "-T", ".", *options]
    return subprocess.run(command, env=on_cores(cores), capture_output=True, **streams)


def spelled(value, rng):
    if rng.random() < 0.5 and not value.startswith(b'"') and b"," not in value and b"\n" not in value:
        return value
    return b'"%s"' % value.replace(b'"', b'""')


def read_rows(table):
    return list(csv.reader(io.StringIO(table.decode("utf-8-sig"), newline=""), strict=True))


def write(name, *pieces):
    with open(name, "wb") as file:
        file.writelines(pieces)


# A few users are busy, and a tenth of the reviews have a line break. Each row has a plain line of
# the same length, with the same number and key.
rng, rows, lines = random.Random(1), [], []
for n in range(200_000):
    user = rng.choice([b"u%d", b"Lee, Ann %d", b'%d" nail', b'"%d" of a longer name'])
    user %= int(20_000 * rng.random() ** 8)
    review = rng.choice([b"fine", b'a 5" nail', b"good, and cheap", b'"No"']) * rng.randrange(40)
    review += b"\n1,more,u1\r\n" if n % 10 == 0 else b""
    rows.append(b"%d,%s,%s\r\n" % (n, spelled(review, rng), spelled(user, rng)))
    lines.append((b"%d\t%s\t" % (n, user)).ljust(len(rows[-1]) - 1) + b"\n")
write("table", HEADER, *rows)
write("lines", *lines)

for budget in ["300K", "64M", "1G"]:
    for by_name, by_number in [([], []), (["-g", "user"], ["-g", "2"])]:
        order = run("lines", "-m", budget, *by_number, check=True).stdout.splitlines()
        expected = HEADER + b"".join(rows[int(line.split(b"\t")[0])] for line in order)
        options = ["--csv", "--header", "-m", budget, *by_name]
        assert run("table", *options).stdout == expected, options
        assert run(*options, cores=1, input=HEADER + b"".join(rows)).stdout == expected, options

# So do exports that each have the header, however it's spelled.
write("mon", HEADER, *rows[:70_000])
write("tue", b'"id","the\r\nreview","user"\n', *rows[70_000:70_010])
write("wed", HEADER, *rows[70_010:])
for budget in ["300K", "64M"]:
    options = ["--csv", "--header", "-m", budget, "-g", "user"]
    assert run("mon", "tue", "wed", *options, check=True).stdout == run("table", *options).stdout

# Each part reads back as a table, together they have every row, and no user is in two.
run("table", "--csv", "--header", "-g", "user", "-m", "64M", "-p", "50%,0,1000,rest", "-o", "out")
names, *all_rows = read_rows(HEADER + b"".join(rows))
found, users = [], set()
for part in sorted(os.listdir("out")):
    with open(f"out/{part}", "rb") as file:
        table = file.read()
    top, *part_rows = read_rows(table)
    assert table.startswith(HEADER) and top == names, part
    assert users.isdisjoint(row[2] for row in part_rows), f"{part}: a user has leaked"
    users.update(row[2] for row in part_rows)
    found += part_rows
assert sorted(found, key=lambda row: row[2]) == sorted(all_rows, key=lambda row: row[2])

# The first fault is reported, whichever core meets it.
line = 1 + (HEADER + b"".join(rows[:150_000])).count(b"\n")
for fault, message in [
    (b'1,"no\nuser"\n', b"has no field 3 (see --separator)"),
    (b'1,"a\n"b,c\n', b"has more in a field after its closing quote (see --separator)"),
]:
    write("bad", HEADER, *rows[:150_000], fault, *rows[150_000:151_000], b'short\n"open')
    failure = run("bad", "--csv", "--header", "-g", "user", "-m", "64M")
    assert failure.stderr == b"fairshuffle: line %d %s\n" % (line, message), failure
    assert (failure.returncode, failure.stdout) == (1, b"")

# A file's header doesn't count in deciding whether its records fit in memory.
records = b"".join(b"%d%s\n" % (n, b"x" * 10_000) for n in range(100))
write("tall", b"x" * 1_000_000 + b"\n", records)
assert run("tall", "--header", "-m", "4M").stdout[1_000_001:] == run("-m", "4M", input=records).stdout
