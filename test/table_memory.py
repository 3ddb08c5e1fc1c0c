#!/usr/bin/env python3
"""Checks that a table stays within its budget, however large its header or its quoted fields are."""
import os

from peak import check_peak, measure, run_for_peak, skip_without_proc
from program import PROGRAM


def shuffle(name, records, budget_mb, *options):
    """Shuffles the records within their budget, and returns the output."""
    with open("in", "wb") as file:
        file.writelines(records)
    measure(name, budget_mb << 10, "-s", "1", *options)
    with open("file", "rb") as out:
        return out.read()


skip_without_proc()

text = b'a ""quote"",\n' * 2_000_000
header = b'"%s",%suser\n' % (text, b"more," * 2_000_000)
row = b"," * 2_000_001 + b"ann\n"
assert shuffle("a CSV header", [header, row], 1, "--csv", "--header", "-g", "user") == header + row

# A later input's header is compared with the first, and isn't held either.
command = [PROGRAM, "in", "in", "-s", "1", "-m", "1M", "-T", ".", "-o", "twice"]
code, errors, peak = run_for_peak(command + ["--csv", "--header"])
assert (code, errors, os.path.getsize("twice")) == (0, b"", len(header + row + row))
check_peak("two headers", peak, 1024)

header = b"x" * 30_000_000 + b"\n"
assert shuffle("a plain header", [header, b"a\n"], 1, "--header") == header + b"a\n"

# The first and the last have one value.
key = b'k"' * 10_000_000
same = [b'"%s",1\n' % key.replace(b'"', b'""'), b"%s,4\n" % key]
others = [b'"%sk",2\n' % key.replace(b'"', b'""'), b'"%s",3\n' % text]
for budget_mb in [1, 64]:
    output = shuffle("quoted keys", [same[0], *others, same[1]], budget_mb, "--csv", "-g", "1")
    assert all(group in output for group in [b"".join(same), *others]), "a group has changed"
    assert len(output) == os.path.getsize("in")

rows = [b'"%d""","a\n%s"\n' % (n % 5 if n % 4 else n, b"x" * (n % 150)) for n in range(1_000_000)]
shuffle("many rows, and busy groups", rows, 16, "--csv", "-g", "1")

# The quote is never closed, in the header or in a row.
for start, line in [(b'"', 1), (b'id\n"', 2)]:
    with open("in", "wb") as file:
        file.writelines([start, text, text])
    command = [PROGRAM, "in", "-s", "1", "-m", "1M", "-T", ".", "-o", "out", "--csv"]
    code, errors, peak = run_for_peak(command + ["--header"])
    assert (code, errors) == (1, b"fairshuffle: line %d has a quote that's never closed\n" % line)
    assert not os.path.exists("out")
    check_peak("an unclosed quote", peak, 1024)
