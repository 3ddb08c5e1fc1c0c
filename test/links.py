#!/usr/bin/env python3
"""Checks that symbolic links make no difference to a run. The simulated machine has no limits."""
import glob
import itertools
import os
import subprocess
import tempfile

from program import PROGRAM

RECORDS = b"".join(b"%d\n" % n for n in range(20_000))  # They need piles.


def shuffle(*arguments, **variables):
    command = [PROGRAM, "-s", "1", "-m", "64K", *arguments]
    run = subprocess.run(command, input=RECORDS, capture_output=True, env=variables)
    assert (run.returncode, run.stderr) == (0, b""), (arguments, variables, run.stderr)
    return run.stdout


def read(*paths):
    contents = b""
    for path in paths:
        with open(path, "rb") as file:
            contents += file.read()
    return contents


def check_uses(store, home, is_last, options, variables, expected):
    """Uses each kind of path through a link in `home`, to its folder or else to its last name."""
    os.symlink(store, f"{home}/data")

    def linked(name):
        if is_last:
            os.symlink(f"{store}/{name}", f"{home}/{name}")
        return f"{home}/{name}" if is_last else f"{home}/data/{name}"

    for folder in ["temp", "empty"]:
        os.mkdir(f"{store}/{folder}")
    for name, contents in [("in", RECORDS), ("none", b""), ("old", b"old\n")]:
        with open(f"{store}/{name}", "wb") as file:
            file.write(contents)

    source, temp = linked("in"), linked("temp")
    assert shuffle(source, *options, **variables) == expected
    assert shuffle(linked("none"), source, *options, **variables) == expected
    for name in ["old", "new"]:
        shuffle("-o", linked(name), *options, **variables)
        assert read(f"{store}/{name}") == expected
    for name in ["empty", "split"]:
        shuffle("-p", "1,rest", "-o", f"{home}/data/{name}", *options, **variables)
        assert read(*sorted(glob.glob(f"{store}/{name}/*"))) == expected
    assert shuffle("-T", temp, **variables) == expected
    assert shuffle(TMPDIR=temp) == expected
    assert not os.listdir(f"{store}/temp")


# Not in /tmp, which is a case of its own.
with tempfile.TemporaryDirectory(dir="/var/tmp") as top:
    expected = shuffle()
    os.mkdir(f"{top}/store")
    os.mkdir(f"{top}/job")
    os.chdir(f"{top}/job")
    os.symlink("../store", "data")
    with open("data/day-1.txt", "wb") as file:
        file.write(RECORDS)

    assert shuffle("data/day-1.txt") == expected
    assert shuffle("data/day-1.txt", "-T", ".") == expected

    # A link may be in any folder that the piles may go in.
    for place, is_last in itertools.product(["--temp-dir", "TMPDIR", "/tmp"], [False, True]):
        with tempfile.TemporaryDirectory(dir="/tmp" if place == "/tmp" else top) as home:
            options = [place, home] if place == "--temp-dir" else []
            variables = {place: home} if place == "TMPDIR" else {}
            check_uses(tempfile.mkdtemp(dir=top), home, is_last, options, variables, expected)
