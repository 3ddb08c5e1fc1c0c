#!/usr/bin/env python3
"""Checks that writing parts never changes who may use a folder, for drawn folders and umasks.

The system says what's right: a folder that was there stays as it was, a new one is like any other
new folder, and a part is like any new file. For more cases, give the first seed and the last.
"""
import contextlib
import errno
import os
import random
import struct
import subprocess

from program import PROGRAM, drawn_seeds

LISTS = ["system.posix_acl_access", "system.posix_acl_default"]
GROUPS = [0, 50, 60] if os.getuid() == 0 else [os.getgid(), *os.getgroups()]


@contextlib.contextmanager
def if_there_are_lists():
    try:
        yield
    except OSError as error:
        if error.errno not in (errno.ENODATA, errno.ENOTSUP):
            raise


def access(path):
    found, lists = os.stat(path), {}
    for name in LISTS:
        with if_there_are_lists():
            lists[name] = os.getxattr(path, name).hex()
    return found.st_uid, found.st_gid, oct(found.st_mode), lists


def draw_list(rng):
    """It has rights for the owner, another user, the group, the mask and everyone else."""
    entries = [(1, 7, -1), (2, rng.randrange(8), 1234)]
    entries += [(tag, rng.randrange(8), -1) for tag in (4, 16, 32)]
    return struct.pack("<I", 2) + b"".join(struct.pack("<HHi", *entry) for entry in entries)


def draw_access(path, rng):
    if rng.random() < 0.5:
        os.chown(path, -1, rng.choice(GROUPS))
    for name in LISTS:
        with if_there_are_lists():
            if (choice := rng.randrange(3)) == 1:
                os.setxattr(path, name, draw_list(rng))
            elif choice == 2:
                os.removexattr(path, name)
    if rng.random() < 0.7:
        os.chmod(path, rng.choice([0, 0o1000, 0o2000, 0o3000]) | 0o700 | rng.randrange(0o100))


def check(seed):
    rng = random.Random(seed)
    parent = f"case-{seed}"
    out = f"{parent}/{rng.choice(['split', 'split/', 'x' * 250])}"
    os.mkdir(parent)
    draw_access(parent, rng)
    os.umask(rng.choice([0o002, 0o022, 0o077]))
    kind = rng.choice(["new", "plain", "drawn", "drawn"])
    model = f"{parent}/model" if kind == "new" else out
    os.mkdir(model)
    if kind == "drawn":
        draw_access(model, rng)
    if kind != "new":
        os.umask(rng.choice([0o002, 0o022, 0o077]))

    open(f"{model}/file", "x").close()
    folders, new_file = (access(parent), access(model)), access(f"{model}/file")
    os.remove(f"{model}/file")

    # Over 10,000 parts are saved another way.
    count = 10_001 if seed % 50 == 0 and len(out) < 200 else 2
    command = [PROGRAM, "-s", "1", "-p", "1," + "0," * (count - 2) + "rest", "-o", out]
    run = subprocess.run(command, input=b"a\nb\n", capture_output=True)
    assert (run.returncode, run.stderr) == (0, b""), (seed, run.stderr)
    assert (access(parent), access(out)) == folders, (seed, access(out), folders[1])
    parts = os.listdir(out)
    assert len(parts) == count and not any(name[0] == "." for name in os.listdir(parent)), seed
    for part in parts:
        assert access(f"{out}/{part}") == new_file, (seed, access(f"{out}/{part}"), new_file)


for seed in drawn_seeds(200):
    check(seed)
