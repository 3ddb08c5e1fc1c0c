#!/usr/bin/env python3
"""Checks that a signal ends a run at once and cleanly, whatever the run is waiting for."""
import itertools
import os
import pty
import signal
import socket
import time

from stopping import SIGNALS, faults_of_stop, start

with open("in", "wb") as file:
    file.write(b"a record\n" * 1_000_000)
with open("headed", "wb") as file:
    file.write(b"more than a pipe holds" * 100_000 + b"\na record" * 1_000_000)
for name in ["unopened", "unread", "unwritten"]:
    os.mkfifo(name)
os.symlink("unread", "link")
os.mkdir("work")

# Their other ends stay open, but nobody uses those.
os.open("unread", os.O_RDONLY | os.O_NONBLOCK)
silent, _ = os.pipe()
_, clogged = os.pipe()
_, terminal = pty.openpty()
_, keyboard = pty.openpty()
connection, peer = socket.socketpair()

# Each is some arguments, and the streams that the run is given.
stalled_inputs = [([], {"stdin": silent}), ([], {"stdin": keyboard}), (["unwritten"], {})]
stalled_inputs += [(["/dev/null", "-"], {"stdin": silent}), (["in", "unwritten", "in"], {})]
saved_outputs = [["-o", "work/out"], ["-o", "work/out", "-p", "50%,50%"]]
stalls = [
    *((source + out, streams) for source, streams in stalled_inputs for out in [[], *saved_outputs]),
    *((["in", "-o", name], {}) for name in ["unopened", "unread", "link"]),
    *(
        (["in", *out], {"stdout": stream})
        for stream in [clogged, terminal, connection]
        for out in [[], ["-o", "/dev/stdout"]]
    ),
    *((["--csv", "--header", *source], streams) for source, streams in stalled_inputs),
    *((["headed", "--header", "-m", budget], {"stdout": os.pipe()[1]}) for budget in ["64K", "1G"]),
    (["in", "-o", f"/dev/fd/{clogged}"], {"pass_fds": [clogged]}),
]

failures = []
for (arguments, streams), number in zip(stalls, itertools.cycle([*SIGNALS, signal.SIGTERM])):
    run = start(arguments, **streams)
    time.sleep(0.5)
    failures += faults_of_stop(f"{' '.join(arguments)} {streams}", run, number, seconds=10)

assert not failures, "\n".join(failures)
