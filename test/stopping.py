"""Starts the built program and stops it by a signal, for the scripts beside this."""
import os
import re
import signal
import subprocess

from program import PROGRAM

SIGNALS = [signal.SIGINT, signal.SIGTERM, signal.SIGHUP]


def heed_signals():
    for number in SIGNALS:
        signal.signal(number, signal.SIG_DFL)


def start(arguments, **streams):
    """Starts a run whose piles go in the folder `work`."""
    command = [PROGRAM, "-s", "1", "-T", "work", *arguments]
    return subprocess.Popen(command, preexec_fn=heed_signals, **{"stderr": subprocess.PIPE, **streams})


def faults_of_end(name, run, number):
    """A run has to end by its signal, say one line at most, and leave nothing in `work`."""
    code, said, left = run.wait(), run.stderr.read().decode() if run.stderr else "", os.listdir("work")
    if (code, left) == (-number, []) and re.fullmatch("(fairshuffle:.*\n)?", said):
        return []
    return [f"{name}, {number.name}: {(code, said, left)}"[:300]]


def faults_of_stop(name, run, number, seconds):
    """Sends the signal. A run that hasn't ended in time is killed, which is a fault too."""
    run.send_signal(number)
    try:
        run.wait(seconds)
    except subprocess.TimeoutExpired:
        run.kill()
    return faults_of_end(name, run, number)
