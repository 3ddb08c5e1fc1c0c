"""Measures the built program's peak memory and judges it, for the scripts beside this."""
import contextlib
import filecmp
import os
import subprocess
import time

from program import PROGRAM, skip_without

OVERHEAD_KB = 6 << 10  # The program itself, and its buffers for input and output.


def check_peak(name, peak_kb, budget_kb):
    print(f"{name}: its budget of {budget_kb}K and {peak_kb - budget_kb} KB", flush=True)
    assert peak_kb <= budget_kb + OVERHEAD_KB, f"{name}: took {peak_kb} KB in a budget of {budget_kb}K"


def peak_so_far(pid):
    # getrusage would count this script's memory too, which the child had before its exec.
    with open(f"/proc/{pid}/status") as status:
        return next(int(line.split()[1]) for line in status if line.startswith("VmHWM"))


def measure(name, budget_kb, *options):
    """Shuffles `in` from a file and from a pipe, into files of those names, and checks each peak."""
    command = [PROGRAM, "-m", f"{budget_kb}K", "-T", ".", *options]
    size = os.path.getsize("in")
    for source in ["file", "pipe"]:
        cat = subprocess.Popen(["cat", "in"], stdout=subprocess.PIPE) if source == "pipe" else None
        run = subprocess.Popen(
            command if cat else command + ["in"], stdin=cat and cat.stdout, stdout=subprocess.PIPE
        )
        with open(source, "wb") as out:
            # The program is still alive while more is left than its pipe holds, which may be 1 MB.
            while (left := size - out.tell() - 1_200_000) > 0:
                piece = run.stdout.read(min(left, 1 << 20))
                assert piece, f"{name}: the output is short"
                out.write(piece)
            peak = peak_so_far(run.pid)
            out.write(run.stdout.read())
        assert run.wait() == 0 and (not cat or cat.wait() == 0), name
        check_peak(f"{name}, from a {source}", peak, budget_kb)

    assert filecmp.cmp("file", "pipe", shallow=False), f"{name}: a pipe changed the order"


def run_for_peak(command):
    """Returns a command's exit code, its standard error, and the highest peak that was seen, in KB."""
    run, peak = subprocess.Popen(command, stderr=subprocess.PIPE), 0
    while run.poll() is None:
        # A process that has just ended has no figure.
        with contextlib.suppress(StopIteration, ProcessLookupError):
            peak = max(peak, peak_so_far(run.pid))
        time.sleep(0.002)
    return run.returncode, run.stderr.read(), peak


def skip_without_proc():
    skip_without("/proc/self/status", "there's no /proc to measure memory by")
