"""What the scripts beside this need to run the built program."""
import os
import sys

PROGRAM = os.path.abspath(os.environ["PROGRAM"])


def drawn_seeds(count):
    """Returns the seeds from 1 to `count`, unless the script was given a first one and a last."""
    first, last = map(int, sys.argv[1:] or [1, count])
    return range(first, last + 1)


def with_file_limit(limit):
    """Returns the start of a command that runs the program with this limit on open files."""
    return ["sh", "-c", f'ulimit -n {limit} && exec "$@"', "sh", PROGRAM]


def on_cores(count):
    """Returns an environment in which the program has so many cores."""
    return {**os.environ, "STET_CORES": str(count)}


def write_numbers(path, count, times=1):
    with open(path, "wb") as file:
        file.write(b"".join(b"%d\n" % n for n in range(1, count + 1)) * times)


def skip_without(path, reason):
    if not os.path.exists(path):
        with open(os.environ["SKIP_FILE"], "w") as skip:
            skip.write(reason)
        raise SystemExit
