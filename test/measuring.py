# Runs the built program for the scripts that look at its memory or time.
#
# A child's peak memory starts at its parent's, so those that look at memory have to stay small.
import collections
import filecmp
import itertools
import os
import subprocess
import threading
import time

Ended = collections.namedtuple("Ended", "code errors peak_bytes cpu_seconds seconds")
MB = 1 << 20
MAX_SECONDS = 300


def run(arguments, output="printed", threads=2):
    """Each thread has its own buffers, so this uses as many on any machine. None means all cores."""
    command = [os.environ["PROGRAM"]] + (["--threads", str(threads)] if threads else []) + arguments
    start = time.monotonic()
    with open(output, "wb") as printed, open("errors", "wb") as errors:
        # A Popen that's dropped reaps a child that has ended, so it has to outlive the wait.
        process = subprocess.Popen(command, stdout=printed, stderr=errors)
        timer = threading.Timer(MAX_SECONDS, process.kill)
        timer.start()
        _, status, usage = os.wait4(process.pid, 0)
        timer.cancel()
    with open("errors") as errors:
        code, cpu_seconds = os.waitstatus_to_exitcode(status), usage.ru_utime + usage.ru_stime
        return Ended(code, errors.read(), usage.ru_maxrss * 1024, cpu_seconds, time.monotonic() - start)


def are_same(first, second):
    # Otherwise it may answer for earlier files that had these names, sizes and times.
    filecmp.clear_cache()
    return filecmp.cmp(first, second, shallow=False)


def round_trip(name, old="old", new="new", threads=2, other_threads=()):
    """Saves the report of two files that differ, which has to be the same on the other numbers of
    threads, and has to rebuild the new file. Returns how diff and apply ended."""
    diff = run(["diff", old, new], "report", threads)
    assert (diff.code, diff.errors) == (1, ""), (name, diff)
    for count in other_threads:
        assert run(["diff", old, new], "again", count).code == 1, (name, count)
        assert are_same("report", "again"), f"{name}: {count} threads differ"

    apply = run(["apply", old, "report"], "rebuilt", threads)
    assert apply.code == 0, (name, apply)
    assert are_same(new, "rebuilt"), f"{name}: the new file wasn't rebuilt"
    return diff, apply


def lines_changed():
    """Counts the saved report's removed and added lines."""
    with open("report", "rb") as file:
        return sum(line[0] in b"+-" for line in file) - 2


def write_rows(name, numbers, width):
    """Writes a row of `width` bytes for each number."""
    row, numbers = b"%011d," + b"x" * (width - 13) + b"\n", iter(numbers)
    with open(name, "wb") as file:
        while some := tuple(itertools.islice(numbers, MB // width + 1)):
            file.write(b"".join(map(row.__mod__, some)))
