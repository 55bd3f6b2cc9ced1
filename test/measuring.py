# Runs the built program for the scripts that look at its memory or time.
#
# A child's peak memory starts at its parent's, so those scripts have to stay small.
import collections
import itertools
import os
import subprocess

Ended = collections.namedtuple("Ended", "code errors peak_bytes cpu_seconds")
MB = 1 << 20


def run(arguments, output="printed"):
    """Each thread has its own buffers, so this uses as many on any machine."""
    command = [os.environ["PROGRAM"], "--threads", "2"] + arguments
    with open(output, "wb") as printed, open("errors", "wb") as errors:
        # A Popen that's dropped reaps a child that has ended, so it has to outlive the wait.
        process = subprocess.Popen(command, stdout=printed, stderr=errors)
        _, status, usage = os.wait4(process.pid, 0)
    with open("errors") as errors:
        code, seconds = os.waitstatus_to_exitcode(status), usage.ru_utime + usage.ru_stime
        return Ended(code, errors.read(), usage.ru_maxrss * 1024, seconds)


def write_rows(name, numbers, width):
    """Writes a row of `width` bytes for each number."""
    row, numbers = b"%011d," + b"x" * (width - 13) + b"\n", iter(numbers)
    with open(name, "wb") as file:
        while some := tuple(itertools.islice(numbers, MB // width + 1)):
            file.write(b"".join(map(row.__mod__, some)))
