# Writes large exports for the scripts that try rows, which has to find just what differs without
# holding them in memory.
#
# To try another size, give a script the number of rows. It has to be a multiple of 1000.
import itertools
import os
import subprocess
import sys

from measuring import MB, are_same, run

ROWS = int(sys.argv[1]) if len(sys.argv) > 1 else 2_000_000
KEYED = ["--key", "id", "--ignore", "day"]


def write(name, numbers, width=75, day=b"mon", edited=(), top=b"", note=b"%s"):
    """Writes a row of `width` bytes for each number. Those at the `edited` places are paid."""
    filled = note % (b"x" * (width - 22 - len(note % b"")))
    rows = [b"%011d," + filled + b"," + day + b"," + state + b"\n" for state in [b"open", b"paid"]]
    edited, numbered = set(edited), enumerate(numbers)
    with open(name, "wb") as file:
        file.write(b"id,note,day,state\n" + top)
        while some := tuple(itertools.islice(numbered, MB // width + 1)):
            file.write(b"".join([rows[i in edited] % number for i, number in some]))


def shuffled(place):
    return place * 3**20 % ROWS


def expect(name, options, code, lines=None, errors=""):
    """`lines` is all that it has to print. Returns the peak."""
    ended = run(["rows", "old", "new"] + options)
    print(f"{name}: {ended.seconds:.1f} s, {ended.peak_bytes // MB} MB", flush=True)
    assert (ended.code, ended.errors) == (code, errors), (name, ended)
    assert ended.peak_bytes < 75 * ROWS, name
    with open("printed") as file:
        for line, right in itertools.zip_longest(file, lines or []):
            assert line == f"{right}\n", (name, line, right)
    return ended.peak_bytes


def expect_same_on_any_threads(options):
    def ended(threads, output):
        with open(output, "wb") as file:
            command = [os.environ["PROGRAM"], "rows", "old", "new", "-j", threads] + options
            return subprocess.run(command, stdout=file, stderr=file).returncode

    assert ended("1", "printed") == ended("64", "again")
    assert are_same("printed", "again")
