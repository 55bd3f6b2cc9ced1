#!/usr/bin/env python3
# Compares a file of many lines with one that's a single long line, as minified JSON is. That has to
# take about as long as if the long line had its LFs.
import subprocess

from measuring import round_trip

subprocess.run("seq 20000000 > lines; seq 200000 | tr '\\n' ' ' > one", shell=True, check=True)
subprocess.run("sed 's/ / \\n/g' one > several", shell=True, check=True)


def seconds(old, new):
    """Returns the processor time of diff and of apply, which other programs hardly affect."""
    diff, apply = round_trip(f"{old} to {new}", old, new)
    print(f"{old} to {new}: diff {diff.cpu_seconds:.2f} s, apply {apply.cpu_seconds:.2f} s")
    return diff.cpu_seconds + apply.cpu_seconds


assert seconds("lines", "one") < 5 * seconds("lines", "several")
assert seconds("one", "lines") < 5 * seconds("several", "lines")
