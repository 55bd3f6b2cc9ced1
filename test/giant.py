#!/usr/bin/env python3
# Runs the built program on files of millions of lines. It uses all the cores.
# To try another size, give the number of lines as an argument.
import bisect
import os
import random
import shutil
import subprocess
import sys

from measuring import are_same, lines_changed, round_trip, run

LINES = int(sys.argv[1]) if len(sys.argv) > 1 else 2_000_000
EDITS = 1000
BLOCK = 20_000
rng = random.Random(1)


def with_edits(lines, count, make_line):
    """Replaces `count` lines, each by none, one or two others."""
    result, at = [], 0
    for place in sorted(rng.sample(range(len(lines)), count)):
        result += lines[at:place] + [make_line() for _ in range(rng.randrange(3))]
        at = place + 1
    return result + lines[at:]


def with_moved_block(lines):
    end = LINES // 2
    return lines[:100] + lines[100 + BLOCK : end] + lines[100 : 100 + BLOCK] + lines[end:]


def apply(arguments):
    """Returns the exit code."""
    return run(["apply"] + arguments, threads=None).code


def check(name, old, new, most_changed=None):
    """Checks the round trip and the thread counts, and returns the report's lines."""
    for path, lines in [("old", old), ("new", new)]:
        with open(path, "wb") as file:
            file.write(b"".join(lines))

    made, applied = round_trip(name, threads=None, other_threads=[1, 3])
    assert apply(["old", "report", "--out", "saved"]) == 0, name
    assert are_same("new", "saved"), f"{name}: the new file wasn't saved"
    changed = lines_changed()
    print(f"{name}: {changed} lines changed, diff {made.seconds:.2f} s, apply {applied.seconds:.2f} s")
    assert most_changed is None or changed <= most_changed, f"{name}: the report is too long"
    with open("report", "rb") as file:
        return file.readlines()


def new_row():
    return b"new row %d\n" % rng.getrandbits(60)


rows = [b"%d,customer-%x,%d\n" % (i, rng.getrandbits(32), i % 97) for i in range(LINES)]
most_changed = 3 * EDITS + 2 * BLOCK

edited = with_edits(rows[LINES // 2 :], EDITS, new_row)
report = check("export", rows, with_moved_block(rows[: LINES // 2] + edited), most_changed)
to = LINES // 2 - BLOCK
moved = f"# moved {BLOCK} lines: old 101-{100 + BLOCK} to new {to + 1}-{to + BLOCK}\n"
assert [line for line in report if line.startswith(b"# moved")] == [moved.encode()]

# Someone else's program reads the report too.
if shutil.which("patch"):
    subprocess.run(["patch", "--silent", "--fuzz=0", "-o", "patched", "old", "report"], check=True)
    assert are_same("new", "patched")

# Only the checksum can show this damage, so it's found after all of the new file has been made.
last_added = max(i for i, line in enumerate(report) if line.startswith(b"+new"))
with open("damaged", "wb") as file:
    file.write(b"".join(report[:last_added] + [b"+other\n"] + report[last_added + 1 :]))
names = sorted(os.listdir())
for options in [[], ["--out", "saved"], ["--out", "unused"]]:
    assert apply(["old", "damaged"] + options) == 2, options
    assert os.path.getsize("printed") == 0 and sorted(os.listdir()) == names
    assert are_same("new", "saved")

# The old file is still being read while its replacement is written.
assert apply(["old", "report", "--out", "old"]) == 0
assert are_same("new", "old")

check("many small gaps", rows, with_edits(rows, LINES // 10, new_row), 3 * (LINES // 10))

# Every row is unique, so just the anchors are kept. Patience sorting has a pile for each.
order = rng.sample(range(LINES), LINES)
tops = []
for number in order:
    pile = bisect.bisect(tops, number)
    tops[pile : pile + 1] = [number]
report = check("shuffled", rows, [rows[number] for number in order])
assert sum(line[0] == ord("-") for line in report) - 1 == LINES - len(tops)

twice = rows[: LINES // 2] * 2
check("each row twice", twice, with_edits(twice, EDITS, new_row))

# Each section repeats the same lines, so it's a large gap that has to be divided again.
sections = [[b"section %d\n" % i] + rows[:5000] for i in range(LINES // 5000)]
old = [line for section in sections for line in section]
new = [line for s in sections for line in s[:1000] + s[1400:4000] + s[1000:1400] + s[4000:]]
check("many large gaps", old, new, 800 * len(sections))

values = [b"yes\n", b"no\n"]
old = rng.choices(values, k=LINES)
new = with_moved_block(with_edits(old, EDITS, lambda: rng.choice(values)))
check("no unique lines", old, new, most_changed)
check("no unique lines, and unrelated", old, rng.choices(values, k=LINES))
