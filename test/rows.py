#!/usr/bin/env python3
# Gives rows large exports. It has to find just what differs, without holding them in memory.
# To try another size, give the number of rows as an argument. It has to be a multiple of 1000.
import itertools
import os
import subprocess
import sys

from measuring import MB, are_same, run

ROWS = int(sys.argv[1]) if len(sys.argv) > 1 else 2_000_000
EDITED = range(7, ROWS, ROWS // 100)
KEYED = ["--key", "id", "--ignore", "day"]
ONE_KEY = ["--key", "note", "--allow-repeats"]


def write(name, numbers, width=75, day=b"mon", edited=(), top=b"", note=b"%s"):
    """Writes a row of `width` bytes for each number. Those at the `edited` places are paid."""
    filled = note % (b"x" * (width - 22 - len(note % b"")))
    rows = [b"%011d," + filled + b"," + day + b"," + state + b"\n" for state in [b"open", b"paid"]]
    edited, numbered = set(edited), enumerate(numbers)
    with open(name, "wb") as file:
        file.write(b"id,note,day,state\n" + top)
        while some := tuple(itertools.islice(numbered, MB // width + 1)):
            file.write(b"".join([rows[i in edited] % number for i, number in some]))


def shuffled(place):
    return place * 3**20 % ROWS


def expect(name, options, code, lines=None, errors=""):
    """`lines` is all that it has to print. Returns the peak."""
    ended = run(["rows", "old", "new"] + options)
    print(f"{name}: {ended.seconds:.1f} s, {ended.peak_bytes // MB} MB", flush=True)
    assert (ended.code, ended.errors) == (code, errors), (name, ended)
    assert ended.peak_bytes < 75 * ROWS, name
    with open("printed") as file:
        for line, right in itertools.zip_longest(file, lines or []):
            assert line == f"{right}\n", (name, line, right)
    return ended.peak_bytes


def changes(places, change, lines_per_row=1):
    for place in places:
        old, new = (2 + lines_per_row * row for row in [shuffled(place), place])
        yield f"~ old {old} new {new}: id={shuffled(place):011}"
        yield f"  {change}"
    yield f"# 0 removed, 0 added, {len(places)} changed, {ROWS - len(places)} same"


def changes_of_one_key(old_places, new_places, change):
    """The rows at these places have no copy in the other file, so they pair off in order."""
    for old, new in zip(old_places, new_places):
        yield f"~ old {old + 2} new {new + 2}: note={'x' * 53}"
        if old != shuffled(new):
            yield f"  id: {old:011} -> {shuffled(new):011}"
        yield f"  {change}"
    yield f"# 0 removed, 0 added, {len(new_places)} changed, {ROWS - len(new_places)} same"


def changes_of_copies(kinds):
    """Every row has changed, so each id's rows pair off in order. `kinds` has to divide ROWS."""
    for place in range(ROWS):
        number = shuffled(place) % kinds
        yield f"~ old {place // kinds * kinds + number + 2} new {place + 2}: id={number:011}"
        yield "  day: mon -> tue"
    yield f"# 0 removed, 0 added, {ROWS} changed, 0 same"


def expect_refusal(name, message):
    expect(name, KEYED, 2, errors=f"giantdiff: {message}\n")


def expect_same_on_any_threads(options):
    def ended(threads, output):
        with open(output, "wb") as file:
            command = [os.environ["PROGRAM"], "rows", "old", "new", "-j", threads] + options
            return subprocess.run(command, stdout=file, stderr=file).returncode

    assert ended("1", "printed") == ended("64", "again")
    assert are_same("printed", "again")


peaks = {}
for width in [375, 75]:
    write("old", range(ROWS), width)
    write("new", map(shuffled, range(ROWS)), width, b"tue", EDITED)
    peaks[width] = expect(f"shuffled, {width} bytes", KEYED, 1, changes(EDITED, "state: open -> paid"))
assert peaks[375] < 1.25 * peaks[75], peaks

expect("no repeats to allow", KEYED + ["--allow-repeats"], 1, changes(EDITED, "state: open -> paid"))
lines = changes_of_one_key(sorted(map(shuffled, EDITED)), EDITED, "state: open -> paid")
expect("one key", ONE_KEY + ["--ignore", "day"], 1, lines)

write("new", map(shuffled, range(ROWS)), day=b"tue")
expect("every row changed", ["--key", "id"], 1, changes(range(ROWS), "day: mon -> tue"))
lines = changes_of_one_key(range(ROWS), range(ROWS), "day: mon -> tue")
expect("one key, and every row changed", ONE_KEY, 1, lines)
expect("no row matched", ["--summary"], 1, [f"# {ROWS} removed, {ROWS} added, 0 changed, 0 same"])
expect_same_on_any_threads(["--key", "id"])

write("new", range(ROWS), top=b'1,"open\n')
expect_refusal("an unclosed quote", "new:2: a quote is never closed")
with open("new", "ab") as file:
    file.write(b'2,"closed",mon,open\n')
expect_refusal("one that a later field closes", "new:2: there's text after a closing quote")

# With no LF, all of a file is one line. Its first CR may come after a giant name.
LONE_CR = "the header has a CR that no LF follows, but lines have to end in LF or CRLF"
for name, top in [("lines that end in CR", b""), ("a CR after a giant name", b'"')]:
    with open("new", "wb") as file:
        file.write(top)
        for first in range(0, ROWS, 1000):
            file.write(b"".join(b"%074d\r" % i for i in range(first, first + 1000)))
        file.write(top + b"\rid")
    expect_refusal(name, f"new:1: {LONE_CR}")

write("new", (i % (ROWS // 2) for i in range(ROWS)))
REPEATED = "the row has the same key as the one at line 2 (--allow-repeats accepts that)"
expect_refusal("each key twice", f"new:{ROWS // 2 + 2}: {REPEATED}")
expect_same_on_any_threads(KEYED)

# Each row's second line would be a row, if it weren't for the first.
TWO_LINES = b'"%s\n1,"",mon,""paid"'
write("old", range(ROWS), note=TWO_LINES)
write("new", map(shuffled, range(ROWS)), edited=EDITED, note=TWO_LINES)
expect("rows of two lines", KEYED, 1, changes(EDITED, "state: open -> paid", 2))

for kinds in [1, 1000, ROWS // 2]:
    write("old", (i % kinds for i in range(ROWS)))
    write("new", (shuffled(i) % kinds for i in range(ROWS)), edited=[0])
    row = f"{0:011},{'x' * 53},mon"
    lines = [f"- old {ROWS - kinds + 2}: {row},open", f"+ new 2: {row},paid"]
    expect(f"copies of {kinds}", [], 1, lines + [f"# 1 removed, 1 added, 0 changed, {ROWS - 1} same"])

    write("new", (shuffled(i) % kinds for i in range(ROWS)), day=b"tue")
    options = ["--key", "id", "--allow-repeats"]
    expect(f"copies of {kinds}, all changed", options, 1, changes_of_copies(kinds))
expect_same_on_any_threads(options)
