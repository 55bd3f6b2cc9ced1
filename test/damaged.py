#!/usr/bin/env python3
# Gives apply damaged reports. Refusing one has to take about the memory that applying it would.
import os

from measuring import MB, are_same, run, write_rows

FILE_BYTES = 128 * MB
SPARE_BYTES = 24 * MB
WAYS = [[], ["--out", "saved"]]
NOT_A_REPORT = "this isn't a report from giantdiff"
WRONG_OLD_FILE = "the report was made from a different old file"
BAD_HEADER = "expected the start of a hunk, such as @@ -1,2 +1,3 @@"
BAD_LINE = "the hunk's lines don't agree with its header"
DOES_NOT_FIT = "the old file doesn't have this line here"
CUT_SHORT = "the report is cut short"
WRONG_RESULT = "the result doesn't have this checksum, so the report is damaged or cut short"


def make_report(width, is_edited):
    rows = range(FILE_BYTES // width)
    write_rows("old", rows, width)
    write_rows("new", (-1 - i if is_edited(i) else i for i in rows), width)
    return apply_undamaged()


def apply_undamaged():
    """Returns the peak memory for each way to apply the report from old to new."""
    assert run(["diff", "old", "new"], "report").code == 1
    applied = [run(["apply", "old", "report"] + options) for options in WAYS]
    assert all(ended.code == 0 for ended in applied)
    os.remove("saved")
    return [ended.peak_bytes for ended in applied]


def expect(name, peaks, refusal):
    """A refusal is a line number and a message. With none, the damage has to be harmless."""
    for options, peak in zip(WAYS, peaks):
        ended = run(["apply", "old", "bad"] + options)
        if refusal:
            message = "giantdiff: bad:%d: %s\n" % refusal
            assert (ended.code, ended.errors) == (2, message), (name, ended)
            assert os.path.getsize("printed") == 0 and not os.path.exists("saved"), name
        else:
            os.replace("saved" if options else "printed", "made")
            assert ended.code == 0 and are_same("new", "made"), (name, ended)
        sizes = f"{ended.peak_bytes // MB} MB, and {peak // MB} MB undamaged"
        assert ended.peak_bytes < peak + SPARE_BYTES, (name, options, sizes)


def save_bad(*pieces):
    """Each piece is some bytes, or else yields them."""
    with open("bad", "wb") as file:
        for piece in pieces:
            file.writelines([piece] if isinstance(piece, bytes) else piece)


peaks = make_report(64, lambda i: i % 20_000 == 10_000)
with open("report", "rb") as file:
    report = file.read()
save_bad(report[:30_000])
expect("cut off", peaks, (report[:30_000].count(b"\n") + 1, CUT_SHORT))
at = report.rindex(b"\n+") + 20
save_bad(report[:at], b"y", report[at + 1 :])
expect("a changed letter", peaks, (2, WRONG_RESULT))


def report_lines():
    with open("report", "rb", buffering=MB) as file:
        yield from file


def part(at=0, end=1 << 56, name="report"):
    with open(name, "rb") as file:
        file.seek(at)
        while piece := file.read(min(MB, end - file.tell())):
            yield piece


def junk(unit):
    """Yields far more than there's memory to spare for."""
    return (unit * (MB // len(unit)) for _ in range(2 * SPARE_BYTES // MB))


def last_of_each_kind():
    """Returns each kind of line's last number, with where that line starts and ends."""
    found, at = {}, 0
    for number, line in enumerate(report_lines(), 1):
        found[number if number <= 4 else chr(line[0])] = (number, at, at + len(line))
        at += len(line)
    return found


def try_all_damage(kinds, peaks):
    places = last_of_each_kind()
    for kind in kinds:
        line, start, end = places[kind]
        at = end - 4
        if_changed = {
            1: (1, WRONG_OLD_FILE),
            2: (2, WRONG_RESULT),
            3: None,
            4: None,
            "@": (line, BAD_HEADER),
            "+": (2, WRONG_RESULT),
        }.get(kind, (line, DOES_NOT_FIT))
        if_displaced = {
            1: (1, NOT_A_REPORT),
            2: (3, NOT_A_REPORT),
            3: (3, NOT_A_REPORT),
            4: (4, NOT_A_REPORT),
            "@": (line, BAD_HEADER),
        }.get(kind, (line, BAD_LINE))
        without_lfs = (piece.replace(b"\n", b"\r") for piece in part(at))
        for name, pieces, refusal in [
            ("cut off", [part(0, at)], (line, CUT_SHORT)),
            ("zeros to the end", [part(0, at), junk(b"\0")], (line, CUT_SHORT)),
            ("no more LFs", [part(0, at), without_lfs], (line, CUT_SHORT)),
            ("a changed byte", [part(0, at), b"?", part(at + 1)], if_changed),
            ("a giant line", [part(0, at), junk(b"7"), part(at)], if_changed),
            ("many more lines", [part(0, start), junk(b"\\ junk\n"), part(start)], if_displaced),
        ]:
            save_bad(*pieces)
            expect((name, kind), peaks, refusal)


# Each kind of damage, at each kind of line, in a small report whose two hunks are far apart.
last_row = FILE_BYTES // 64 - 1
peaks = make_report(64, lambda i: i in [10, last_row - 10])
try_all_damage([1, 2, 3, 4, "@", " ", "-", "+"], peaks)

# A header may claim most of the old file for its hunk.
for counts in [(2_000_000, 7), (7, 2_000_000), (2_000_000, 2_000_000)]:
    save_bad(b"".join(part()).replace(b"@@ -8,7 +8,7 @@", b"@@ -8,%d +8,%d @@" % counts))
    expect(counts, peaks, (14, BAD_LINE))

# The same damage in a giant report.
peaks = make_report(4096, lambda i: i % 5 == 0)
try_all_damage(["@", "-", "+"], peaks)

# If its lines have lost their ends, a little of it stands for much of the old file.
save_bad(line[:-1][:72] + b"\n" for line in report_lines())
expect("trimmed lines", peaks, (6, DOES_NOT_FIT))

# Long lines among short ones are taken a few at a time, even once the report has lost their hunk.
write_rows("new", range(1_000_000), 16)
write_rows("long", range(1000), 100_000)
save_bad(part(name="new"), part(name="long"))
os.replace("bad", "old")
peaks = apply_undamaged()
save_bad(part(0, last_of_each_kind()["@"][1]))
expect("a lost hunk of long lines", peaks, (2, WRONG_RESULT))
