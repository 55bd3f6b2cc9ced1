#!/usr/bin/env python3
# Gives apply damaged reports. Refusing one has to take about the memory that applying it would.
import os

from measuring import MB, run, write_rows

FILE_BYTES = 128 * MB
SPARE_BYTES = 24 * MB
WAYS = [[], ["--out", "saved"]]
CUT_SHORT = "the report is cut short"
WRONG_RESULT = "the result doesn't have this checksum, so the report is damaged or cut short"


def make_report(width, is_edited):
    """Returns the peak memory for each way to apply it."""
    rows = range(FILE_BYTES // width)
    write_rows("old", rows, width)
    write_rows("new", (-1 - i if is_edited(i) else i for i in rows), width)
    assert run(["diff", "old", "new"], "report").code == 1
    applied = [run(["apply", "old", "report"] + options) for options in WAYS]
    assert all(ended.code == 0 for ended in applied)
    os.remove("saved")
    return [ended.peak_bytes for ended in applied]


def expect_refusal(name, peaks, line, message):
    for options, peak in zip(WAYS, peaks):
        ended = run(["apply", "old", "bad"] + options)
        assert (ended.code, ended.errors) == (2, f"giantdiff: bad:{line}: {message}\n"), (name, ended)
        assert os.path.getsize("printed") == 0 and not os.path.exists("saved"), name
        sizes = f"{ended.peak_bytes // MB} MB, and {peak // MB} MB undamaged"
        assert ended.peak_bytes < peak + SPARE_BYTES, (name, options, sizes)


def save_bad(*pieces):
    """Each piece is some bytes, or else yields them."""
    with open("bad", "wb") as file:
        for piece in pieces:
            file.writelines([piece] if isinstance(piece, bytes) else piece)


peaks = make_report(64, lambda i: i % 20_000 == 10_000)
with open("report", "rb") as file:
    report = file.read()
save_bad(report[:30_000])
expect_refusal("cut off", peaks, report[:30_000].count(b"\n") + 1, CUT_SHORT)
at = report.rindex(b"\n+") + 20
save_bad(report[:at], b"y", report[at + 1 :])
expect_refusal("a changed letter", peaks, 2, WRONG_RESULT)
