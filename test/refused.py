#!/usr/bin/env python3
# Gives apply the wrong giant files. It has to say so without holding them in memory.
import os
import shutil

from measuring import MB, run, write_rows
from meddling import append

MEGABYTES = 256


def write_ending_in(name, last):
    shutil.copy("rows", name)
    append(name, last)


def expect_refusal(arguments, message):
    ended = run(["apply"] + arguments)
    assert ended.errors == f"giantdiff: {arguments[1]}:1: {message}\n", arguments
    assert ended.code == 2 and os.path.getsize("printed") == 0, arguments
    assert ended.peak_bytes < MEGABYTES * MB // 2, (arguments, ended)


write_rows("rows", (i >> 14 for i in range(MEGABYTES << 14)), 64)
write_ending_in("old", b"a\n")
write_ending_in("new", b"bb\n")
assert run(["diff", "old", "new"], "report").code == 1

write_ending_in("same_size", b"c\n")
for options in [[], ["--out", "saved"]]:
    for old in ["new", "same_size", "report"]:
        expect_refusal([old, "report"] + options, "the report was made from a different old file")
    for names in [["report", "old"], ["old", "new"], ["old", "/dev/null"]]:
        expect_refusal(names + options, "this isn't a report from giantdiff")
assert not os.path.exists("saved")
