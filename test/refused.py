#!/usr/bin/env python3
# Gives apply the wrong giant files. It has to say so without holding them in memory.
import os
import subprocess

PROGRAM = os.environ["PROGRAM"]
MEGABYTES = 256


# A child's peak memory starts at its parent's, so this process has to stay small.
def write_rows(name, last):
    with open(name, "wb") as file:
        for i in range(MEGABYTES):
            file.write(b"%063d\n" % i * (1 << 14))
        file.write(last)


def expect_refusal(arguments, message):
    with open("printed", "wb") as printed, open("errors", "wb") as errors:
        command = [PROGRAM, "apply", "--threads", "2"] + arguments
        # A Popen that's dropped reaps a child that has ended, so it has to outlive the wait.
        process = subprocess.Popen(command, stdout=printed, stderr=errors)
        _, status, usage = os.wait4(process.pid, 0)
    with open("errors") as errors:
        assert errors.read() == f"giantdiff: {arguments[1]}:1: {message}\n", arguments
    assert os.waitstatus_to_exitcode(status) == 2 and os.path.getsize("printed") == 0, arguments
    assert usage.ru_maxrss < MEGABYTES * 1024 // 2, (arguments, f"{usage.ru_maxrss} KB")


write_rows("old", b"a\n")
write_rows("new", b"bb\n")
with open("report", "wb") as file:
    assert subprocess.run([PROGRAM, "diff", "old", "new"], stdout=file).returncode == 1

write_rows("same_size", b"c\n")
for options in [[], ["--out", "saved"]]:
    for old in ["new", "same_size", "report"]:
        expect_refusal([old, "report"] + options, "the report was made from a different old file")
    for names in [["report", "old"], ["old", "new"], ["old", "/dev/null"]]:
        expect_refusal(names + options, "this isn't a report from giantdiff")
assert not os.path.exists("saved")
