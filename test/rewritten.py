#!/usr/bin/env python3
# Changes an input while the built program waits for its output to be read.
import os
import signal
import subprocess

PROGRAM = os.environ["PROGRAM"]
MORE = b"one more\n"


def rows(every_tenth):
    states = [every_tenth] + [b"open"] * 9
    return b"".join(b"%d,customer-%d,%s\n" % (i, i, states[i % 10]) for i in range(1_000_000))


def write_in_place(name, contents, keeps_time=False):
    with open(os.open(name, os.O_WRONLY | os.O_CREAT), "wb") as file:
        was = os.stat(name)
        file.write(contents)
        file.truncate()
    if keeps_time:
        os.utime(name, ns=(was.st_atime_ns, was.st_mtime_ns))


def diff_during(name, rewrites, keeps_time=False):
    """Each rewrite follows a megabyte of the report. Returns the exit code and the report."""
    write_in_place("old", FILES["old"])
    write_in_place("new", FILES["new"])
    command = [PROGRAM, "diff", "old", "new", "--threads", "2"]
    with subprocess.Popen(command, stdout=subprocess.PIPE, stderr=subprocess.PIPE) as process:
        report = b""
        for contents in rewrites:
            report += process.stdout.read(1 << 20)
            process.send_signal(signal.SIGSTOP if keeps_time else 0)
            write_in_place(name, contents, keeps_time)
            process.send_signal(signal.SIGCONT)
        report += process.stdout.read()
        assert (process.wait() == 2) == (b"changed" in process.stderr.read())
        return process.returncode, report


FILES = {"old": rows(b"open"), "new": rows(b"paid")}
VOID = rows(b"void")
code, right = diff_during("new", [])
assert code == 1 and right.count(b"paid") == 100_000

for name, contents in FILES.items():
    assert diff_during(name, [contents + MORE, contents + 2 * MORE]) == (1, right), name

    # The last puts the first contents back before diff ends, after more than it can have had ready.
    for rewrites in [[VOID + MORE], [VOID], [VOID[:-1]], [VOID + MORE] * 12 + [contents + MORE]]:
        code, report = diff_during(name, rewrites)
        assert code == 2 and right.startswith(report), (name, len(rewrites), code)

# As `cp -p` would, from a file with the same time. diff is stopped until the time is back.
code, report = diff_during("new", [VOID], keeps_time=True)
assert code == 2 and right.startswith(report), (code, report.count(b"void"))
