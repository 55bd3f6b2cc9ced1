#!/usr/bin/env python3
# Changes an input while the built program waits for its output to be read.
import functools
import itertools
import os
import signal
import subprocess

from meddling import append, replace, rewrite, rewrite_keeping_time

PROGRAM = os.environ["PROGRAM"]
MORE = b"one more\n"


def rows(every_tenth):
    states = [every_tenth] + [b"open"] * 9
    lines = (b"%d,customer-%d,%s\n" % (i, i, states[i % 10]) for i in range(1_000_000))
    return b"id,name,state\n" + b"".join(lines)


def run_during(arguments, name, rewrites, write=rewrite, at_once=False):
    """Each rewrite follows a megabyte of the report. Returns the exit code and the report.

    With `at_once`, the program is stopped meanwhile, so it never sees one that's half done.
    """
    rewrite("old", FILES["old"])
    rewrite("new", FILES["new"])
    command = [PROGRAM, *arguments, "old", "new", "--threads", "2"]
    with subprocess.Popen(command, stdout=subprocess.PIPE, stderr=subprocess.PIPE) as process:
        report = b""
        for contents in rewrites:
            report += process.stdout.read(1 << 20)
            if at_once:
                process.send_signal(signal.SIGSTOP)
                os.waitpid(process.pid, os.WUNTRACED)
            write(name, contents)
            process.send_signal(signal.SIGCONT)
        report += process.stdout.read()
        assert (process.wait() == 2) == (b"changed" in process.stderr.read())
        return process.returncode, report


FILES = {"old": rows(b"open"), "new": rows(b"paid")}
VOID = rows(b"void")

for arguments, (name, contents) in itertools.product([["diff"], ["rows", "--key=id"]], FILES.items()):
    diff_during = functools.partial(run_during, arguments)
    code, right = diff_during(name, [])
    assert code == 1 and right.count(b"paid") == 100_000

    assert diff_during(name, [MORE, MORE], append) == (1, right), name
    assert diff_during(name, [contents + MORE, contents + 2 * MORE], at_once=True) == (1, right)
    assert diff_during(name, [VOID], replace) == (1, right), name

    # The last puts the first contents back before diff ends, after more than it can have had ready.
    for rewrites in [[VOID + MORE], [VOID], [VOID[:-1]], [VOID + MORE] * 12 + [contents + MORE]]:
        code, report = diff_during(name, rewrites)
        assert code == 2 and right.startswith(report), (name, len(rewrites), code)

    code, report = diff_during(name, [VOID], rewrite_keeping_time, at_once=True)
    assert code == 2 and right.startswith(report), (name, code)
