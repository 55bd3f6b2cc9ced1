#!/usr/bin/env python3
# Changes the old file while the built program applies a report to it in place, under any name.
#
# It needs `stet test --thorough` or `stet build`, since a development build warns of hard links.
import itertools
import os
import pathlib
import shutil
import subprocess

from meddling import append, replace, rewrite, rewrite_keeping_time

PROGRAM = os.environ["PROGRAM"]
T = pathlib.Path("files/t")
MORE = b"one more\n"


def remove(path, _):
    os.remove(path)


def set_mode(path, _):
    os.chmod(path, 0o600)


def files():
    return {path.name: path.exists() and path.read_bytes() for path in T.parent.iterdir()}


def apply_during(action, contents, old, out):
    """Returns the exit code, the message, and the files as the action left them."""
    shutil.rmtree("files", ignore_errors=True)
    os.mkdir("files")
    shutil.copy("old", T)
    os.link(T, "files/hard")
    os.symlink("t", "files/soft")
    command = [PROGRAM, "apply", old, "../pipe", "--out", out]
    with open(T, "rb") as file:
        process = subprocess.Popen(command, cwd="files", stdin=file, stderr=subprocess.PIPE)

    # This waits until apply opens its report, which comes after it has looked at the old file.
    with open("pipe", "wb") as pipe:
        action(T, contents)
        left = files()
        pipe.write(REPORT)
    errors = process.communicate(timeout=60)[1].decode()
    return process.returncode, errors, left


os.mkfifo("pipe")
for count in [3, 300_000]:
    subprocess.run(f"seq {count} > old; sed 2d old > new", shell=True, check=True)
    REPORT = subprocess.run([PROGRAM, "diff", "old", "new"], stdout=subprocess.PIPE).stdout
    OLD, NEW = pathlib.Path("old").read_bytes(), pathlib.Path("new").read_bytes()
    edited = b"#" + OLD[1:]
    writes = [(append, MORE), (rewrite, edited), (rewrite_keeping_time, edited)]
    writes += [(replace, OLD), (remove, None)]
    names = [("t", "t"), ("t", "./t"), ("soft", "t"), ("t", "soft"), ("t", "hard"), ("-", "t")]
    for (old, out), (action, contents) in itertools.product(names, writes):
        code, errors, left = apply_during(action, contents, old, out)
        case = (count, old, out, action.__name__, code, errors)
        assert (code, errors) == (2, f'giantdiff: "{out}": it has changed since it was read\n'), case
        assert files() == left, case

    # A new mode isn't a write, and any other target is saved whatever happens to it.
    for old, out, action in [(*pair, set_mode) for pair in names] + [("../old", "t", append)]:
        assert apply_during(action, MORE, old, out)[:2] == (0, ""), (count, old, out)
        assert files()[out.removeprefix("./")] == NEW, (count, old, out)
