#!/usr/bin/env python3
# Gives the built program its inputs through pipes, in every way that they can be named.
import itertools
import os
import subprocess
import threading

PROGRAM = os.environ["PROGRAM"]
WAYS = ["named", "descriptor", "-", "/dev/stdin"]

# Each is more than a pipe can hold, and so is their report.
OLD = b"".join(b"%d,open\n" % i for i in range(30_000))
NEW = OLD.replace(b"0,open", b"0,paid")


class Pipe:
    """The program reads it by `name`. It has to inherit `reader`, unless the pipe is named."""

    def __init__(self, way, path):
        self.is_stdin = way in ["-", "/dev/stdin"]
        if way == "named":
            os.mkfifo(path)
            self.name, self.reader, self.writer = path, None, path
        else:
            self.reader, self.writer = os.pipe()
            self.name = way if self.is_stdin else f"/dev/fd/{self.reader}"

    def fill(self, contents):
        with open(self.writer, "wb") as file:
            file.write(contents)

    def close(self):
        os.remove(self.name) if self.reader is None else os.close(self.reader)


def run(arguments, pipes=()):
    ended = subprocess.run(
        [PROGRAM] + arguments,
        stdin=next((pipe.reader for pipe in pipes if pipe.is_stdin), subprocess.DEVNULL),
        pass_fds=[pipe.reader for pipe in pipes if pipe.reader is not None],
        capture_output=True,
        timeout=20,
    )
    return ended.returncode, ended.stdout, ended.stderr


for path, contents in [("old", OLD), ("new", NEW)]:
    with open(path, "wb") as file:
        file.write(contents)
REPORT = run(["diff", "old", "new"])[1]
LISTING = b"# column removed: open\n# column added: paid\n# 0 removed, 0 added, 0 changed, 29999 same\n"

# One writer fills a pipe before it opens the other. Pipes still give just what files do.
for command, ways, order, threads in itertools.product(
    ["diff", "apply", "rows"], itertools.product(WAYS, WAYS), [[0, 1], [1, 0]], ["1", "4"]
):
    if all(way in ["-", "/dev/stdin"] for way in ways):
        continue
    pipes = [Pipe(way, path) for way, path in zip(ways, ["first", "second"])]
    names = [pipe.name for pipe in pipes]
    if command == "diff":
        heading = "--- {}\n+++ {}\n".format(*names).encode()
        inputs, right = [OLD, NEW], (1, REPORT.replace(b"--- old\n+++ new\n", heading), b"")
    elif command == "rows":
        inputs, right = [OLD, NEW], (1, LISTING, b"")
    else:
        inputs, right = [OLD, REPORT], (0, NEW, b"")

    writer = threading.Thread(target=lambda: [pipes[k].fill(inputs[k]) for k in order], daemon=True)
    writer.start()
    assert run([command, *names, "-j", threads], pipes) == right, (command, ways, order, threads)
    writer.join()
    for pipe in pipes:
        pipe.close()

# A pipe can only be read once, so it's refused as both inputs, under any two of its names.
REFUSED = (2, b"", b"giantdiff: the two inputs are one pipe, which can only be read once\n")
os.symlink("pipe", "link")
for command, way in itertools.product(["diff", "apply", "rows"], ["named", "-"]):
    pipe = Pipe(way, "pipe")
    if way == "named":
        names = ["pipe", "./pipe", "link"]
    else:
        names = ["-", "/dev/stdin", "/dev/fd/0", f"/dev/fd/{pipe.reader}"]
        pipe.fill(b"a\n")
    for pair in itertools.product(names, names):
        assert pair == ("-", "-") or run([command, *pair], [pipe]) == REFUSED, (command, pair)
    pipe.close()

# Other things can be read twice.
for name in ["old", "/dev/null"]:
    assert run(["diff", name, name])[0] == 0, name
