# What another program may do to a file while the built program reads it.
import os
import shutil


def append(path, contents):
    with open(path, "ab") as file:
        file.write(contents)


def rewrite(path, contents):
    """Writes in place, so that a reader that has the file open sees the new contents."""
    with open(os.open(path, os.O_WRONLY | os.O_CREAT), "wb") as file:
        file.write(contents)
        file.truncate()


def rewrite_keeping_time(path, contents):
    """As `cp -p` would, from a file with the same time."""
    was = os.stat(path)
    rewrite(path, contents)
    os.utime(path, ns=(was.st_atime_ns, was.st_mtime_ns))


def replace(path, contents):
    """Renames another file over it, which has the same time and mode."""
    rewrite("next", contents)
    shutil.copystat(path, "next")
    os.replace("next", path)
