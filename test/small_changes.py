#!/usr/bin/env python3
# Makes small changes to files of two and twenty million lines that repeat. Each report has to be
# short, be the same on any number of threads, and apply.
import random
import subprocess

from measuring import lines_changed, round_trip


def shell(command):
    subprocess.run(command, shell=True, check=True)


def check(name, enough):
    """`enough` is a number of removed and added lines that would do."""
    diff, _ = round_trip(name, other_threads=[1, 64])
    changed = lines_changed()
    print(f"{name}: {changed} lines changed, {diff.cpu_seconds:.1f} s", flush=True)
    assert changed <= 2 * enough, name


for ids in [1_000_000, 10_000_000]:
    shell(f"seq {ids} | sed p > old; {{ sed 11d old; echo 6; }} > new")
    check("one copy moves", 2)

    shell(f"seq {ids} | awk '{{print; print $1-3}}' > old")
    shell("sed '0~2001s/$/x/; 100001,105000{H;d}; 1400000G' old > new")
    check("a log with each id twice", 2 * (2 * ids // 2001) + 9995)

    rng = random.Random(1)
    with open("all", "w") as file:
        for _ in range(ids // 50):
            file.write(rng.choice(["up\n", "down\n", "idle\n"]) * rng.randint(1, 200))
    shell("head -n -1000 all > old; tail -n +1001 all > new")
    check("a rolling log of states", 2000)
