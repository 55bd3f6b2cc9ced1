#!/usr/bin/env python3
# Gives diff files whose rows repeat. It has to compare them without holding them in memory.
# To try another size, give the number of rows as an argument.
import os
import random
import sys

from measuring import MB, run, write_rows

ROWS = int(sys.argv[1]) if len(sys.argv) > 1 else 5_000_000


def drawn(count, kinds, seed=1):
    rng = random.Random(seed)
    return (int(rng.random() * kinds) for _ in range(count))


def twice(count):
    return (i % (count // 2) for i in range(count))


def edited(numbers, count, edits):
    places = set(random.Random(2).sample(range(count), edits))
    return (-1 - i if i in places else number for i, number in enumerate(numbers))


def expect_less_than_a_file(name, new, code):
    ended = run(["diff", "old", new])
    print(f"{name}: {ended.peak_bytes // MB} MB for files of {os.path.getsize('old') // MB} MB")
    assert (ended.code, ended.errors) == (code, ""), (name, ended)
    assert ended.peak_bytes < os.path.getsize("old"), name


write_rows("old", drawn(ROWS, 100_000), 60)
write_rows("new", edited(drawn(ROWS, 100_000), ROWS, 100), 60)
expect_less_than_a_file("no ids, and a hundred edits", "new", 1)
expect_less_than_a_file("no ids, and no edits", "old", 0)
write_rows("old", twice(ROWS), 70)
expect_less_than_a_file("each row twice", "old", 0)
