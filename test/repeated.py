#!/usr/bin/env python3
# Gives diff files whose rows repeat. It has to compare them without holding them in memory.
# To try another size, give the number of rows as an argument.
import itertools
import os
import random
import sys

from measuring import MB, run, write_rows

ROWS = int(sys.argv[1]) if len(sys.argv) > 1 else 5_000_000


def drawn(count, kinds, seed=1):
    rng = random.Random(seed)
    return (int(rng.random() * kinds) for _ in range(count))


def twice(count):
    return (i % (count // 2) for i in range(count))


def edited(numbers, count, edits):
    places = set(random.Random(2).sample(range(count), edits))
    return (-1 - i if i in places else number for i, number in enumerate(numbers))


def expect_less_than_a_file(name, new, code):
    ended = run(["diff", "old", new])
    print(f"{name}: {ended.peak_bytes // MB} MB for files of {os.path.getsize('old') // MB} MB")
    assert (ended.code, ended.errors) == (code, ""), (name, ended)
    assert ended.peak_bytes < os.path.getsize("old"), name


write_rows("old", drawn(ROWS, 100_000), 60)
write_rows("new", edited(drawn(ROWS, 100_000), ROWS, 100), 60)
expect_less_than_a_file("no ids, and a hundred edits", "new", 1)
expect_less_than_a_file("no ids, and no edits", "old", 0)
write_rows("old", twice(ROWS), 70)
expect_less_than_a_file("each row twice", "old", 0)


def shapes(count):
    half = list(range(count // 2))
    return {
        "once": range(count),
        "few": drawn(count, 10),
        "many": drawn(count, count // 3),
        "side_by_side": sorted(half * 2),
        "twice": edited(twice(count), count, 10),
        "twice_shuffled": half + random.Random(3).sample(half, len(half)),
    }


def compare(old, new):
    """Returns the peak, and the report without its checksums, its names or what pads its rows."""
    ended = run(["diff", old, new])
    assert (ended.code, ended.errors) == (int(old != new), ""), (old, new, ended)
    with open("printed", "rb", buffering=MB) as file:
        lines = (line for line in file if not line.startswith((b"--- ", b"+++ ")))
        return ended.peak_bytes, [line if line[0] in b"#@" else line[:12] for line in lines][2:]


# However rows repeat in either file, memory isn't spent on their bytes, and long rows give the same
# changes as short ones. With so few rows, little else takes any.
for count, width in [(12_000, 10_000), (300, 400_000)]:
    for prefix, size in [("short_", 13), ("long_", width)]:
        for name, numbers in shapes(count).items():
            write_rows(prefix + name, numbers, size)
    for old, new in itertools.product(shapes(count), repeat=2):
        peak, report = compare("long_" + old, "long_" + new)
        assert peak < count * width // 2, (old, new, width, f"{peak // MB} MB")
        assert report == compare("short_" + old, "short_" + new)[1], (old, new, width)
