#!/usr/bin/env python3
# Gives rows large exports that are shuffled, with a few or all of their rows changed.
from row_files import KEYED, ROWS, expect, expect_same_on_any_threads, shuffled, write

EDITED = range(7, ROWS, ROWS // 100)
ONE_KEY = ["--key", "note", "--allow-repeats"]


def changes(places, change, lines_per_row=1):
    for place in places:
        old, new = (2 + lines_per_row * row for row in [shuffled(place), place])
        yield f"~ old {old} new {new}: id={shuffled(place):011}"
        yield f"  {change}"
    yield f"# 0 removed, 0 added, {len(places)} changed, {ROWS - len(places)} same"


def changes_of_one_key(old_places, new_places, change):
    """The rows at these places have no copy in the other file, so they pair off in order."""
    for old, new in zip(old_places, new_places):
        yield f"~ old {old + 2} new {new + 2}: note={'x' * 53}"
        if old != shuffled(new):
            yield f"  id: {old:011} -> {shuffled(new):011}"
        yield f"  {change}"
    yield f"# 0 removed, 0 added, {len(new_places)} changed, {ROWS - len(new_places)} same"


peaks = {}
for width in [375, 75]:
    write("old", range(ROWS), width)
    write("new", map(shuffled, range(ROWS)), width, b"tue", EDITED)
    peaks[width] = expect(f"shuffled, {width} bytes", KEYED, 1, changes(EDITED, "state: open -> paid"))
assert peaks[375] < 1.25 * peaks[75], peaks

expect("no repeats to allow", KEYED + ["--allow-repeats"], 1, changes(EDITED, "state: open -> paid"))
lines = changes_of_one_key(sorted(map(shuffled, EDITED)), EDITED, "state: open -> paid")
expect("one key", ONE_KEY + ["--ignore", "day"], 1, lines)

write("new", map(shuffled, range(ROWS)), day=b"tue")
expect("every row changed", ["--key", "id"], 1, changes(range(ROWS), "day: mon -> tue"))
lines = changes_of_one_key(range(ROWS), range(ROWS), "day: mon -> tue")
expect("one key, and every row changed", ONE_KEY, 1, lines)
expect("no row matched", ["--summary"], 1, [f"# {ROWS} removed, {ROWS} added, 0 changed, 0 same"])
expect_same_on_any_threads(["--key", "id"])

# Each row's second line would be a row, if it weren't for the first.
TWO_LINES = b'"%s\n1,"",mon,""paid"'
write("old", range(ROWS), note=TWO_LINES)
write("new", map(shuffled, range(ROWS)), edited=EDITED, note=TWO_LINES)
expect("rows of two lines", KEYED, 1, changes(EDITED, "state: open -> paid", 2))
