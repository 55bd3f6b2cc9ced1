#!/usr/bin/env python3
# Gives rows large exports that are full of copies.
from row_files import ROWS, expect, expect_same_on_any_threads, shuffled, write


def changes_of_copies(kinds):
    """Every row has changed, so each id's rows pair off in order. `kinds` has to divide ROWS."""
    for place in range(ROWS):
        number = shuffled(place) % kinds
        yield f"~ old {place // kinds * kinds + number + 2} new {place + 2}: id={number:011}"
        yield "  day: mon -> tue"
    yield f"# 0 removed, 0 added, {ROWS} changed, 0 same"


for kinds in [1, 1000, ROWS // 2]:
    write("old", (i % kinds for i in range(ROWS)))
    write("new", (shuffled(i) % kinds for i in range(ROWS)), edited=[0])
    row = f"{0:011},{'x' * 53},mon"
    lines = [f"- old {ROWS - kinds + 2}: {row},open", f"+ new 2: {row},paid"]
    expect(f"copies of {kinds}", [], 1, lines + [f"# 1 removed, 1 added, 0 changed, {ROWS - 1} same"])

    write("new", (shuffled(i) % kinds for i in range(ROWS)), day=b"tue")
    options = ["--key", "id", "--allow-repeats"]
    expect(f"copies of {kinds}, all changed", options, 1, changes_of_copies(kinds))
expect_same_on_any_threads(options)
