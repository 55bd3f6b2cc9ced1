#!/usr/bin/env python3
# Gives rows large exports that it has to refuse.
from row_files import KEYED, ROWS, expect, expect_same_on_any_threads, write


def expect_refusal(name, message):
    expect(name, KEYED, 2, errors=f"giantdiff: {message}\n")


write("old", range(ROWS))
write("new", range(ROWS), top=b'1,"open\n')
expect_refusal("an unclosed quote", "new:2: a quote is never closed")
with open("new", "ab") as file:
    file.write(b'2,"closed",mon,open\n')
expect_refusal("one that a later field closes", "new:2: there's text after a closing quote")

# With no LF, all of a file is one line. Its first CR may come after a giant name.
LONE_CR = "the header has a CR that no LF follows, but lines have to end in LF or CRLF"
for name, top in [("lines that end in CR", b""), ("a CR after a giant name", b'"')]:
    with open("new", "wb") as file:
        file.write(top)
        for first in range(0, ROWS, 1000):
            file.write(b"".join(b"%074d\r" % i for i in range(first, first + 1000)))
        file.write(top + b"\rid")
    expect_refusal(name, f"new:1: {LONE_CR}")

write("new", (i % (ROWS // 2) for i in range(ROWS)))
REPEATED = "the row has the same key as the one at line 2 (--allow-repeats accepts that)"
expect_refusal("each key twice", f"new:{ROWS // 2 + 2}: {REPEATED}")
expect_same_on_any_threads(KEYED)
