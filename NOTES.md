# Notes

## Open questions about the spec
None.

## Rules that must always hold
1. Applying the report to the old file gives me the new file, byte for byte.
2. Two lines are only called the same if all their bytes agree, whatever their hashes are.
3. The same two files give me the same report, however many threads I use.
4. The anchors are lines that occur once in each file, and no longer set of them stays in order.
5. A block that's pointed out as moved was removed at one place and added, unchanged, at the other.
6. A damaged report, or the wrong old file, never gives me a wrong new file. If it's refused, nothing
   is written.
7. Neither repeated rows nor a damaged report makes a command hold a giant file in memory. Refusing a
   report takes about the memory that applying the undamaged one does.

## Other rules
- A line ends at an LF. A CR, or a missing last LF, is a difference. Any bytes are compared as
  lines, and are printed as they are, so there's no special case for binary files.
- A report needn't be the shortest possible. Anchors come first, and only a gap of up to 256 lines
  is sure to get the fewest changes.
- A lone unique line is an anchor, even where that makes the report long. If it moves from the top
  to the bottom of a file of repeated lines, all the rest is reported as changed, and as moved.
- Files that are the same print their two checksum lines. So the empty output of a run that was
  killed never applies as "no changes".
- Memory may grow with the number of lines and with the longest line, and standard input and pipes
  may be held whole. If it runs out, the exit code is 102.
- A moved block has at least three lines, and no line is in two blocks. A block that was edited as
  it moved is listed as its unchanged parts. Its lines are also in the hunks, as removed and added.
- Line numbers count from 1, and a moved block's range includes both ends.
- apply only takes reports from giantdiff, and never shifts a hunk to make it fit. It doesn't use or
  check the file names or the list of moves, so damage to just those may be accepted.
- `--out` fills a hidden file beside its target while the report is checked, and removes it if the
  report is refused. After a kill or Ctrl-C it stays, until the next `--out` to the same target.
- A large input is read more than once. If it's rewritten meanwhile, even to be longer, the command
  may exit with 2 after some of its output, which is right as far as it goes. What's appended to it
  meanwhile is ignored, as is a new name or mode. diff takes any other write as a rewrite, even
  `touch` or one that leaves the same bytes.
- diff goes on when an input is appended to. So it may miss a rewrite that's undone before it checks
  what it read, if the file has also grown or its time was put back. It also can't see a write that
  leaves the file's times alone, such as one through a memory map. The report may then be wrong, and
  apply refuses it.
- One pipe can't be both inputs, under any names.
- `--out` can't be the report that's being applied.
- A file name with a space, a quote, a backslash or a control character is quoted as in C.
- A checksum is the XXH64 of the XXH64s (8 bytes each, little-endian) of a file's pieces of 1 MiB.
- A reader that closes the output pipe ends the program with 141.
