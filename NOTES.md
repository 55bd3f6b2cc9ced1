# Notes

## Open questions about the spec
- **A lone unique line can mislead.** The spec keeps the longest in-order set of unique lines as
  anchors, whatever lies between them. If a file is nearly all repeated lines, and its only unique
  line moves from the top to the bottom, that line is the anchor and all the rest is reported as
  changed (and as moved). The report is still right, but long. We follow the spec.
- **Should files that are the same print nothing?** They print their two checksum lines, unlike in
  other diffs. Otherwise the empty output of a run that was killed would apply as "no changes".
- **How much memory may it take?** The spec gives no limit. diff takes several times the files' size
  if their rows repeat far apart, even when they're the same, and apply holds the old file to say
  where a report is damaged. Both can run out on files that are otherwise easy. The first could use
  less by reading more slowly, and the second by not giving a line number. README.md has figures.
- **Should diff stop for a file that's appended to while it runs?** It goes on, so that a growing log
  can be compared. The price is that it can miss a rewrite that's undone before diff checks what it
  read, if the file has also grown or its time was put back. The report may then be wrong, and apply
  refuses it. Stopping at any change would close that. Either way, diff can't see a write that the
  system doesn't record in the file's times, such as one through a memory map.

## Rules that must always hold
1. Applying the report to the old file gives me the new file, byte for byte.
2. Two lines are only called the same if all their bytes agree, whatever their hashes are.
3. The same two files give me the same report, however many threads I use.
4. The anchors are lines that occur once in each file, and no longer set of them stays in order.
5. A block that's pointed out as moved was removed at one place and added, unchanged, at the other.
6. A damaged report, or the wrong old file, never gives me a wrong new file. If it's refused, nothing
   is written.

## Other rules
- A line ends at an LF. A CR, or a missing last LF, is a difference. Any bytes are compared as
  lines, and are printed as they are, so there's no special case for binary files.
- A report needn't be the shortest possible. Anchors come first, and only a gap of up to 256 lines
  is sure to get the fewest changes.
- A moved block has at least three lines, and no line is in two blocks. A block that was edited as
  it moved is listed as its unchanged parts. Its lines are also in the hunks, as removed and added.
- Line numbers count from 1, and a moved block's range includes both ends.
- apply only takes reports from giantdiff, and never shifts a hunk to make it fit. It doesn't use or
  check the file names or the list of moves, so damage to just those may be accepted.
- `--out` fills a hidden file beside its target while the report is checked, and removes it if the
  report is refused. After a kill or Ctrl-C it stays, until the next `--out` to the same target.
- A large input is read more than once. If it's rewritten meanwhile, even to be longer, the command
  may exit with 2 after some of its output, which is right as far as it goes. What's appended to it
  meanwhile is ignored, as is a new name or mode. diff takes any other write as a rewrite, even
  `touch` or one that leaves the same bytes.
- One pipe can't be both inputs, under any names.
- `--out` can't be the report that's being applied.
- A file name with a space, a quote, a backslash or a control character is quoted as in C.
- A checksum is the XXH64 of the XXH64s (8 bytes each, little-endian) of a file's pieces of 1 MiB.
- A reader that closes the output pipe ends the program with 141.
