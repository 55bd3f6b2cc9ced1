# Notes

## Open questions about the spec
None.

## Rules that must always hold
1. Applying the report to the old file gives me the new file, byte for byte.
2. Two lines are only called the same if all their bytes agree, whatever their hashes are.
3. The same inputs give me the same output, or the same refusal, however many threads I use.
4. The anchors are lines that occur once in each file, and no longer set of them stays in order.
5. A block that's pointed out as moved was removed at one place and added, unchanged, at the other.
6. A damaged report, or the wrong old file, never gives me a wrong new file. If it's refused, nothing
   is written.
7. Neither repeated rows nor a damaged report makes a command hold a giant file's bytes in memory.
   diff does take memory for each line, and if repeated rows come in another order, that can add up to
   more than both files. Refusing a report takes about the memory that applying the undamaged one does.
8. rows counts every row exactly once, as removed, added, changed or the same, and never as the same
   without comparing a column. No difference in a compared column goes unreported and none is
   invented, whatever the hashes are.
9. Reordering a file's rows or columns never changes the counts that rows gives.
10. Rows whose keys differ are never paired, and no key has both a removed row and an added one.
11. Applying in place never discards what another program wrote before apply's last check.

## Other rules
- A line ends at an LF. A CR, or a missing last LF, is a difference. Any bytes are compared as
  lines, and are printed as they are, so there's no special case for binary files.
- Only a gap between anchors of up to 256 lines is sure to get the fewest changes.
- A block that was edited as it moved is listed as its unchanged parts. A moved block's lines are also
  in the hunks, as removed and added.
- Line numbers count from 1, and a moved block's range includes both ends.
- A file name with a space, a quote, a backslash or a control character is quoted as in C.
- A checksum is the XXH64 of the XXH64s (8 bytes each, little-endian) of a file's pieces of 1 MiB.
- apply only takes reports from giantdiff, and never shifts a hunk to make it fit. It doesn't use or
  check the file names or the list of moves, so damage to just those may be accepted.
- `--out` can't be the report that's being applied, and one pipe can't be both inputs, under any names.
- `--out` fills a hidden file beside its target while the report is checked, and removes it if the
  report is refused or the old file has changed. After a kill or Ctrl-C it stays, until the next
  `--out` to the same target.
- A large input is read more than once. If it's rewritten meanwhile, even to be longer, the command
  may exit with 2 after some of its output, which is right as far as it goes. What's appended to it
  meanwhile is ignored, as is a new name or mode. diff and rows take any other write as a rewrite,
  even `touch` or one that leaves the same bytes.
- So diff and rows may miss a rewrite that's undone before they check what they read, if the file has
  also grown or its time was put back. diff also can't see a write that leaves the file's times alone,
  such as one through a memory map. The report may then be wrong, and apply refuses it.
- Applying in place is stricter. Any write is a change, even an append or `touch`, and so is replacing
  or removing either of the two names that were given. A new mode, owner or link isn't, though the new
  file gets the mode and owner that the old one had when the save began. If the report would also be
  refused, the message is that the file has changed, even for one of those.
- A reader that closes the output pipe ends the program with 141.

## Other rules of rows
- A row ends at an LF, a CRLF or the file's end. A field that starts with `"` is quoted, and may hold
  delimiters, line breaks and doubled quotes. Elsewhere a quote is ordinary.
- Empty lines and a leading UTF-8 byte order mark are skipped, and skipped lines count toward line
  numbers. A line of spaces isn't empty. In a file with one column, an empty value is written as `""`.
- A column that's in just one file is a single difference, unless it's ignored. Without `--key`,
  copies of a row pair off first with first.
- What was removed comes in the old file's order, and what was changed or added in the new one's. A
  name or value is in quotes, with escapes as in C, if it's empty or has a space, comma, `=`, quote,
  backslash or control character.
- Files of twenty million rows, shuffled or full of copies, take seconds, however many rows share a
  key. They take less memory than one file's size at 75 bytes a row, and about the same with longer
  rows or a quote that's never closed.
- An ignored column has no part in how repeated keys pair off. It's still read, and is shown in removed
  and added rows. A name may be ignored twice.
- If a row is rewritten after rows has checked it, there's one chance in a million that it's printed
  as it now is, before the exit with 2.
- A header is refused if a CR outside quotes is followed by any byte but CR or LF. That's given at the
  line where the header starts, ahead of a repeated name, and of bad quotes that don't come before
  it. It takes little memory however large the file is, unless that's standard input or a pipe.
- Any other CR that isn't followed by an LF is an ordinary byte, even at the end of the file. So after
  a closing quote, it's refused as text.
- Names are compared as bytes, so case and spaces matter, and a name may be empty. Control characters
  are the bytes 0 to 31 and 127. Bytes above those are printed as they are.
- It refuses a file with no header, a key that's missing from either file, given twice or also
  ignored, and an ignored name that's in neither. It gives `FILE:LINE:` for a header that repeats a
  name, a row with too many or too few fields, an unclosed quote, text after a closing quote, and a
  repeated key. A refusal prints nothing on standard output.
- If there's more than one reason to refuse, it gives the first of: the delimiter, `--allow-repeats`
  without `--key`, the headers, the names in `--key` and `--ignore`, no column to compare, a
  malformed row, and a repeated key, unless those are allowed. Among headers, rows or keys, the old
  file comes before the new one, and an earlier row before a later one.
