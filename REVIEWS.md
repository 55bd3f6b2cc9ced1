# Reviews

## 2027-01-07, at 34b43b9
One bug was found, and it's in diff's speed. No wrong report or count was found, apart from the gaps
that are listed after it. Times are of `stet build`'s program, on four cores.

### Bug: diff takes minutes if one file has many lines and the other has only very long ones
    seq 60000000 > lines                 # 529 MB
    seq 200000 | tr '\n' ' ' > one       # 1.3 MB, in one line
    giantdiff diff lines one > report

- **Right:** about a second. SPEC.md says that it "quickly prints the changes", and the report is just
  one hunk. If `one` has its LFs, a report of the same size takes 1.1 s and 550 MB.
- **Seen:** 142 s and 1,920 MB, with all four cores busy. The report is right, and applies.
- With `seq 20000000`, it takes 41 s, or 55 s with `-j1`, against 0.3 s. GNU diff takes 5 s.
- A user meets it if an export changes its form. JSON of twenty million lines takes 46 s against its
  minified copy. A CSV of twenty million rows takes 48 s against a small one whose lines end in CR,
  and 0.9 s against a header alone. Swapping the files, tried at two million rows, was no quicker.

### Gaps for the owner to decide
README.md or NOTES.md allows each of these, but they could hurt a user. The worst is first.
1. **Applying in place loses what others write meanwhile.** While `apply t report --out t` ran on
   450 MB, a row was appended to t. It exited with 0, and the row was gone. So was an edit to t's
   first line, and a new file that was renamed to t. Two such runs at once, with different reports,
   both exited with 0, and one's change was lost. NOTES.md only says that what's appended is
   "ignored". Should apply refuse to replace an old file that has changed since it was opened?
2. **Repeated rows can still take diff more memory than both files.** Each file here is 1,500 MB, in
   twenty million rows. README.md's limits allow these, but rule 7 in NOTES.md reads as if it doesn't.
   - Copies of 100,000 rows, against the same rows in another order: 3,580 MB.
   - Ten million rows twice over, in two different orders: 3,470 MB.
   - One row throughout, and a unique line that moves from the top to the bottom: 3,400 MB.
   - One row throughout, with one in a thousand edited: 1,660 MB.
3. **`--allow-repeats` can show a change that nobody made.** With `--key id`, the old rows `,Ann,1,x`
   and `,Bob,2,y` against the new `,Bob,2,z` list Bob as removed, and Ann as changed into Bob. That's
   the open question in NOTES.md. Blank keys, which the option is meant for, make it likely.
4. **rows calls rows the same if it compared nothing.** With no key, `ID,Name` and `1,a` against
   `id,name` and `2,b` end with "0 removed, 0 added, 0 changed, 1 same". The lines about columns and
   the exit code of 1 are the only signs.
5. **A stray quote can swallow an export.** One at line 3, closed by a `",` near the end, made rows
   take 3,290 MB and report 19,999,987 rows as removed.
6. **A write through a memory map gives a wrong report,** with diff's usual exit code of 1. The owner
   has accepted this already. apply refused that report, and rows noticed the same write.

### What else was tried
- rows against a model written from the tickets, on some 5,000 pairs. They had odd delimiters and
  names, quotes, CRs, byte order marks, repeated keys and damage. About a hundred were large, with
  values and runs of empty lines of many megabytes, and rows that end near a batch's edge.
- diff on 11,800 pairs of up to about a million lines, with lines that look like a report's own. Each
  was checked for the longest set of anchors, true and complete moves, the same report on fewer
  threads, and a round trip by apply. Small ones went through `patch` too. Damaged copies of each
  report were refused with no output, or gave the right file.
- Twenty million rows that are shuffled, reversed, all changed, all removed or all of one key, and a
  reader that stalls. rows took at most 13 s and 1,060 MB.
- Inputs that are cut short, rewritten, replaced or appended to while diff or rows prints. Links,
  pipes, /proc, odd file names, closed streams, a full output, the program piped into itself, a
  report that's applied twice, and a kill during `--out`.
