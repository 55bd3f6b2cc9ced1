# Reviews

## 2027-01-07, a second review, at 94c51bc
The code is as it was at the review below, and this one looked where that didn't. No new bug was
found. Times are of `stet build`'s program, on four cores.

### Gaps for the owner to decide
README.md or NOTES.md allows each of these, but they could hurt a user. The worst is first.
1. **rows can pass two different exports as the same, if their lines end in CR alone.** This prints
   "0 removed, 0 added, 0 changed, 0 same" and exits with 0, though two amounts have been swapped:

       printf 'id,pay,x\r1,10,a\r2,99,b\r' > old.csv
       printf 'id,pay,x\r1,99,a\r2,10,b\r' > new.csv
       giantdiff rows old.csv new.csv --key id

   By the rules, each file is just a header, and columns may come in any order. It takes values that
   only change places, and no value that occurs twice. Two such files of 125 MB also took 2,090 MB,
   which is more than README.md's "two or three copies" of a row. Should such a header be refused?
2. **If lines repeat, a small change can be reported as most of the file.** Each report is right, and
   applies. NOTES.md says that a report needn't be the shortest, but its one example is a unique line
   that moves. No unique line moves in these. The counts are of removed and added lines.
   - A rolling log of states loses its first 1,000 lines and gains 1,000 at the end. diff gives
     2,424,888 lines and 23,810 moved blocks, and GNU diff 2,000 lines. With 100, diff gives 200.

         python3 -c 'import random as r; r.seed(1)
         for _ in range(20000): print(end=r.choice(["up\n","down\n","idle\n"]) * r.randint(1,200))' > all
         head -n -1000 all > old; tail -n +1001 all > new

   - Every line occurs twice, and one copy moves. diff gives 3,999,976 lines, and GNU diff 2.

         seq 1000000 | sed p > old; { sed 11d old; echo 6; } > new

   - A log of twenty million lines has each id twice, a few lines apart. With a thousand edits and
     one moved block of 5,000 lines, diff gives 23.7 million lines in 15 s, where about 11,000 would do.
3. **A stretch of long lines can take diff more memory than both files.** Each file had thirty million
   short lines and then 1,500 changed lines of 1 MB, as a database dump might, and so 1,760 MB. diff
   took 5,890 MB. README.md says that it "may hold" such a stretch, but this is about two copies of both.

### What else was tried
- Sizes past 32 bits: files and pipes of 4.5 GB for all three commands, and single lines of 2.3 and
  4.4 GB for diff and apply. All were right. A pair of 4,400 million empty lines used up the machine's
  24 GB and printed nothing, so line numbers past 32 bits remain untried.
- diff's time, and a round trip by apply, on some 35 pairs of twenty million lines. They had periodic,
  sparse and drifting values, shuffled records and regular permutations. The slowest was shuffled
  records of an id and five repeated lines, at 27 s. Shuffled JSON took 15 s, or 36 s with `-j1`.
- Six runs on 120 million lines that nearly all differ, where some should share a hash by chance. All
  gave the same report.
- `--out` to links, devices, pipes, descriptors, a name of 255 bytes and the report under other names.
  It keeps the owner, mode and extended attributes, and a private file is private while it's filled.
  Two runs at once leave one whole result. Too little memory or file size leaves the target as it was.
- Reports of 109 MB that were converted, compressed, doubled, reversed, or ended in zeros. Each was
  refused with no output, in under 20 MB.
- Standard streams that are sockets or don't block, and stopping and resuming a run. Key and file
  names that look like options or aren't UTF-8, every delimiter, a million columns, and huge `-U` and `-j`.

## 2027-01-07, at 34b43b9
One bug was found, and it's in diff's speed. No wrong report or count was found, apart from the gaps
that are listed after it. Times are of `stet build`'s program, on four cores.

### Bug: diff takes minutes if one file has many lines and the other has only very long ones
    seq 60000000 > lines                 # 529 MB
    seq 200000 | tr '\n' ' ' > one       # 1.3 MB, in one line
    giantdiff diff lines one > report

- **Right:** about a second. SPEC.md says that it "quickly prints the changes", and the report is just
  one hunk. If `one` has its LFs, a report of the same size takes 1.1 s and 550 MB.
- **Seen:** 142 s and 1,920 MB, with all four cores busy. The report is right, and applies.
- With `seq 20000000`, it takes 41 s, or 55 s with `-j1`, against 0.3 s. GNU diff takes 5 s.
- A user meets it if an export changes its form. JSON of twenty million lines takes 46 s against its
  minified copy. A CSV of twenty million rows takes 48 s against a small one whose lines end in CR,
  and 0.9 s against a header alone. Swapping the files, tried at two million rows, was no quicker.

### Gaps for the owner to decide
README.md or NOTES.md allows each of these, but they could hurt a user. The worst is first.
1. **Applying in place loses what others write meanwhile.** While `apply t report --out t` ran on
   450 MB, a row was appended to t. It exited with 0, and the row was gone. So was an edit to t's
   first line, and a new file that was renamed to t. Two such runs at once, with different reports,
   both exited with 0, and one's change was lost. NOTES.md only says that what's appended is
   "ignored". Should apply refuse to replace an old file that has changed since it was opened?
2. **Repeated rows can still take diff more memory than both files.** Each file here is 1,500 MB, in
   twenty million rows. README.md's limits allow these, but rule 7 in NOTES.md reads as if it doesn't.
   - Copies of 100,000 rows, against the same rows in another order: 3,580 MB.
   - Ten million rows twice over, in two different orders: 3,470 MB.
   - One row throughout, and a unique line that moves from the top to the bottom: 3,400 MB.
   - One row throughout, with one in a thousand edited: 1,660 MB.
3. **`--allow-repeats` can show a change that nobody made.** With `--key id`, the old rows `,Ann,1,x`
   and `,Bob,2,y` against the new `,Bob,2,z` list Bob as removed, and Ann as changed into Bob. That's
   the open question in NOTES.md. Blank keys, which the option is meant for, make it likely.
4. **rows calls rows the same if it compared nothing.** With no key, `ID,Name` and `1,a` against
   `id,name` and `2,b` end with "0 removed, 0 added, 0 changed, 1 same". The lines about columns and
   the exit code of 1 are the only signs.
5. **A stray quote can swallow an export.** One at line 3, closed by a `",` near the end, made rows
   take 3,290 MB and report 19,999,987 rows as removed.
6. **A write through a memory map gives a wrong report,** with diff's usual exit code of 1. The owner
   has accepted this already. apply refused that report, and rows noticed the same write.

### What else was tried
- rows against a model written from the tickets, on some 5,000 pairs. They had odd delimiters and
  names, quotes, CRs, byte order marks, repeated keys and damage. About a hundred were large, with
  values and runs of empty lines of many megabytes, and rows that end near a batch's edge.
- diff on 11,800 pairs of up to about a million lines, with lines that look like a report's own. Each
  was checked for the longest set of anchors, true and complete moves, the same report on fewer
  threads, and a round trip by apply. Small ones went through `patch` too. Damaged copies of each
  report were refused with no output, or gave the right file.
- Twenty million rows that are shuffled, reversed, all changed, all removed or all of one key, and a
  reader that stalls. rows took at most 13 s and 1,060 MB.
- Inputs that are cut short, rewritten, replaced or appended to while diff or rows prints. Links,
  pipes, /proc, odd file names, closed streams, a full output, the program piped into itself, a
  report that's applied twice, and a kill during `--out`.
