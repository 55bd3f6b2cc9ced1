# giantdiff

giantdiff shows what changed between two files of millions of lines, such as two nightly exports, when
an ordinary diff would take too long. It points out blocks that moved, and it can rebuild the new file
from the old one and its report. It can also compare two CSV files row by row, in any order.

## Try it

These commands build the program, compare two files, and rebuild the second from the first.

    stet build -o giantdiff
    printf '%s\n' a b c 1 2 3 4 5 > old.txt
    printf '%s\n' 1 2 3 4 a b c five > new.txt
    ./giantdiff diff old.txt new.txt --context 1 > report.txt
    ./giantdiff apply old.txt report.txt --out rebuilt.txt
    cmp new.txt rebuilt.txt

report.txt then holds a unified diff, which `patch` can read too:

    # old file: 16 bytes, checksum 1f0bdabdf21e8d5c
    # new file: 19 bytes, checksum cb3fff9908739d41
    # moved 3 lines: old 1-3 to new 5-7
    --- old.txt
    +++ new.txt
    @@ -1,4 +1 @@
    -a
    -b
    -c
     1
    @@ -7,2 +4,5 @@
     4
    -5
    +a
    +b
    +c
    +five

Files that are the same get just the two checksum lines. With those, apply refuses the wrong old file,
and a report that's damaged, cut short or empty. The checksums catch accidents, but not forgery.

The exit code is 1 if diff or rows finds a difference, 102 if memory runs out, 2 for any other
trouble, and otherwise 0. One of the two inputs may be `-`, for standard input.

## What's proved, and what's only tested

The compiler proves these for inputs of any size.

- **diff's report turns the old file into the new one, byte for byte.** It only calls lines the same
  if all their bytes agree. A moved block has at least three lines, was removed at one place and added
  unchanged at the other, and shares no line with another. All this rests on a check that's made on
  every run, so it's only tested that diff always gets as far as a report.
- **diff keeps as many of the unique lines that it found as can stay in order.** These are its
  *anchors*. Finding them, and leaving them unchanged in the report, are only tested.
- **apply only gives the file that the report describes,** with the report's checksum. It prints and
  replaces nothing until it has accepted the report, and only writes a file by a save that's all or
  nothing, unless `--out` is a stream such as a pipe. Its check for damage passes just the reports that
  fit, for inputs of under 2^56 bytes in all.
- **apply only replaces the old file after a last check** for other programs' writes. That it
  recognizes the old file, and that the check notices a write, are only tested.
- **No report makes apply's reading, applying or printing panic,** though memory can run out. The few
  lines that join those up, or save with `--out`, are only tested.
- **rows compares just the shared columns that aren't ignored,** and there's always at least one. Two
  rows are the same just if all those values agree, and are only changed if their keys agree. Each row
  that was read is counted once, which rests on a check on every run.

The proofs about what files contain assume that they don't change while they're read. They're made of
inputs in memory, and a file on disk is proved to give the same bytes. They also trust Stet's libraries.

Everything else is only tested, much of it against slow, plain versions that share no code with it.
That includes:
- The thread count never changes the output.
- Reports are short, files that are the same get no changes, and moved blocks are all listed with the
  right line numbers.
- rows reads, pairs and prints its rows correctly. **So it isn't proved that rows misses no difference
  and invents none.**
- An input that's rewritten during a run gives a right result or exit code 2. NOTES.md says what can
  still be missed.
- `--out` leaves the old contents or the new ones after a kill, a power cut or a failing disk.
- The right files are opened, the right bytes reach the output, and the messages, exit codes and
  memory are as described here.

## Options

| Option | For | What it does |
|-|-|-|
| `-U N`, `--context N` | diff | Shows N unchanged lines around each change, in place of 3 |
| `-o FILE`, `--out FILE` | apply | Saves the new file, all or nothing, and doesn't print it. FILE may be the old file |
| `--key NAME` | rows | Matches rows by this column, and any others that are given |
| `--allow-repeats` | rows | Lets a key occur any number of times, in either file. It needs `--key` |
| `--ignore NAME` | rows | Doesn't compare this column. It may be repeated |
| `--delimiter C` | rows | Separates fields by `tab`, or one ASCII character other than a quote, CR or LF, in place of a comma |
| `--summary` | rows | Prints only the lines that start with `#` |
| `-j N`, `--threads N` | all | Uses at most N threads |

## Applying in place

If `--out` is the old file, under any name or as standard input, apply checks it just before replacing
it. If another program has changed it, apply leaves it alone and exits with 2. **These writes can
still be missed, and lost:**
- A write in the moment between that check and the rename, even one by another apply.
- A later write by a program that still has the old file open, as a logger may.
- In a file of over 64 KiB, a write that changes neither its size nor its times, as one through a
  memory map or within a tick of the disk's clock may not.
- Any write, if the old file comes through a pipe, as in `cat t | giantdiff apply - report --out t`.

## Comparing CSV files row by row

    printf '%s\n' id,name,status,fax 1,Ann,open,111 2,Bob,open,555 3,Cy,open,333 > old.csv
    printf '%s\n' id,name,status,phone '3,Cy,on hold,30' 1,Ann,open,10 9,Zed,open, > new.csv
    ./giantdiff rows old.csv new.csv --key id

That prints this, where the numbers are the lines that rows start on. It isn't a report that apply takes.

    # column removed: fax
    # column added: phone
    - old 3: 2,Bob,open,555
    ~ old 4 new 2: id=3
      status: open -> "on hold"
    + new 4: 9,Zed,open,""
    # 1 removed, 1 added, 1 changed, 1 same

The first row names the columns, which match by name. Rows match if their keys agree, or without
`--key`, if all their compared columns do. Values are compared as bytes after unquoting, so `"7"`
equals `7`, but `7.0` doesn't. Lines have to end in LF or CRLF, and not in CR alone.

A repeated key is refused, unless `--allow-repeats` is given. Then a key's rows pair off, first with
first, starting with those that are the same. Any that are left over are removed or added, and an empty
value is a key like any other. A closer row isn't preferred, so **unrelated rows that share a key can
be shown as a change** from one to the other. That's likely if many keys are empty, and another `--key`
that tells them apart helps.

## Speed and limits

On four cores, two CSV files of twenty million rows and 1.5 GB take diff under a second and about
250 MB, or 1.6 s and 400 MB if they're shuffled. apply takes about a second and under 80 MB. On two
threads, rows takes 9 to 33 s and about 1 GB. The scripts in slow/ measure these.

Memory grows with the number of lines and with the longest line or row. diff takes 6 to 10 bytes for each
line of both files, or 20 to 125 where lines repeat, and rows takes about 27 for each row. **It can be more
than both files:**
- Twenty million rows drawn from 100,000, against the same in another order, take diff 3.5 GB for
  files of 1.5 GB.
- Thirty million short lines and then 1,500 changed ones of 1 MB take it 5.7 GB for files of 1.8 GB.
- A stray quote that's closed twenty million rows later, as by `24",`, takes rows 3.2 GB, and the rows
  between count as removed.
- Standard input and pipes are held whole. So are all of apply's files, for some hand-made reports.

Shuffled CSV files for rows, and many repeated lines for diff, are read in many rounds, which is slow
if they don't fit in the page cache. apply takes up to three times as long for a report that's damaged,
or that has lines of megabytes or far longer than the file's average.

**A report needn't be the shortest.** A small change usually gets at most twice the lines that would
do, within seconds, even if every line repeats. But it can be shown as much of the file:
- If a line that occurs once in each file moves past many that repeat. It's an anchor even if it's the
  only one, so the others are what's shown as changed and moved.
- If a stretch has hardly any unique line or run of 32 lines, like a cycle or three copies of one
  export, and over about a hundred lines move or shift there. Only a search can follow that, and it
  finds at most 256 changed lines in a small file, or 12,000 in twenty million lines.
- If such a stretch has more than 256 changes, and something that's unique nearby moves across it.

## For programmers

NOTES.md has the rules that must always hold, and the finer points of behavior. Most modules start
by saying what they're for. To check a change, run `stet prove --thorough` and `stet test --thorough --scripts`.

| Where | What's there |
|-|-|
| src/ | The command line in main.stet, and what the commands share, such as scanning a file on all cores. format.stet defines a report for the proofs |
| src/diff/ | comparison.stet runs the stages: matching lines, choosing anchors, solving the gaps between them, finding moves and verifying. report.stet writes the result |
| src/apply/ | apply.stet chooses how to apply a report, and only saving.stet writes to files |
| src/rows/ | rows.stet runs the stages: reading the rows, pairing them and listing those that differ |
| proofs/ in those folders | The lemmas that the modules' claims need |
| test/ and slow/ | Scripts that run the built program on large files |
