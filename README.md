# giantdiff

Compares two files of millions of lines, on all cores. It prints a unified diff, lists the blocks
that moved, and can apply its own report. It can also compare two CSV exports row by row, by key.

    stet build -o giantdiff

    printf '%s\n' a b c 1 2 3 4 5 > old.txt
    printf '%s\n' 1 2 3 4 a b c five > new.txt
    ./giantdiff diff old.txt new.txt --context 1 > report.txt
    ./giantdiff apply old.txt report.txt --out rebuilt.txt
    cmp new.txt rebuilt.txt

report.txt then has this, which `patch` can read too:

    # old file: 16 bytes, checksum 1f0bdabdf21e8d5c
    # new file: 19 bytes, checksum cb3fff9908739d41
    # moved 3 lines: old 1-3 to new 5-7
    --- old.txt
    +++ new.txt
    @@ -1,4 +1 @@
    -a
    -b
    -c
     1
    @@ -7,2 +4,5 @@
     4
    -5
    +a
    +b
    +c
    +five

| Option | For | What it does |
|-|-|-|
| `-U N`, `--context N` | diff | Shows N unchanged lines around each change, in place of 3 |
| `-o FILE`, `--out FILE` | apply | Saves the new file, all or nothing, and doesn't print it. FILE may be the old file |
| `--key NAME` | rows | Matches rows by this column, and any others that are given |
| `--allow-repeats` | rows | Lets a key occur any number of times, in either file. It needs `--key` |
| `--ignore NAME` | rows | Doesn't compare this column. It may be repeated |
| `--delimiter C` | rows | Separates fields by `tab`, or one ASCII character other than a quote, CR or LF, in place of a comma |
| `--summary` | rows | Prints only the lines that start with `#` |
| `-j N`, `--threads N` | all | Uses at most N threads |

One of the two inputs may be `-`, for standard input. The exit code is 1 if diff or rows finds a
difference, 102 if memory runs out, 2 for any other trouble, and otherwise 0. From diff, files that
are the same get just the two checksum lines. With those, apply refuses the wrong old file, and a
report that's damaged, cut short or empty.

## Applying in place

If `--out` is the old file, under any name or as standard input, apply checks it once the new file is
on the disk, just before it replaces it. If it has been appended to, rewritten, replaced or removed
since apply opened it, apply says that it has changed and exits with 2. The file is then as the other
program left it, and no hidden file remains. These can still be missed, and lost:
- A write in the moment between that check and the rename, even one by another apply.
- A later write by a program that still has the old file open, as a logger may.
- In a file of over 64 KiB, a write that changes neither its size nor its times, after apply has read
  that part. One through a memory map can be like that, or one within a tick of the disk's clock.
- Any write, if the old file comes through a pipe, as in `cat t | giantdiff apply - report --out t`.

## Comparing exports row by row

    printf '%s\n' id,name,status,fax 1,Ann,open,111 2,Bob,open,555 3,Cy,open,333 > old.csv
    printf '%s\n' id,name,status,phone '3,Cy,on hold,30' 1,Ann,open,10 9,Zed,open, > new.csv
    ./giantdiff rows old.csv new.csv --key id

That prints this, which isn't a report, so apply refuses it:

    # column removed: fax
    # column added: phone
    - old 3: 2,Bob,open,555
    ~ old 4 new 2: id=3
      status: open -> "on hold"
    + new 4: 9,Zed,open,""
    # 1 removed, 1 added, 1 changed, 1 same

- **Reading.** The first row names the columns. Rows end at LF, CRLF or the file's end, and empty
  lines and a leading UTF-8 byte order mark are skipped. A field that starts with `"` is quoted, and
  may hold delimiters, line breaks and doubled quotes. Elsewhere a quote is ordinary. Values are equal
  if their bytes agree after unquoting, so `"7"` equals `7`, but `7.0` doesn't.
- **Matching.** Columns match by name, in any order. One that's in just one file is a single
  difference, unless it's ignored. Rows match if all their key columns agree, wherever they lie.
  Without `--key`, all compared columns must agree, and copies pair off first with first.
- **Repeated keys** are refused, unless `--allow-repeats` is given. Then a key's rows pair off, one
  old with one new, until a file has none left. Rows that are the same go first, and then the rest,
  each first with first. Those left over are removed or added, so a row that's in the new file twice
  and the old one once is one same and one added. An empty value is a key like any other.
  A closer row isn't preferred, so **unrelated rows that share a key can be shown as a change** from
  one to the other. That's likely if many keys are empty. Another `--key` that tells them apart helps.
- **Output.** What was removed comes in the old file's order, and what was changed or added in the new
  one's. The numbers are the lines where rows start. A name or value is in quotes, with escapes as in
  C, if it's empty or has a space, comma, `=`, quote, backslash or control character.
- **Refusals** print nothing on standard output. They name a bad delimiter, `--allow-repeats` without
  `--key`, a file with no header, a key that's missing from either file, given twice or also ignored,
  an ignored name that's in neither, and files with no column to compare, because they share none
  that isn't ignored. They give `FILE:LINE:` for a header that repeats a name, a row with too many or
  too few fields, an unclosed quote, text after a closing quote, and a key that occurs twice in a
  file, if that isn't allowed. So they do for a file whose lines end in CR alone, which is told by a
  header with a CR outside quotes that's followed by any byte but CR or LF.

## How it works

No command holds a large file in memory, unless it comes from standard input or a pipe. Each reads it
in batches, and goes back for the lines that it needs.

| File in src/ | What it does |
|-|-|
| source.stet, scanning.stet | Read a file on all cores, for its checksum and a small index of its lines |
| hashed.stet | Hashes lines in parallel, and sorts the hashes into shards |
| following.stet | Compares the new file with the old one as it's read, so that only the lines that differ need a hash |
| pairing.stet, matching.stet | Find the lines that share a hash, and work out which occur once in each file |
| suspects.stet | Compares repeated lines with their first copies, and holds only some of those at a time |
| anchoring.stet, chain.stet | Keep the longest set of those that stays in order, as anchors |
| gaps.stet, anchors.stet, labels.stet | Hand the gaps between anchors to threads, biggest first, and divide large ones again, at lines or windows of 32 lines that are unique within them. They search first, and don't use those that would pull the sides out of line |
| myers.stet | Finds the fewest changes in a gap that needs few, and few in one that can't be divided |
| moves.stet | Matches removed blocks with added ones |
| verify.stet | Compares any unchanged or moved lines whose bytes haven't been compared yet |
| report.stet | Writes the report, on all cores |
| cuts.stet, parts.stet, rebuild.stet | Apply a report in parts, on all cores |
| target.stet | Checks that nobody has written to an old file that's about to be replaced |
| patch.stet, streaming.stet | Go through a report from start to end, to say what's wrong with it. They hold no file, and no long line |
| lines.stet, sides.stet, format.stet, sent.stet | Say what a line, equal lines, a report and the output are, for the claims. Their lemmas are in proofs/ |
| rows/rows.stet | Runs the stages below, for rows |
| rows/line_ends.stet | Refuses a file whose lines end in CR alone, before any stage holds it as one line |
| rows/sections.stet, rows/fields.stet | Cut a CSV file into sections of whole rows, on all cores, and split a row into its values |
| rows/columns.stet, rows/exports.stet | Match the columns, check each row, and keep its place and the hash of its key |
| rows/groups.stet, rows/partners.stet | Pair rows by those hashes, compare each pair's bytes, and pair again where keys only shared a hash. If keys may repeat, they pair whole rows first, and then the rest by key |
| rows/rounds.stet | Reads the old rows that many new ones need in one sweep, and holds only those |
| rows/outcomes.stet, rows/listing.stet | Count the rows, and write those that differ |

These times are for files of twenty million lines, on four cores, with the files already in the page
cache and the output going to a file. `slow/exports.py` makes the files and measures them.

| The files | diff | apply | apply --out |
|-|-|-|-|
| CSV of 1.5 GB, with a hundred edits | 0.32 s, 230 MB | 0.60 s, 26 MB | 0.70 s, 53 MB |
| One row in a hundred edited, and thirty moved blocks | 0.55 s, 235 MB | 0.60 s, 35 MB | 0.72 s, 62 MB |
| One row in ten edited, and such blocks | 0.66 s, 270 MB | 0.78 s, 35 MB | 0.78 s, 73 MB |
| The rows shuffled | 1.6 s, 400 MB | 1.2 s, 39 MB | 1.2 s, 72 MB |
| JSON of 270 MB, with one line in a hundred edited, and such blocks | 0.26 s, 170 MB | 0.13 s, 22 MB | 0.14 s, 46 MB |

These are for rows, on twenty million rows of 75 bytes, which is 1,430 MB a file. They're on two
threads, and `slow/rows.sh` measures them. Four take about two thirds as long.

| The files | rows |
|-|-|
| Shuffled, with a hundred rows changed | 14 s, 1,000 MB |
| The same, with rows five times as long | 33 s, 1,090 MB |
| Shuffled, with every row changed | 27 s, 1,000 MB |
| Shuffled copies of a thousand rows, with no key | 9 s, 1,000 MB |
| `--allow-repeats`, shuffled, with one key for all rows and a hundred changed | 11 s, 1,020 MB |
| `--allow-repeats`, shuffled, with each key twice and every row changed | 25 s, 1,020 MB |
| An unclosed quote near the top of the new file | 2 s, 340 MB |

## When a report can be long

A report needn't be the shortest. A small change usually gets a short one even if every line repeats,
but in these cases it can still be shown as much of the file:
- A line that occurs once in each file moves past many that repeat. It's an anchor even if it's the
  only one, so the others are what's shown as moved.
- A stretch has hardly any line, or run of 32 lines, that occurs just once on each side. It may be a
  cycle, or three copies of one export, or have an edit every few lines. If a block of over about a
  hundred lines also moves there, or the stretch is shifted that far, only a search can follow it.
  That finds up to 256 removed and added lines, or 4,000 in files of two million lines and 12,000 in
  twenty million. It may give up sooner if one line or a short cycle goes on and on.
- Such a stretch has more than 256 changes, and a line or block that's unique nearby moves across it.

## Limits

Memory grows with the number of lines and with the longest line. Rows that repeat cost diff more for
each line, but their length hardly matters. These files have twenty million rows too:

| The files | Each one's size | diff | With rows five times as long |
|-|-|-|-|
| Rows drawn from 100,000, with a hundred edits | 1.2 GB | 2.1 s, 790 MB | 4.6 s, 780 MB |
| The first of those, and itself | 1.2 GB | 2.0 s, 780 MB | 7.6 s, 780 MB |
| Ten million rows twice over, and itself | 1.4 GB | 1.1 s, 430 MB | 3.9 s, 480 MB |

- **diff** takes 6 to 10 bytes for each line of both files if they're unique, and about 20 if they
  repeat at random. A stretch with no unique lines takes about 30 if it has hundreds of edits, and up
  to 125 if most of it differs. That's however short the lines are, so it can be more than the files.
- If many different rows repeat in no order, diff reads them in many rounds. That's slow for files
  that don't fit in the page cache.
- **apply** takes about as much memory to refuse a damaged report as to apply the undamaged one, and
  up to about three times as long. A sound report gets that slower check too, if it has a line of
  megabytes, or hunks among lines that are far longer than the file's average.
- **rows** takes about 27 bytes for each row of both files, however short the rows are. It reads a
  shuffled old file in many rounds, which is slow if that doesn't fit in the page cache. It holds a row
  whole, in two or three copies. So a stray quote is only costly if one far below it happens to close
  it properly, as `24",` does, since all that lies between them is then one value.
- **What's held whole** is standard input or a pipe, and a line, on each core that reads one. diff may
  also hold a stretch of lines that are far longer than the file's average. And apply holds all three
  files for a report that's sound but hand-made, such as one that adds an empty line with no LF.

## What's proved, and what isn't

A proof can't know that a file stays as it is. So the proofs about what the inputs contain are of
inputs that are held in memory, of any size. A file of over 64 KiB stays on disk, and goes through the
same code, apart from the three functions in source.stet that fetch its bytes. Those are proved to
give the same bytes, as long as the file doesn't change. Opening it and taking its size are only
tested.

Below, a report is *sound* if its hunks fit the old file, and it has the checksums of that file and of
the result. format.stet defines that, and the result, for both diff and apply.

**Proved of diff.**
- The report is sound, and turns the old file into the new one, byte for byte.
- Every line outside the changes agrees with its old line in all its bytes, whatever their hashes
  are. So if it finds no changes, the files are the same. That it finds none whenever they're the
  same is only tested.
- Each moved block has at least three lines, was removed at one place and added, unchanged, at the
  other, and shares no line with another. Printing its line numbers is only tested.
- The blocks of unique lines that it chooses as anchors stay in order, and no other choice that does
  has more lines. Finding the blocks, and leaving the anchors unchanged in the report, are only
  tested.

The first three rest on a check that's made on every run, in verify.stet. It's proved that the check
is enough, including the lines that it passes over as already compared. If it fails, diff starts
again, trusting no hash, and panics if it fails again. That diff always gets as far as a report is
only tested.

**Proved of apply.**
- What it prints or saves is the result of a sound report. The checksums are made from XXH64, so they
  catch accidents and not forgery.
- It usually applies a report in parts, and falls back on applying it in memory. The fallback accepts
  every sound report, and so any from diff. Both ways give the same file. That diff's reports don't
  need the fallback is only tested.
- The check for damage passes every sound report, and no other, for files of under 2^56 bytes in all.
  Which message and line number a refusal gives is only tested.

These hold whatever the inputs are, even if they change while they're read:
- What it saves has the checksum that it read from the report. To print, it makes the file twice. The
  first has that checksum, and each part that's printed has the same XXH64 as it had then.
- It prints nothing and replaces no file until the report has been accepted, so a refused report
  leaves no output.
- If it has found that `--out` is the old file, it only replaces that after syncing the new one and
  passing its last check. Finding that, and that the check notices a write, are only tested.
- It only falls back on applying in memory once the check for damage has passed.
- No report or old file makes it panic, though it can run out of memory. That's proved of all the
  reading, applying and hashing, and of printing. It leaves out the few lines that join those up in
  `main.apply`, and for `--out` in `try_saving` and `rebuild.draft`, where the prover can't follow
  a write that runs beside other work. Those have no index or arithmetic.

**Proved of rows.** Three of its steps are proved, each by itself.
- Choosing the columns. Those to compare are just the ones that are in both headers and aren't
  ignored. Any other that isn't ignored is removed or added. The key is the columns that were given,
  or else all those to compare, and a key column is always compared. There's always at least one to
  compare, so rows are never judged the same without comparing a column.
- Judging two rows, given their values. They're the same just if all their compared bytes agree, and
  changed just if their keys agree but something else that's compared doesn't. So two rows whose keys
  differ are judged to be neither. No hash has a part in that.
- Counting. Each old row that was read is counted once, as removed, changed or the same, and each new
  one as added, changed or the same. That rests on a check on every run, which panics if an old row
  is paired twice.

All the rest of rows is only tested, with or without `--allow-repeats`: reading the rows, matching
them by key, giving each pair its own verdict, refusing and printing. So it isn't proved that the
output misses no difference and invents none. A version that paired no rows, and listed them all as
removed and added, would meet every claim.

The proofs about output end where the bytes are passed to `Sent.pass` or `write_whole`. That no
other bytes are added, and that main.stet gives these functions the right files, their bytes to the
output and the right exit code, is only tested. The proofs also rely on Stet's libraries to do as
they say, such as a save that's all or nothing, and a parallel loop that gives a plain loop's results.

No claim says that a report is short. One that removed every line and added the new ones, with no
moves listed, would meet all those about the report.

**Only tested.**
- The report is the same as a slow, plain version's, which shares no code with it: in memory and on
  disk, however the work is cut up, for any hash seed, and whichever thread finishes first. The built
  program gives the same report on 1, 3 and all threads.
- The anchors occur once in each file, even if every line has the same hash, and a small gap gets
  the fewest changes. Two lines that only share a hash don't change the report.
- A few moves, removals and edits get at most twice their lines, in eight kinds of file whose lines
  repeat. test/small_changes.py tries three kinds at twenty million lines.
- One file's long lines don't slow the printing of the other's short ones.
- No three lines that moved together are left unlisted.
- A report from diff is applied in parts, even after harmless damage. A refusal has the message and
  the line number of a slow, plain version's.
- What rows prints is the same as a slow, plain version's, however the work is cut up, and even if
  every key has the same hash. Reordering rows or columns changes no count. Its reading of CSV is the
  plain version's for every text of up to seven bytes, each an `a`, comma, quote, CR or LF. The built
  program prints and refuses the same on one thread and on all.
- All that goes for `--allow-repeats` too. With it, no pair has two keys, and no key has both a removed
  row and an added one. If no key repeats, it changes nothing.
- An input that's rewritten at any of a command's file operations gives a right result or exit code
  2, and one that's appended to doesn't stop diff or rows. For those two, that includes a rewrite
  that keeps the file's time, and one that's undone at any later read. NOTES.md says what they can
  still miss.
- Applying in place loses no append, edit, replacement or removal, at any of its file operations
  before the save's own last sync and rename. That includes an edit that keeps the file's time.
- Two pipes are read in whatever order they're filled, on any number of threads.
- All that's said here of memory. test/repeated.py bounds diff's for rows that repeat in several ways.
  test/damaged.py bounds apply's for several kinds of damage at each kind of line, and test/refused.py
  for the wrong old file, or a file that isn't a report. test/rows.py bounds that of rows.
- `--out` leaves the old contents or the new ones, after a kill, a power cut or a failing disk.
