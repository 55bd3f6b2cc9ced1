# giantdiff

Compares two files of millions of lines, on all cores. It prints a unified diff, lists the blocks
that moved, and can apply its own report.

    stet build -o giantdiff

    printf '%s\n' a b c 1 2 3 4 5 > old.txt
    printf '%s\n' 1 2 3 4 a b c five > new.txt
    ./giantdiff diff old.txt new.txt --context 1 > report.txt
    ./giantdiff apply old.txt report.txt --out rebuilt.txt
    cmp new.txt rebuilt.txt

report.txt then has this, which `patch` can read too:

    # old file: 16 bytes, checksum 1f0bdabdf21e8d5c
    # new file: 19 bytes, checksum cb3fff9908739d41
    # moved 3 lines: old 1-3 to new 5-7
    --- old.txt
    +++ new.txt
    @@ -1,4 +1 @@
    -a
    -b
    -c
     1
    @@ -7,2 +4,5 @@
     4
    -5
    +a
    +b
    +c
    +five

| Option | For | What it does |
|-|-|-|
| `-U N`, `--context N` | diff | Shows N unchanged lines around each change, in place of 3 |
| `-o FILE`, `--out FILE` | apply | Saves the new file, all or nothing, and doesn't print it. FILE may be the old file |
| `-j N`, `--threads N` | both | Uses at most N threads |

One of the two inputs may be `-`, for standard input. The exit code is 1 if diff finds a difference,
2 for any trouble, and otherwise 0. Files that are the same get just the two checksum lines. With
those, apply refuses the wrong old file, and a report that's damaged, cut short or empty.

## How it works

Neither command holds a large file in memory, unless it comes from standard input or a pipe. They
read it in batches, and go back for the lines that they need.

| File in src/ | What it does |
|-|-|
| source.stet, scanning.stet | Read a file on all cores, for its checksum and a small index of its lines |
| hashed.stet | Hashes lines in parallel, and sorts the hashes into shards |
| following.stet | Compares the new file with the old one as it's read, so that only the lines that differ need a hash |
| pairing.stet, labels.stet, matching.stet | Find the lines that share a hash, and work out which occur once in each file |
| anchoring.stet, chain.stet | Keep the longest set of those that stays in order, as anchors |
| gaps.stet, anchors.stet | Hand the gaps between anchors to threads, biggest first, and divide large ones again. Where no line is unique, they use unique windows of 32 lines |
| myers.stet | Finds the fewest changes in a small gap, and few in one that can't be divided |
| moves.stet | Matches removed blocks with added ones |
| verify.stet | Compares any unchanged or moved lines whose bytes haven't been compared yet |
| report.stet | Writes the report, on all cores |
| cuts.stet, parts.stet, rebuild.stet | Apply a report in parts, on all cores |
| patch.stet | Applies a report in memory. It only runs if that failed, and says what's wrong |

These times are for files of twenty million lines, on four cores, with the files already in the page
cache and the output going to a file. `slow/exports.py` makes the files and measures them.

| The files | diff | apply | apply --out |
|-|-|-|-|
| CSV of 1.5 GB, with a hundred edits | 0.32 s, 230 MB | 0.60 s, 26 MB | 0.70 s, 53 MB |
| One row in a hundred edited, and thirty moved blocks | 0.55 s, 235 MB | 0.60 s, 35 MB | 0.72 s, 62 MB |
| One row in ten edited, and such blocks | 0.66 s, 270 MB | 0.78 s, 35 MB | 0.78 s, 73 MB |
| The rows shuffled | 1.6 s, 400 MB | 1.2 s, 39 MB | 1.2 s, 72 MB |
| JSON of 270 MB, with one line in a hundred edited, and such blocks | 0.26 s, 170 MB | 0.13 s, 22 MB | 0.14 s, 46 MB |

Some files cost more. Lines that repeat far apart are held to be compared, so five million rows drawn
from 100,000 take diff 1.1 s and 1.4 GB. A line is always held whole, on one core. And to explain a
refusal, apply holds the old file, the report and the result.

## What's proved, and what isn't

**Checked on every run.** It's proved that a comparison or an application can't succeed without its
check. What the checks themselves establish is only tested, except for patch.stet's.
- diff has compared, byte by byte, every line outside the changes and every moved block before it
  prints anything. If two lines had only shared a hash, it starts again, trusting no hash.
- apply only succeeds if the old file and the result have the sizes and checksums in the report.
  The checksum is made from XXH64, so it catches accidents and not forgery.

**Proved,** but only of applying in memory, which a report that fits doesn't normally reach.
- No report or old file makes it panic, though it can run out of memory.
- It writes no file and prints no result unless the report was accepted.

**Only tested.**
- Applying a printed report gives the new file, on generated files and on millions of lines.
- Applying in parts doesn't panic, and only accepts what applying in memory accepts. A refused report
  prints nothing, and leaves the `--out` file as it was.
- The report is the same as a slow, plain version's, however the work is cut up. That version shares
  the code that solves gaps.
- Lines with the same hash aren't taken to be equal, even if every line has the same hash.
- The anchors are unique, in order and as many as possible, and a small gap gets the fewest changes.
  Both are compared with slow, plain versions.
- The report is the same on 1, 3 and all threads, and for any hash seed.
- Each block that's listed really moved, and no three lines that moved together are left unlisted.
- `--out` leaves the old contents or the new ones, after a kill, a power cut or a failing disk.
