# giantdiff

Compares two files of millions of lines, on all cores. It prints a unified diff, lists the blocks
that moved, and can apply its own report.

    stet build -o giantdiff

    printf '%s\n' a b c 1 2 3 4 5 > old.txt
    printf '%s\n' 1 2 3 4 a b c five > new.txt
    ./giantdiff diff old.txt new.txt --context 1 > report.txt
    ./giantdiff apply old.txt report.txt --out rebuilt.txt
    cmp new.txt rebuilt.txt

report.txt then has this, which `patch` can read too:

    # old file: 16 bytes, checksum 1f0bdabdf21e8d5c
    # new file: 19 bytes, checksum cb3fff9908739d41
    # moved 3 lines: old 1-3 to new 5-7
    --- old.txt
    +++ new.txt
    @@ -1,4 +1 @@
    -a
    -b
    -c
     1
    @@ -7,2 +4,5 @@
     4
    -5
    +a
    +b
    +c
    +five

| Option | For | What it does |
|-|-|-|
| `-U N`, `--context N` | diff | Shows N unchanged lines around each change, in place of 3 |
| `-o FILE`, `--out FILE` | apply | Saves the new file, all or nothing, and doesn't print it. FILE may be the old file |
| `-j N`, `--threads N` | both | Uses at most N threads |

One of the two inputs may be `-`, for standard input. The exit code is 1 if diff finds a difference,
2 for any trouble, and otherwise 0. Files that are the same get just the two checksum lines. With
those, apply refuses the wrong old file, and a report that's damaged, cut short or empty.

## How it works

| File in src/ | What it does |
|-|-|
| lines.stet | Finds the lines, with vector instructions |
| labels.stet | Hashes them in parallel, and gives the same number to lines whose bytes agree |
| anchors.stet | Finds the lines that occur once in each file, and keeps the longest set that stays in order |
| gaps.stet | Hands the gaps between anchors to threads, biggest first, and divides large ones again. Where no line is unique, it uses unique windows of 32 lines |
| myers.stet | Finds the fewest changes in a small gap, and few in one that can't be divided |
| verify.stet | Checks the changes against the files' bytes |
| moves.stet | Matches removed blocks with added ones |
| report.stet, patch.stet | Write a report, and apply one |

Both files are held in memory, along with about 25 to 60 bytes for each of their lines. These times
are for two files of ten million lines, on four cores, with the files already in the page cache.

| The files | diff takes |
|-|-|
| 720 MB each, with 10,000 edits and a moved block | 0.9 s, and 1.8 GB of memory. GNU diff takes 8 s |
| The same, with two million edits | 1.7 s |
| The same, with one file shuffled | 3 s |
| Only two different lines, with 10,000 edits and a moved block | 1 s |
| Only two different lines, and unrelated | 3 s |

## What's proved, and what isn't

**Checked on every run.** It's proved that neither check can be skipped.
- diff compares everything outside the changes that it found, byte by byte, and would panic at a
  difference. It's proved that changes which pass this check turn the old file into the new one.
  Printing them as hunks, and reading those back, is only tested.
- apply only succeeds if the old file and the result have the sizes and checksums in the report.
  The checksum is made from XXH64, so it catches accidents and not forgery.

**Proved.**
- No report or old file makes the code that applies a report panic, though it can run out of memory.
- apply writes no file and prints no result unless the report was accepted.

**Only tested.**
- Applying a printed report gives the new file, on generated files and on millions of lines.
- Lines with the same hash aren't taken to be equal, even if every line has the same hash.
- The anchors are unique, in order and as many as possible, and a small gap gets the fewest changes.
  Both are compared with slow, plain versions.
- The report is the same on 1, 3 and all threads, and for any hash seed.
- Each block that's listed really moved, and no three lines that moved together are left unlisted.
- `--out` leaves the old contents or the new ones, after a kill, a power cut or a failing disk.
