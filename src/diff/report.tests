import system { Disk, FakeDisk, Fs }
import unix { FileControl, FileInfo }
import ../plain { SmallSizes }
import ../source { Source }
import ./plain_diff { Pair }
import ./real_diff

with Fs, Disk, FileInfo, FileControl = FakeDisk.new()

fn report_of(before: [u8], after: [u8], context: Size) -> Text {
  real_diff.of(before, after, context).utf8_lossy()
}

fn hunks_of(before: Str, after: Str, context: Size = 3) -> Text {
  report_of(before, after, context).cut_text("+++ b\n").1 else panic("the report has no header")
}

test "files that are the same have only their checksums" {
  text = each("", "a", "a\nb\n")
  expect report_of(text, text, 3)
    == checksum.line("# old file: ", text) + checksum.line("# new file: ", text)
}

test "context stops at the ends of the file" {
  expect hunks_of("1\n2\n3\n", "1\nx\n3\n") == "@@ -1,3 +1,3 @@\n 1\n-2\n+x\n 3\n"
  expect hunks_of("1\n2\n", "1\nx\n", context: 1 << 56) == "@@ -1,2 +1,2 @@\n 1\n-2\n+x\n"
}

test "changes share a hunk just when their context touches" {
  expect hunks_of("a\n1\n2\nb\n", "1\n2\n", context: 1) == "@@ -1,4 +1,2 @@\n-a\n 1\n 2\n-b\n"
  expect hunks_of("a\n1\n2\n3\nb\n", "1\n2\n3\n", context: 1)
    == "@@ -1,2 +1 @@\n-a\n 1\n@@ -4,2 +3 @@\n 3\n-b\n"
}

test "an empty range is named by the line before it" {
  expect hunks_of("", "a\n") == "@@ -0,0 +1 @@\n+a\n"
  expect hunks_of("a\nb\nc\n", "a\nc\n", context: 0) == "@@ -2 +1,0 @@\n-b\n"
}

test "line endings count" {
  expect hunks_of("a\r\n", "a\n") == "@@ -1 +1 @@\n-a\r\n+a\n"
  expect hunks_of("a", "a\n") == "@@ -1 +1 @@\n-a\n\\ No newline at end of file\n+a\n"
  expect hunks_of("a\nz", "z") == "@@ -1,2 +1 @@\n-a\n z\n\\ No newline at end of file\n"
}

test "a moved block is listed before the hunks" {
  text = report_of("a\nb\nc\n1\n2\n3\n4\n", "1\n2\n3\n4\na\nb\nc\n", context: 0)
  expect text.lines()[2..].join("|")
    == "# moved 3 lines: old 1-3 to new 5-7|--- a|+++ b|@@ -1,3 +0,0 @@|-a|-b|-c|@@ -7,0 +5,3 @@|+a|+b|+c"
}

test "a long report comes in pieces, and none is lost" {
  line = "{"x".repeat(999)}\n"
  expect hunks_of("", line.repeat(600)) == "@@ -0,0 +1,600 @@\n{"+{line}".repeat(600)}"
}

table Shape   | lines: Int | width: Int {
  empty       | 0          | 1
  many_short  | 3000       | 1
  some_medium | 200        | 90
  a_few_long  | 12         | 2000
  one_giant   | 1          | 30_000
}

fn Shape.file(self, letter: Str) -> List<u8> {
  "{letter.repeat(@width)}\n".repeat(@lines).into_bytes()
}

// Each piece costs some reads and a write however small it is, and is held whole however large.
test "a report's pieces are of about the size that's wanted, however long each file's lines are" {
  (old_shape, new_shape, job_bytes) = (each(Shape.all), each(Shape.all), each(100, 5000))
  (before, after) = (Source.held(old_shape.file("a")), Source.held(new_shape.file("b")))
  tuning = Tuning { job_bytes }
  options = Options { old_name: [], new_name: [], context: 3 }
  compared = Comparison.new(before, after, tuning)
  sizes = write(compared, options, tuning, List<Int>(), (edit all, text) => all.push(text.size)).0
  expect sizes.size <= 3 + 2 * sizes.sum() / job_bytes
  expect sizes[1..].all(size => size <= 2 * job_bytes + max(old_shape.width, new_shape.width))
}

test "an unusual name is quoted" {
  expect quoted("dir/café.csv") == "dir/café.csv".bytes
  expect quoted("a b\n\"\\") == `"a b\012\042\134"`.bytes
}

test "the report is the plain version's" (pair: Pair, context: u8, sizes: SmallSizes) {
  (before, after) = pair.files()
  expected = plain_diff.report(before, after, context % 5)
  expect real_diff.of(before, after, context % 5) == expected
  expect real_diff.of(before, after, context % 5, sizes.tuning()) == expected
}

test "a report of files on disk is the plain version's, for any seed or order of threads" (
  pair: Pair,
  sizes: SmallSizes,
  seed: u64,
) {
  set_time_limit(120s)
  (before, after) = pair.files()
  (Fs.files["a"], Fs.files["b"]) = (before, after)
  tuning = Tuning { ..sizes.tuning(), seed, threads: 3 }
  expected = plain_diff.report(before, after)
  simulate(only: [], () => {
    expect real_diff.of_sources(source.on_disk("a"), source.on_disk("b"), 3, tuning) == expected
  })
}

test "two lines that only share a hash don't stay presumed equal" {
  tuning = Tuning { seed: 0, min_presumed: 0 }
  expect real_diff.of("a\n", "b\n", 3, tuning) == plain_diff.report("a\n", "b\n")
}
