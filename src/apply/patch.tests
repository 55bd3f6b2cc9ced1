import system { Disk, FakeDisk, Fs }
import unix { FileControl, FileInfo }
import ../diff/plain_diff { Pair, Piece, bytes_of }
import ../diff/real_diff
import ../plain { Edits, SmallSizes }
import ./plain_patch { Damage }

with Fs, Disk, FileInfo, FileControl = FakeDisk.new()

fn report_of(before: [u8], after: [u8], context: Size = 3) -> List<u8> {
  real_diff.of(before, after, context, new_name: "b\n@@")
}

test "applying a report gives the new file" (before: List<Piece>, after: List<Piece>, context: u8) {
  (old_bytes, new_bytes) = (bytes_of(before), bytes_of(after))
  expect apply(old_bytes, report_of(old_bytes, new_bytes, context % 5)) == new_bytes
}

test "applying a report gives the new file, whatever its bytes are" (
  before: List<u8>,
  after: List<u8>,
) {
  expect apply(before, report_of(before, after)) == after
}

test "applying a report gives a longer file, with moved blocks" (edits: Edits, context: u8) {
  before = List.filled_by(400, i => i % 350)
  old_text = before.map(line => "{line}\n").join("")
  new_text = plain.edited(before, edits).map(line => "{line}\n").join("")
  expect apply(old_text.bytes, report_of(old_text, new_text, context % 5)) == new_text.bytes
}

// Returns the problem, and its line counted from the first hunk's header.
fn refusal_of(hunks: Str) -> (Problem, Int)? {
  report_bytes = concat([
    checksum.line(checksum.old_prefix, "a\nb\nc\n"),
    checksum.line(checksum.new_prefix, "a\nx\nc\n"),
    "--- a\n+++ b\n",
    hunks,
  ])
  _ = apply("a\nb\nc\n", report_bytes) catch Refusal { problem, line } {
    return (problem, line - 4)
  }

  none
}

test "a hunk that's malformed or doesn't fit is refused, at its line" {
  expect refusal_of("@@ -2 +2 @@\n-b\n+x\n") is none
  expect refusal_of("@@ -2 +2 @@\n-c\n+x\n") == (:does_not_fit, 2)
  expect refusal_of("@@ -2 +2 @@\n-b\n\\ No newline at end of file\n+x\n") == (:does_not_fit, 2)
  expect refusal_of("@@ -2 +2 @@\n-b\n+x") == (:cut_short, 3)
  expect refusal_of("@@ -2 +2 @@\n-b\n") == (:cut_short, 3)
  expect refusal_of("@@ -2 +2 @@\n-b\n-c\n") == (:bad_line, 3)
  expect refusal_of("@@ -2 +2 @@\n+x\n+y\n") == (:bad_line, 3)
  expect refusal_of("@@ -2 +2 @@\n*b\n") == (:bad_line, 2)
  expect refusal_of("@@ -2 +2 @@\n-b\n+x\n+y\n") == (:bad_header, 4)
  expect refusal_of("@@ -0 +1 @@\n") == (:bad_header, 1)
  expect refusal_of("@@ -1,99999999999999999999 +1 @@\n") == (:bad_header, 1)
  expect refusal_of("@@ -2 +3 @@\n-b\n+x\n") == (:misplaced, 1)
  expect refusal_of("@@ -9000000000000 +9000000000000 @@\n-b\n+x\n") == (:misplaced, 1)
  expect refusal_of("@@ -2 +2 @@\n-b\n+x\n@@ -1 +1 @@\n-a\n+y\n") == (:misplaced, 4)
}

test "a file with no checksum at its start isn't taken for a report" {
  text = each("", "hello\n", "--- a\n+++ b\n@@ -1 +1 @@\n-a\n+b\n")
  expect apply("a\n", text.bytes) fails Refusal { problem: :not_a_report, line: 1 }
}

const sample_old = "1\n2\n3\n4\n5\n6\n7\n8\n9"
const sample_new = "0\n1\n2\n3\n4\n5\n6\n7\n8\nnine"

test "an old file that differs far from any change is refused" {
  report_bytes = report_of(sample_old, sample_new, context: 1)
  expect apply(sample_old.replace("5", "x").bytes, report_bytes) fails Refusal {
    problem: :wrong_old_file,
    line: 1,
  }
}

test "a report that's cut short anywhere is refused" {
  report_bytes = report_of(sample_old, sample_new, context: 1)
  for size in 0..report_bytes.size {
    expect apply(sample_old, report_bytes[..size]) fails Refusal { .. }
  }
}

test "a damaged byte never gives a wrong file" (byte: u8) {
  report_bytes = report_of(sample_old, sample_new, context: 1)
  for at in 0..report_bytes.size {
    var damaged = copy report_bytes
    damaged[at] = byte
    result = apply(sample_old, damaged) catch _ { continue }
    expect result == sample_new.bytes
  }
}

// Checking and applying both have to agree with the plain version.
fn expect_plain_outcome(before: [u8], text: [u8], tuning: Tuning) {
  (old_file, report_file) = (Source.held(copy before), Source.held(copy text))
  match plain_patch.outcome(before, text) {
    :made(after) => {
      check(old_file, report_file, tuning)
      expect apply(before, text) == after
    }
    :refused(problem, line) => {
      var refusals = List<Refusal>()
      check(old_file, report_file, tuning) catch Refusal(e) { refusals.push(e) }
      _ = apply(before, text) catch Refusal(e) { refusals.push(e) }
      expect refusals == [Refusal { problem, line }; 2]
    }
  }
}

test "any damage gets the plain version's words and line" (damage: Damage, sizes: SmallSizes) {
  text = report_of(sample_old, "5\n6\n7\n1\n2\n3\n4\n8\nnine", context: each(0, 1))
  for at in 0..text.size {
    expect_plain_outcome(sample_old, damage.done_to(text, at), sizes.tuning())
  }
}

test "a wrong old file or a cut report gets the plain version's words and line" (
  sizes: SmallSizes,
) {
  text = report_of("a\nb\nc\n", "a\nx\nc\n")
  for before in ["a\nb\nc\n", "a\nx\nc\n", "a\n", ""] {
    for size in 0..=text.size { expect_plain_outcome(before, text[..size], sizes.tuning()) }
  }
}

test "damage to a longer report gets the plain version's words and line" (
  pair: Pair,
  damage: Damage,
  sizes: SmallSizes,
) {
  (before, after) = pair.files()
  text = report_of(before, after)
  expect_plain_outcome(before, text, sizes.tuning())
  for at in 0..text.size by text.size / 9 {
    expect_plain_outcome(before, damage.done_to(text, at), sizes.tuning())
  }
}
