import system { Disk, FakeDisk, Fs }
import unix { FileControl, FileInfo }
import ./plain { Edits }
import ./plain_diff { Piece, joined }
import ./plain_patch { Damage, Outcome }
import ./reports

with Fs, Disk, FileInfo, FileControl = FakeDisk.new()

fn report_of(before: [u8], after: [u8], context: Size = 3) -> List<u8> {
  reports.of(before, after, context, new_name: "b\n@@")
}

test "applying a report gives the new file" (before: List<Piece>, after: List<Piece>, context: u8) {
  (old_bytes, new_bytes) = (joined(before), joined(after))
  expect apply(old_bytes, report_of(old_bytes, new_bytes, context % 5)) == new_bytes
}

test "the same for any bytes" (before: List<u8>, after: List<u8>) {
  expect apply(before, report_of(before, after)) == after
}

test "the same for a longer file, with moved blocks" (edits: Edits, context: u8) {
  before = List.filled_by(400, i => i % 350)
  old_text = before.map(line => "{line}\n").join("")
  new_text = plain.edited(before, edits).map(line => "{line}\n").join("")
  expect apply(old_text, report_of(old_text, new_text, context % 5)) == new_text.bytes
}

// Returns the problem, and its line counted from the first hunk's header.
fn refusal_of(hunks: Str) -> (Problem, Int)? {
  report_bytes = concat([
    checksum.line(checksum.old_prefix, "a\nb\nc\n"),
    checksum.line(checksum.new_prefix, "a\nx\nc\n"),
    "--- a\n+++ b\n",
    hunks,
  ])
  _ = apply("a\nb\nc\n", report_bytes) catch refusal {
    return (refusal.problem, refusal.line_number(report_bytes) - 4)
  }

  none
}

test "a hunk that's malformed or doesn't fit is refused, at its line" {
  expect refusal_of("@@ -2 +2 @@\n-b\n+x\n") is none
  expect refusal_of("@@ -2 +2 @@\n-c\n+x\n") == (:does_not_fit, 2)
  expect refusal_of("@@ -2 +2 @@\n-b\n\\ No newline at end of file\n+x\n") == (:does_not_fit, 2)
  expect refusal_of("@@ -2 +2 @@\n-b\n+x") == (:cut_short, 3)
  expect refusal_of("@@ -2 +2 @@\n-b\n") == (:cut_short, 3)
  expect refusal_of("@@ -2 +2 @@\n-b\n-c\n") == (:bad_line, 3)
  expect refusal_of("@@ -2 +2 @@\n+x\n+y\n") == (:bad_line, 3)
  expect refusal_of("@@ -2 +2 @@\n*b\n") == (:bad_line, 2)
  expect refusal_of("@@ -2 +2 @@\n-b\n+x\n+y\n") == (:bad_header, 4)
  expect refusal_of("@@ -0 +1 @@\n") == (:bad_header, 1)
  expect refusal_of("@@ -1,99999999999999999999 +1 @@\n") == (:bad_header, 1)
  expect refusal_of("@@ -2 +3 @@\n-b\n+x\n") == (:misplaced, 1)
  expect refusal_of("@@ -9000000000000 +9000000000000 @@\n-b\n+x\n") == (:misplaced, 1)
  expect refusal_of("@@ -2 +2 @@\n-b\n+x\n@@ -1 +1 @@\n-a\n+y\n") == (:misplaced, 4)
}

test "something else isn't taken for a report" {
  text = each("", "hello\n", "--- a\n+++ b\n@@ -1 +1 @@\n-a\n+b\n")
  expect apply("a\n", text) fails Refusal { problem: :not_a_report, at: 0 }
}

const sample_old = "1\n2\n3\n4\n5\n6\n7\n8\n9"
const sample_new = "0\n1\n2\n3\n4\n5\n6\n7\n8\nnine"

test "an old file that differs far from any change is refused" {
  report_bytes = report_of(sample_old, sample_new, context: 1)
  expect apply(sample_old.replace("5", "x"), report_bytes) fails Refusal {
    problem: :wrong_old_file,
    at: 0,
  }
}

test "a report that's cut short anywhere is refused" {
  report_bytes = report_of(sample_old, sample_new, context: 1)
  for size in 0..report_bytes.size {
    expect apply(sample_old, report_bytes[..size]) fails Refusal { .. }
  }
}

test "a damaged byte never gives a wrong file" (byte: u8) {
  report_bytes = report_of(sample_old, sample_new, context: 1)
  for at in 0..report_bytes.size {
    var damaged = copy report_bytes
    damaged[at] = byte
    result = apply(sample_old, damaged) catch _ { continue }
    expect result == sample_new.bytes
  }
}

fn outcome(before: [u8], text: [u8]) -> Outcome {
  :made(apply(before, text) catch e { return :refused(e.problem, e.line_number(text)) })
}

test "any damage gets the plain version's words and line" (damage: Damage) {
  text = report_of(sample_old, "5\n6\n7\n1\n2\n3\n4\n8\nnine", context: each(0, 1))
  for at in 0..text.size {
    damaged = damage.done_to(text, at)
    expect outcome(sample_old, damaged) == plain_patch.outcome(sample_old, damaged)
  }
}
