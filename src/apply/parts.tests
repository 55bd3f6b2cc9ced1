import system { Disk, FakeDisk, Fs }
import unix { FileControl, FileInfo }
import ../diff/plain_diff { Pair }
import ./cuts { Cutter }

with Fs, Disk, FileInfo, FileControl = FakeDisk.new()

fn applied(part: Part, old_text: [u8], hunks: [u8], ends_report: Bool) -> List<u8> {
  apply(
    part,
    old_text,
    hunks,
    ends_report,
    proof_only(Texts { are_known: false, before: [], report: [] }),
  )
}

test "a report's parts make the new file, however small they are" (
  pair: Pair,
  context: u8,
  part_bytes: u8,
  part_lines: u8,
) {
  (before, after) = pair.files()
  text = plain_diff.report(before, after, context % 5)
  hunks = text[(text.find_bytes("@@ -") else text.size)..]
  input = Source.held(copy hunks)
  var cutter = Cutter.new(input, 0, 3 * Int(part_bytes) + 1), made = List<u8>()
  cutter.skim(hunks.size, Int(part_lines) + 1)
  lines = before.split_inclusive('\n')
  for part in cutter.take_parts(lines.size, _ => Int(part_lines) + 1) {
    (start, end) = (part.start, part.end)
    old_text = concat(lines[start.old_line..end.old_line])
    ends_report = end.report_at == hunks.size
    made.extend(applied(part, old_text, hunks[start.report_at..end.report_at], ends_report))
  }

  expect made == after
}

test "a part that doesn't lead to its second cut is refused" {
  start = Cut { report_at: 0, old_line: 0, new_line: 0 }
  end = Cut { report_at: 0, old_line: 2, new_line: 1, new_left: 1 }
  expect applied(Part { start, end }, "a\nb\n", "@@ -2 +2 @@\n-b\n", false) == "a\n".bytes
  wrong = each(Cut { ..end, new_line: 2 }, Cut { ..end, new_left: 0 }, Cut { ..end, old_left: 1 })
  expect applied(Part { start, end: wrong }, "a\nb\n", "@@ -2 +2 @@\n-b\n", false) fails Unfit {}
}
