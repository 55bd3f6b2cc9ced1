// Applies one part of a report. If a report's parts all fit, `patch.apply` would accept its hunks
// too, and make the same bytes.
import ./cuts { Cut, Part, Unfit }
import ./newlines
import ./report

// `old_text` and `hunks` are just what lies between the part's cuts.
pub simd fn apply(part: Part, old_text: [u8], hunks: [u8], ends_report: Bool) -> List<u8> {
  claim never panics

  // The old bytes in `copied..old_at` are unchanged, and are copied together at the next change.
  var made = List<u8>(), now = part.start, at: Size = 0, copied: Size = 0, old_at: Size = 0
  made.reserve(old_text.size + hunks.size)
  while at < hunks.size {
    invariant copied <= old_at <= old_text.size

    if now.old_left == 0 and now.new_left == 0 {
      end = newlines.line_end(hunks, at)
      header = cuts.parse_header(hunks[at..end], 0)
      old_at += newlines.size_of(old_text[old_at..], kept_lines(now, header)) else fail Unfit {}
      (now, at) = (copy header, end)
      continue
    }

    (mark, line) = next_marked_line(hunks, edit at)
    if mark != ' ' and copied < old_at { made.extend(old_text[copied..old_at]) }
    if mark == '+' {
      made.extend(line)
    } else {
      rest = old_text[old_at..].strip_prefix(line) else fail Unfit {}
      if now.old_left <= 0 or not (line.ends_with("\n") or rest.is_empty()) { fail Unfit {} }
      (now.old_line, now.old_left) = (now.old_line + 1, now.old_left - 1)
      old_at += line.size
    }

    if mark != ' ' { copied = old_at }
    if mark != '-' {
      if now.new_left <= 0 { fail Unfit {} }
      (now.new_line, now.new_left) = (now.new_line + 1, now.new_left - 1)
    }
  }

  if now.old_left != part.end.old_left or now.new_left != part.end.new_left { fail Unfit {} }
  if kept_lines(now, part.end) > 0 {
    is_in_hunk = now.old_left != 0 or now.new_left != 0
    if is_in_hunk or not (ends_report or old_text.ends_with("\n")) { fail Unfit {} }
  }

  made.extend(old_text[copied..])
  made
}

// Returns how many unchanged lines lead from one place to the other.
inline fn kept_lines(start: Cut, end: Cut) -> Int {
  lines = end.old_line - start.old_line
  if lines < 0 or end.new_line - start.new_line != lines { fail Unfit {} }
  lines
}

// Returns the mark on a hunk's next line, and the line as it is in its file.
inline fn next_marked_line(hunks: [u8], edit at: Size) -> (u8, [u8]) {
  (start, mark) = (at, hunks[at])
  var end = newlines.line_end(hunks, at)
  if mark is not (' ' | '-' | '+') or hunks[end - 1] != '\n' { fail Unfit {} }
  at = end
  if hunks.get(at) == '\\' and hunks[at..].starts_with(report.no_newline_mark) {
    (at, end) = (at + report.no_newline_mark.size, end - 1)
    if end == start + 1 { fail Unfit {} }
  }

  (mark, hunks[start + 1..end])
}
