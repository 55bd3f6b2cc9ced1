// Applies one part of a report. If a report's parts all fit, `patch.apply` would accept its hunks
// too, and make the same bytes.
part proofs/parts

import ../format { Progress, marked }
import ../lines { end_from, ends_before, start_of, text_of }
import ../newlines
import ../sent { concatenated }
import ../source { Source }
import ./cuts { Cut, Part, Unfit, are_chained }

// The old file and the report. Nothing is claimed of them unless `are_known`.
pub spec data Texts { are_known: Bool, before: List<u8>, report: List<u8> }

pub spec fn Texts.of(old_file: Source, report_file: Source) -> Texts {
  Texts {
    are_known: old_file.is_held() and report_file.is_held(),
    before: old_file.bytes(),
    report: report_file.bytes(),
  }
}

pub spec fn Texts.from(self, at: Int) -> [u8] { @report[at.clamp(0, @report.size)..] }

// Whether the report makes these bytes between two cuts.
pub spec fn Texts.lead(self, start: Cut, made: [u8], end: Cut) -> Bool {
  not @are_known
    or format.leads(
      @before,
      @from(start.report_at),
      start.progress(),
      made,
      @from(end.report_at),
      end.progress(),
    )
}

// Whether `old_text` and `hunks` are just what lies between the part's cuts.
pub spec fn Texts.have(self, part: Part, old_text: [u8], hunks: [u8], ends_report: Bool) -> Bool {
  not @are_known
    or (part.start.old_line <= part.end.old_line <= lines.line_count(@before)
      and old_text == text_of(@before, part.start.old_line, part.end.old_line)
      and part.start.report_at <= part.end.report_at <= @report.size
      and hunks == @report[part.start.report_at..part.end.report_at]
      and ends_report == (part.end.report_at == @report.size))
}

pub simd fn apply(
  part: Part,
  old_text: [u8],
  hunks: [u8],
  ends_report: Bool,
  texts: ProofOnly<Texts>,
) -> List<u8> {
  proved require texts.have(part, old_text, hunks, ends_report)
  claim never panics
  claim if succeeds { texts.lead(part.start, result, part.end) }

  // The old bytes in `copied..old_at` are unchanged, and are copied together at the next change.
  var made = List<u8>(), now = part.start, at: Size = 0, copied: Size = 0, old_at: Size = 0
  made.reserve(old_text.size + hunks.size)
  proof start_part(texts, part)
  while at < hunks.size {
    invariant copied <= old_at <= old_text.size and at <= hunks.size
    invariant has_reached(texts, part, made + old_text[copied..old_at], at, old_at, now.progress())

    spec (so_far, was_at, old_was_at, was) =
      (made + old_text[copied..old_at], at, old_at, now.progress())
    if now.old_left == 0 and now.new_left == 0 {
      end = newlines.line_end(hunks, at)
      header = cuts.parse_header(hunks[at..end], 0)
      old_at += newlines.size_of(old_text[old_at..], kept_lines(now, header)) else fail Unfit {}
      (now, at) = (copy header, end)
      proof pass_header(
        texts,
        part,
        old_text,
        hunks,
        ends_report,
        so_far,
        was_at,
        old_was_at,
        was,
        now.progress(),
      )
      prove made + old_text[copied..old_at] == so_far + old_text[old_was_at..old_at]
      continue
    }

    (mark, line) = next_marked_line(hunks, edit at)
    if mark != ' ' and copied < old_at { made.extend(old_text[copied..old_at]) }
    if mark == '+' {
      made.extend(line)
    } else {
      rest = old_text[old_at..].strip_prefix(line) else fail Unfit {}
      if now.old_left <= 0 or not (line.ends_with("\n") or rest.is_empty()) { fail Unfit {} }
      (now.old_line, now.old_left) = (now.old_line + 1, now.old_left - 1)
      old_at += line.size
    }

    if mark != ' ' { copied = old_at }
    if mark != '-' {
      if now.new_left <= 0 { fail Unfit {} }
      (now.new_line, now.new_left) = (now.new_line + 1, now.new_left - 1)
    }

    proof pass_line(
      texts, part, old_text, hunks, ends_report, so_far, was_at, old_was_at, was, mark, line,
    )
    prove now.progress() == was.after(mark)
    prove made + old_text[copied..old_at] == so_far + format.kept_part(mark, line)
  }

  if now.old_left != part.end.old_left or now.new_left != part.end.new_left { fail Unfit {} }
  if kept_lines(now, part.end) > 0 {
    is_in_hunk = now.old_left != 0 or now.new_left != 0
    if is_in_hunk or not (ends_report or old_text.ends_with("\n")) { fail Unfit {} }
  }

  spec so_far = made + old_text[copied..old_at]
  proof finish_part(texts, part, old_text, hunks, ends_report, so_far, old_at, now.progress())
  made.extend(old_text[copied..])
  prove made == so_far + old_text[old_at..]
  made
}

// Returns how many unchanged lines lead from one place to the other.
inline fn kept_lines(start: Cut, end: Cut) -> Int {
  count = end.old_line - start.old_line
  if count < 0 or end.new_line - start.new_line != count { fail Unfit {} }
  count
}

// Returns the mark on a hunk's next line, and the line as it is in its file.
inline fn next_marked_line(hunks: [u8], edit at: Size) -> (u8, [u8]) {
  require at < hunks.size
  claim if succeeds { result.0 is ' ' | '-' | '+' and lines.is_line(result.1) }
  claim if succeeds {
    old at < at <= hunks.size and hunks[old at..at] == marked(result.0, result.1)
  }

  (start, mark) = (at, hunks[at])
  var end = newlines.line_end(hunks, at)
  if mark is not (' ' | '-' | '+') or hunks[end - 1] != '\n' { fail Unfit {} }
  at = end
  if hunks.get(at) == '\\' and hunks[at..].starts_with(format.no_newline_mark) {
    (at, end) = (at + format.no_newline_mark.size, end - 1)
    if end == start + 1 { fail Unfit {} }
  }

  (mark, hunks[start + 1..end])
}
