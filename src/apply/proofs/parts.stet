// Shows that each step through a part is one that the format takes.
part of parts

// Whether applying the part has made these bytes, `at` bytes into its hunks and `old_at` into its
// old text.
spec fn has_reached(
  texts: Texts,
  part: Part,
  made: [u8],
  at: Int,
  old_at: Int,
  now: Progress,
) -> Bool {
  opaque

  (before, start) = (texts.before, part.start)
  not texts.are_known
    or (now.old_line >= 0
      and start_of(before, now.old_line) == start_of(before, start.old_line) + old_at
      and format.leads(
        before,
        texts.from(start.report_at),
        start.progress(),
        made,
        texts.from(start.report_at + at),
        now,
      ))
}

proof fn start_part(texts: Texts, part: Part) {
  claim has_reached(texts, part, [], 0, 0, part.start.progress())
}

proof fn pass_header(
  texts: Texts,
  part: Part,
  old_text: [u8],
  hunks: [u8],
  ends_report: Bool,
  made: [u8],
  at: Int,
  old_at: Int,
  now: Progress,
  next: Progress,
) {
  spec (end, count) = (end_from(hunks, at), next.old_line - now.old_line)
  spec size = start_of(old_text[old_at..], count)

  require texts.have(part, old_text, hunks, ends_report),
    has_reached(texts, part, made, at, old_at, now)
  require 0 <= at < hunks.size, 0 <= old_at <= old_text.size, not now.is_in_hunk()
  require format.header_of(hunks[at..end]) == some(next), next.new_line - now.new_line == count
  require 0 <= count <= ends_before(old_text[old_at..], old_text.size - old_at)

  claim has_reached(texts, part, made + old_text[old_at..old_at + size], end, old_at + size, next)

  if texts.are_known {
    (before, rest) = (texts.before, texts.from(part.start.report_at + at))
    old_end = start_of(before, part.end.old_line)
    prove old_text[old_at..] == before[start_of(before, now.old_line)..old_end]
    lines.skip_lines(before, now.old_line, old_end, count)
    lines.end_is_first(hunks, at)
    format.lead_by_header(before, rest, now, hunks[at..end], next)
    prove text_of(before, now.old_line, next.old_line) == old_text[old_at..old_at + size]
  }
}

proof fn pass_line(
  texts: Texts,
  part: Part,
  old_text: [u8],
  hunks: [u8],
  ends_report: Bool,
  made: [u8],
  at: Int,
  old_at: Int,
  now: Progress,
  mark: u8,
  line: [u8],
) {
  spec (size, old_size) = (marked(mark, line).size, if mark == '+' { 0 } else { line.size })

  require texts.have(part, old_text, hunks, ends_report),
    has_reached(texts, part, made, at, old_at, now)
  require 0 <= at <= hunks.size - size,
    hunks[at..at + size] == marked(mark, line),
    lines.is_line(line)
  require mark is ' ' | '-' | '+', mark == '+' or now.old_left > 0, mark == '-' or now.new_left > 0
  require 0 <= old_at <= old_text.size
  require mark == '+'
    or (old_text[old_at..].starts_with(line)
      and (line.ends_with("\n") or old_at + line.size == old_text.size))

  claim has_reached(
    texts,
    part,
    made + format.kept_part(mark, line),
    at + size,
    old_at + old_size,
    now.after(mark),
  )

  if texts.are_known {
    (before, rest) = (texts.before, texts.from(part.start.report_at + at))
    if mark != '+' { lines.line_is(before, now.old_line, line) }

    format.lead_by_line(before, rest, now, mark, line)
  }
}

proof fn finish_part(
  texts: Texts,
  part: Part,
  old_text: [u8],
  hunks: [u8],
  ends_report: Bool,
  made: [u8],
  old_at: Int,
  now: Progress,
) {
  spec end = part.end.progress()

  require texts.have(part, old_text, hunks, ends_report), 0 <= old_at <= old_text.size
  require has_reached(texts, part, made, hunks.size, old_at, now)
  require now.old_left == end.old_left, now.new_left == end.new_left
  require 0 <= end.old_line - now.old_line == end.new_line - now.new_line
  require end.old_line == now.old_line
    or (not now.is_in_hunk() and (ends_report or old_text.ends_with("\n")))

  claim texts.lead(part.start, made + old_text[old_at..], part.end)

  if texts.are_known {
    (before, rest) = (texts.before, texts.from(part.end.report_at))
    if end != now {
      lines.start_is_after_ends(before, end.old_line)
      format.lead_by_kept_lines(before, rest, now, end)
    }
  }
}

// Whether each piece is what the report makes of its part.
pub spec fn Texts.make(self, parts: [Part], pieces: [List<u8>]) -> Bool {
  parts.size == pieces.size and every k, part in parts { @lead(part.start, pieces[k], part.end) }
}

pub proof fn lead_nowhere(texts: Texts, cut: Cut) {
  claim texts.lead(cut, [], cut)

  format.lead_nowhere(texts.before, texts.from(cut.report_at), cut.progress())
}

// Parts that follow one another add their pieces to what was made before them.
pub proof fn lead_through(
  texts: Texts,
  start: Cut,
  made: [u8],
  middle: Cut,
  parts: [Part],
  pieces: [List<u8>],
  end: Cut,
) {
  require texts.lead(start, made, middle),
    are_chained(parts, middle, end),
    texts.make(parts, pieces)
  decreases parts.size
  claim texts.lead(start, made + concatenated(pieces), end)

  if texts.are_known and parts.last() is some(last) {
    (count, so_far) = (parts.size - 1, made + concatenated(pieces[..parts.size - 1]))
    lead_through(texts, start, made, middle, parts[..count], pieces[..count], last.start)
  }
}
