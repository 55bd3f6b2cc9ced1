// What reading one more line of a report does.
part of format

pub proof fn read_line(before: [u8], hunks: [u8], now: Progress) {
  require now.is_in_hunk()
  claim made_by(before, hunks, now)
    == if first_marked_line(hunks) is some((line, size)) and now.allows(before, hunks[0], line) {
      followed(kept_part(hunks[0], line), made_by(before, hunks[size..], now.after(hunks[0])))
    } else {
      none
    }
}

pub proof fn read_header(before: [u8], hunks: [u8], now: Progress) {
  spec size = end_from(hunks, 0)

  require not now.is_in_hunk(), hunks.size > 0

  claim made_by(before, hunks, now)
    == if header_of(hunks[..size]) is some(next) and now.can_skip_to(before, next) {
      followed(text_of(before, now.old_line, next.old_line), made_by(before, hunks[size..], next))
    } else {
      none
    }
}

pub proof fn read_end(before: [u8], now: Progress) {
  claim made_by(before, [], now)
    == if now.is_in_hunk() { none } else { some(before[start_of(before, now.old_line)..]) }
}

// Each byte that's made uses up one of the old file or the report.
pub proof fn makes_little(before: [u8], hunks: [u8], now: Progress) {
  decreases hunks.size
  claim if made_by(before, hunks, now) is some(made) {
    made.size <= before.size - start_of(before, now.old_line) + hunks.size
  }

  if hunks.is_empty() { return }
  if now.is_in_hunk() {
    if first_marked_line(hunks) is some((_, size)) {
      makes_little(before, hunks[size..], now.after(hunks[0]))
    }
  } else {
    size = end_from(hunks, 0)
    if header_of(hunks[..size]) is some(next) { makes_little(before, hunks[size..], next) }
  }
}

// A checksum's line has just one LF, at its end.
pub proof fn read_checksum(prefix: [u8], bytes: [u8], text: [u8]) {
  spec line = checksum.line_for(prefix, bytes)

  require prefix == checksum.old_prefix or prefix == checksum.new_prefix

  claim line.starts_with(prefix)
  claim text.starts_with(line)
    == (after_line(text) is not none and text[..end_from(text, 0)] == line)

  checksum.is_one_line(prefix, bytes)
  if text.starts_with(line) { lines.end_is(text, 0, line.size) }
}

// The same, of both checksums.
pub proof fn read_checksums(text: [u8], before: [u8], after: [u8]) {
  claim checksum.begin(text, before, after)
    == (after_line(text) is some(second)
      and after_line(second) is not none
      and text[..end_from(text, 0)] == checksum.line_for(checksum.old_prefix, before)
      and second[..end_from(second, 0)] == checksum.line_for(checksum.new_prefix, after))

  read_checksum(checksum.old_prefix, before, text)
  read_checksum(checksum.new_prefix, after, text[end_from(text, 0)..])
}

// A line as a hunk has it.
pub spec fn marked(mark: u8, line: [u8]) -> [u8] {
  if line.ends_with("\n") { [mark] + line } else { [mark] + line + "\n" + no_newline_mark }
}

// Whether `hunks` make `made`, and then whatever their last part `rest` does.
pub spec fn leads(
  before: [u8],
  hunks: [u8],
  now: Progress,
  made: [u8],
  rest: [u8],
  next: Progress,
) -> Bool {
  opaque

  if made_by(before, rest, next) is some(more) {
    made_by(before, hunks, now) == some(made + more)
  } else {
    true
  }
}

pub proof fn lead_nowhere(before: [u8], hunks: [u8], now: Progress) {
  claim leads(before, hunks, now, [], hunks, now)
}

pub proof fn lead_on(
  before: [u8],
  first: [u8],
  a: Progress,
  made: [u8],
  second: [u8],
  b: Progress,
  more: [u8],
  third: [u8],
  c: Progress,
) {
  require leads(before, first, a, made, second, b), leads(before, second, b, more, third, c)
  claim leads(before, first, a, made + more, third, c)
}

pub proof fn lead_by_line(before: [u8], hunks: [u8], now: Progress, mark: u8, line: [u8]) {
  spec rest = hunks[marked(mark, line).size..]

  require hunks.starts_with(marked(mark, line)), lines.is_line(line)
  require now.is_in_hunk(), now.allows(before, mark, line)

  claim leads(before, hunks, now, kept_part(mark, line), rest, now.after(mark))

  end = line.size + if line.ends_with("\n") { 1 } else { 2 }
  lines.end_is(hunks, 0, end)

  // A part may end just before the mark for a missing LF, but then the next can't be accepted.
  prove made_by(before, rest, now.after(mark)) is none or not rest.starts_with(no_newline_mark)
}

pub proof fn lead_by_header(
  before: [u8],
  hunks: [u8],
  now: Progress,
  header: [u8],
  next: Progress,
) {
  spec kept = text_of(before, now.old_line, next.old_line)

  require hunks.starts_with(header), lines.is_line(header), header_of(header) == some(next)
  require not now.is_in_hunk(), now.can_skip_to(before, next)

  claim leads(before, hunks, now, kept, hunks[header.size..], next)

  lines.end_is(hunks, 0, header.size)
}

// Unchanged lines between two hunks can be done a few at a time.
pub proof fn lead_by_kept_lines(before: [u8], hunks: [u8], now: Progress, next: Progress) {
  spec kept = text_of(before, now.old_line, next.old_line)

  require not now.is_in_hunk(), not next.is_in_hunk()
  require 0 <= next.old_line - now.old_line == next.new_line - now.new_line
  require hunks.is_empty() or now.can_skip_to(before, next)

  claim leads(before, hunks, now, kept, hunks, next)
}
