// What a report means, for claims to use. None of this runs, though code uses its constants.
part proofs/format, proofs/headers

import ./checksum
import ./lines { end_from, ends_before, line_of, start_of, text_of }

// Follows a line that has no LF in its file, and is given one in the report.
pub const no_newline_mark = "\\ No newline at end of file\n"

pub const moved_prefix = "# moved "

// The file that a report turns the old one into, or none if it has to be refused.
pub spec fn rebuilt(before: [u8], text: [u8]) -> [u8]? {
  opaque

  body = try after_line(try after_line(text))
  made = try made_by(before, try hunks_in(body), Progress {})
  if checksum.begin(text, before, made) { made } else { none }
}

pub spec fn after_line(text: [u8]) -> [u8]? {
  end = end_from(text, 0)
  if text.get(end - 1) == '\n' { text[end..] } else { none }
}

// What follows the list of moves and the two names. A report of no changes has none of those.
pub spec fn hunks_in(body: [u8]) -> [u8]? {
  if body.is_empty() { body } else { after_names(body) }
}

pub spec fn after_names(text: [u8]) -> [u8]? {
  decreases text.size
  claim if result is some(rest) { rest.size <= text.size }

  rest = try after_line(text)
  if text.starts_with(moved_prefix) { return after_names(rest) }
  if text.starts_with("--- ") and rest.starts_with("+++ ") { after_line(rest) } else { none }
}

// How many lines of each file are done, and how many more the current hunk has.
pub spec data Progress {
  old_line: Int = 0,
  new_line: Int = 0,
  old_left: Int = 0,
  new_left: Int = 0,
}

pub spec fn Progress.is_in_hunk(self) -> Bool { @old_left != 0 or @new_left != 0 }

// The rest of the new file, if `hunks` is the rest of the report.
pub spec fn made_by(before: [u8], hunks: [u8], now: Progress) -> [u8]? {
  opaque

  decreases hunks.size

  if hunks.is_empty() {
    return if now.is_in_hunk() { none } else { before[start_of(before, now.old_line)..] }
  }

  if now.is_in_hunk() {
    (line, size) = try first_marked_line(hunks)
    if not now.allows(before, hunks[0], line) { return none }
    return kept_part(hunks[0], line) + try made_by(before, hunks[size..], now.after(hunks[0]))
  }

  size = end_from(hunks, 0)
  next = try header_of(hunks[..size])
  if not now.can_skip_to(before, next) { return none }
  text_of(before, now.old_line, next.old_line) + try made_by(before, hunks[size..], next)
}

// A hunk's next line as it is in its file, and how much of the report it takes up.
pub spec fn first_marked_line(hunks: [u8]) -> ([u8], Int)? {
  claim if result is some((_, size)) { 0 < size <= hunks.size }

  end = end_from(hunks, 0)
  if end < 2 or hunks[end - 1] != '\n' { return none }
  if hunks[end..].starts_with(no_newline_mark) {
    (hunks[1..end - 1], end + no_newline_mark.size)
  } else {
    (hunks[1..end], end)
  }
}

// Whether the hunk has room for this line, and the old file has it here unless it's added.
pub spec fn Progress.allows(self, before: [u8], mark: u8, line: [u8]) -> Bool {
  mark is ' ' | '-' | '+'
    and (mark == '+' or (@old_left > 0 and line == line_of(before, @old_line)))
    and (mark == '-' or @new_left > 0)
}

pub spec fn Progress.after(self, mark: u8) -> Progress {
  (olds, news) = (Int(mark != '+'), Int(mark != '-'))
  Progress {
    old_line: @old_line + olds,
    new_line: @new_line + news,
    old_left: @old_left - olds,
    new_left: @new_left - news,
  }
}

// What a marked line adds to the new file.
pub spec fn kept_part(mark: u8, line: [u8]) -> [u8] {
  if mark == '-' { [] } else { line }
}

// Whether a hunk can start there, after some whole unchanged lines.
pub spec fn Progress.can_skip_to(self, before: [u8], next: Progress) -> Bool {
  0 <= next.old_line - @old_line == next.new_line - @new_line
    and (next.old_line == @old_line or next.old_line <= ends_before(before, before.size))
}

// Reads a line such as "@@ -1,2 +1,3 @@".
pub spec fn header_of(line: [u8]) -> Progress? {
  opaque

  claim result is none or (line.starts_with("@") and line.ends_with("\n"))

  ranges = try (try line.strip_prefix("@@ -")).strip_suffix(" @@\n")
  (old_range, rest) = ranges.cut(' ')
  (old_line, old_left) = try range_of(old_range)
  (new_line, new_left) = try range_of(try (try rest).strip_prefix("+"))
  Progress { old_line, new_line, old_left, new_left }
}

// A number may have any number of leading zeros. But one more in a run of this many never changes
// what a header means, since a number that has them anywhere else is too large.
pub const many_zeros = "0000000000000000000"

// A header has no more bytes than this, apart from its zeros.
pub const max_header_signs = 100

// How many lines come before a range, and how many it has.
pub spec fn range_of(text: [u8]) -> (Int, Int)? {
  opaque

  (first, size_digits) = text.cut(',')
  number = try first.parse_digits(10)
  size = if size_digits is some(digits) { try digits.parse_digits(10) } else { 1 }
  at = if size == 0 { number } else { number - 1 }
  if 0 <= at <= Size.largest() - size { (at, size) } else { none }
}

// `start` and then `rest`, if there is one.
pub spec fn followed(start: [u8], rest: [u8]?) -> [u8]? { start + try rest }
