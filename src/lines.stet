// What a file's lines are, for claims to use. None of this runs.
//
// A line ends after an LF, or at the end of the file. Lines count from 0.
part proofs/lines

// Where the line that has the byte at `at` ends.
pub spec fn end_from(bytes: [u8], at: Int) -> Int {
  opaque

  decreases bytes.size - at
  claim min(at + 1, bytes.size) <= result <= bytes.size and 0 <= result

  if at >= bytes.size { return bytes.size }
  if at >= 0 and bytes[at] == '\n' { at + 1 } else { end_from(bytes, at + 1) }
}

// Where a line starts. Those past the last one are empty, and start at the end of the file.
pub spec fn start_of(bytes: [u8], line: Int) -> Int {
  opaque

  decreases line
  claim 0 <= result <= bytes.size
  claim line > 0 or result == 0

  if line <= 0 { 0 } else { end_from(bytes, start_of(bytes, line - 1)) }
}

// The bytes of the lines in `first..end`.
pub spec fn text_of(bytes: [u8], first: Int, end: Int) -> [u8] {
  bytes[start_of(bytes, first)..max(start_of(bytes, first), start_of(bytes, end))]
}

pub spec fn line_of(bytes: [u8], line: Int) -> [u8] { text_of(bytes, line, line + 1) }

// How many LFs come before the position `at`.
pub spec fn ends_before(bytes: [u8], at: Int) -> Int {
  opaque

  decreases at
  claim 0 <= result <= max(at, 0)

  if at <= 0 { 0 } else { ends_before(bytes, at - 1) + Int(bytes.get(at - 1) == '\n') }
}

// How many lines there are in the bytes before `at`, if the last may be unfinished.
pub spec fn lines_before(bytes: [u8], at: Int) -> Int {
  ends_before(bytes, at) + Int(not is_line_start(bytes, at))
}

pub spec fn line_count(bytes: [u8]) -> Int { lines_before(bytes, bytes.size) }

pub spec fn is_line_start(bytes: [u8], at: Int) -> Bool {
  at == 0 or (0 < at <= bytes.size and bytes[at - 1] == '\n')
}

// Whether a line starts at `at`, or the file ends there.
pub spec fn is_boundary(bytes: [u8], at: Int) -> Bool {
  is_line_start(bytes, at) or at == bytes.size
}

// Whether the text isn't empty, and has no LF before its last byte.
pub spec fn is_line(text: [u8]) -> Bool {
  text.size > 0 and every k in 0..text.size - 1 { text[k] != '\n' }
}
