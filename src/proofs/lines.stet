// Facts about lines.
part of lines

pub proof fn ends_step(bytes: [u8], at: Int) {
  require 0 <= at
  claim ends_before(bytes, at + 1) == ends_before(bytes, at) + Int(bytes.get(at) == '\n')
}

pub proof fn ends_rise(bytes: [u8], a: Int, b: Int) {
  about ends_before(bytes, a), ends_before(bytes, b)

  require a <= b
  decreases b - a

  claim 0 <= ends_before(bytes, b) - ends_before(bytes, a) <= b - a

  if a < b { ends_rise(bytes, a, b - 1) }
}

// Two texts have as many LFs in a stretch where they agree.
pub proof fn ends_alike(a: [u8], a_at: Int, b: [u8], b_at: Int, size: Int) {
  require 0 <= size, 0 <= a_at <= a.size - size, 0 <= b_at <= b.size - size
  require every k in 0..size { a[a_at + k] == b[b_at + k] }
  decreases size
  claim ends_before(a, a_at + size) - ends_before(a, a_at)
    == ends_before(b, b_at + size) - ends_before(b, b_at)

  if size > 0 { ends_alike(a, a_at, b, b_at, size - 1) }
}

pub proof fn no_ends(bytes: [u8], a: Int, b: Int) {
  require 0 <= a <= b
  require every k in a..b { bytes.get(k) != '\n' }
  decreases b - a
  claim ends_before(bytes, a) == ends_before(bytes, b)

  if a < b { no_ends(bytes, a, b - 1) }
}

pub proof fn end_is_first(bytes: [u8], at: Int) {
  require 0 <= at <= bytes.size
  decreases bytes.size - at
  claim every k in at..end_from(bytes, at) - 1 { bytes[k] != '\n' }
  claim end_from(bytes, at) == bytes.size or bytes[end_from(bytes, at) - 1] == '\n'

  if at < bytes.size { end_is_first(bytes, at + 1) }
}

pub proof fn end_is(bytes: [u8], at: Int, end: Int) {
  require 0 <= at <= end <= bytes.size
  require every k in at..end - 1 { bytes[k] != '\n' }
  require end == bytes.size or (at < end and bytes[end - 1] == '\n')
  claim end_from(bytes, at) == end
}

// A line starts just after as many LFs as there are lines before it, unless there are too few.
pub proof fn start_is_after_ends(bytes: [u8], line: Int) {
  require 0 <= line
  decreases line

  spec at = start_of(bytes, line)
  claim (is_line_start(bytes, at) and ends_before(bytes, at) == line)
    or (at == bytes.size and ends_before(bytes, at) < line)

  if line > 0 {
    start_is_after_ends(bytes, line - 1)
    above = start_of(bytes, line - 1)
    end_is_first(bytes, above)
  }
}

pub proof fn start_by_ends(bytes: [u8], line: Int, at: Int) {
  require 0 <= at <= bytes.size
  claim (start_of(bytes, line) <= at) == (line <= ends_before(bytes, at) or at == bytes.size)
  claim if line > ends_before(bytes, at) { start_of(bytes, line) >= at }
}

pub proof fn starts_rise(bytes: [u8], a: Int, b: Int) {
  about start_of(bytes, a), start_of(bytes, b)

  require a <= b
  decreases b - a

  claim start_of(bytes, a) <= start_of(bytes, b)

  if a < b { starts_rise(bytes, a, b - 1) }
}

pub proof fn start_at_boundary(bytes: [u8], at: Int) {
  require is_boundary(bytes, at)
  claim start_of(bytes, lines_before(bytes, at)) == at

  line = lines_before(bytes, at)
  start_by_ends(bytes, line, at)
  if at > 0 {
    start_by_ends(bytes, line, at - 1)
    ends_step(bytes, at - 1)
  }
}

// A slice has the file's own lines, apart from its first and its last.
pub proof fn start_in_slice(bytes: [u8], at: Int, end: Int, lines: Int) {
  require 0 <= at <= end <= bytes.size
  require lines > 0 or (lines == 0 and is_line_start(bytes, at))
  claim at + start_of(bytes[at..end], lines)
    == min(start_of(bytes, ends_before(bytes, at) + lines), end)

  (slice, line) = (bytes[at..end], ends_before(bytes, at) + lines)
  found = start_of(slice, lines)
  start_by_ends(slice, lines, found)
  ends_alike(slice, 0, bytes, at, found)
  start_by_ends(bytes, line, at + found)
  if found > 0 {
    start_by_ends(slice, lines, found - 1)
    ends_alike(slice, 0, bytes, at, found - 1)
    start_by_ends(bytes, line, at + found - 1)
  } else if lines == 0 {
    start_at_boundary(bytes, at)
  }
}

pub proof fn ends_in_slice(bytes: [u8], at: Int, end: Int, size: Int) {
  require 0 <= at <= end <= bytes.size, 0 <= size <= end - at
  claim ends_before(bytes[at..end], size) == ends_before(bytes, at + size) - ends_before(bytes, at)
}

// No line starts in `a..b`.
pub proof fn no_starts(bytes: [u8], a: Int, b: Int) {
  require 0 < a <= b <= bytes.size
  require every k in a - 1..b - 1 { bytes[k] != '\n' }
  claim lines_before(bytes, a) == lines_before(bytes, b)
}

pub proof fn few_lines(bytes: [u8], at: Int) {
  require 0 <= at <= bytes.size
  claim lines_before(bytes, at) <= at
}

// A slice that begins with a line has the file's own lines, apart from its last.
pub proof fn start_in_lines(bytes: [u8], first: Int, end: Int, lines: Int) {
  spec at = start_of(bytes, first)

  require 0 <= first, at <= end <= bytes.size, 0 <= lines

  claim at + start_of(bytes[at..end], lines) == min(start_of(bytes, first + lines), end)

  start_is_after_ends(bytes, first)
  if at < bytes.size { start_in_slice(bytes, at, end, lines) }
}

pub proof fn texts_join(bytes: [u8], a: Int, b: Int, c: Int) {
  require a <= b <= c
  claim text_of(bytes, a, b) + text_of(bytes, b, c) == text_of(bytes, a, c)
}

pub proof fn line_in_text(bytes: [u8], first: Int, end: Int, line: Int) {
  require 0 <= first <= line < end
  claim line_of(text_of(bytes, first, end), line - first) == line_of(bytes, line)

  start_in_lines(bytes, first, start_of(bytes, end), line - first)
  start_in_lines(bytes, first, start_of(bytes, end), line - first + 1)
}

// Whether the file has this text at the start of a line.
pub spec fn is_at_line(bytes: [u8], line: Int, text: [u8]) -> Bool {
  line >= 0 and bytes[start_of(bytes, line)..].starts_with(text)
}

// If such a text is cut after an LF, its first part is some of the file's lines.
pub proof fn lines_up_to(bytes: [u8], first: Int, text: [u8], size: Int) {
  spec end = first + ends_before(text, size)

  require is_at_line(bytes, first, text), is_line_start(text, size)

  claim start_of(bytes, end) == start_of(bytes, first) + size
  claim text_of(bytes, first, end) == text[..size]

  at = start_of(bytes, first)
  start_is_after_ends(bytes, first)
  ends_in_slice(bytes, at, at + text.size, size)
  if size > 0 { start_at_boundary(bytes, at + size) }
}

// The rest of the text is the next lines.
pub proof fn lines_after(bytes: [u8], first: Int, text: [u8], size: Int) {
  spec done = lines_before(text, size)

  require is_boundary(text, size)

  claim line_count(text[size..]) == line_count(text) - done
  claim if is_at_line(bytes, first, text) { is_at_line(bytes, first + done, text[size..]) }

  if size < text.size and is_at_line(bytes, first, text) { lines_up_to(bytes, first, text, size) }
}

// The line that has the byte at `at` is the last to start before its end.
pub proof fn one_more_line(bytes: [u8], at: Int) {
  spec end = end_from(bytes, at)

  require 0 <= at < bytes.size

  claim is_boundary(bytes, end) and lines_before(bytes, end) == ends_before(bytes, at) + 1
}

pub proof fn count_in_start(bytes: [u8], size: Int) {
  require 0 <= size <= bytes.size
  claim line_count(bytes[..size]) == lines_before(bytes, size)
  claim ends_before(bytes[..size], size) == ends_before(bytes, size)
}

pub proof fn end_in_slice(bytes: [u8], at: Int, end: Int) {
  require 0 <= at <= end <= bytes.size
  claim at + end_from(bytes[at..end], 0) == min(end_from(bytes, at), end)

  end_is_first(bytes, at)
}

// What a line looks like. Only the last can lack an LF, and those after it are empty.
pub proof fn line_shape(bytes: [u8], line: Int) {
  spec text = line_of(bytes, line)

  require line >= 0

  claim text.is_empty() == (line >= line_count(bytes)) and (text.is_empty() or is_line(text))
  claim text.ends_with("\n") == (line < ends_before(bytes, bytes.size))
  claim text.ends_with("\n") or start_of(bytes, line + 1) == bytes.size
  claim bytes[start_of(bytes, line)..] == text + bytes[start_of(bytes, line + 1)..]

  (at, end) = (start_of(bytes, line), start_of(bytes, line + 1))
  prove end == end_from(bytes, at)
  start_is_after_ends(bytes, line)
}

// A text that starts where a line does is that line, if it ends as one.
pub proof fn line_is(bytes: [u8], line: Int, text: [u8]) {
  require is_at_line(bytes, line, text), text.is_empty() or is_line(text)
  require text.ends_with("\n") or start_of(bytes, line) + text.size == bytes.size
  claim line_of(bytes, line) == text
    and start_of(bytes, line + 1) == start_of(bytes, line) + text.size
}

// A slice that begins with a line has `count` whole lines just if the file has them there.
pub proof fn skip_lines(bytes: [u8], first: Int, end: Int, count: Int) {
  spec at = start_of(bytes, first)
  spec has_them = count <= ends_before(bytes[at..end], end - at)

  require 0 <= first, at <= end <= bytes.size, 0 <= count

  claim has_them == (count == 0 or first + count <= ends_before(bytes, end))
  claim if has_them {
    at + start_of(bytes[at..end], count) == start_of(bytes, first + count)
  }

  start_is_after_ends(bytes, first)
  start_in_lines(bytes, first, end, count)
  start_by_ends(bytes, first + count, end)
}

pub proof fn counts_rise(bytes: [u8], at: Int) {
  claim if 0 <= at <= bytes.size { lines_before(bytes, at) <= line_count(bytes) }
}
