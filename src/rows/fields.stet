// Splits one row of CSV into its values, and prints a value.
//
// lib/csv won't do here, since it takes only UTF-8, and has other rules for CRs and quotes.
import ../newlines

pub type Delimiter = u8 where it < 128 and it is not '"' | '\r' | '\n'

pub fn parse_delimiter(text: [u8]) -> Delimiter? {
  if text == "tab".bytes { return '\t' }
  [byte] = text else return none
  Delimiter.of(byte)
}

pub table Malformed | message: Str {
  unclosed_quote    | "a quote is never closed"
  text_after_quote  | "there's text after a closing quote"
}

// A row's values, without their quotes. `lines` is how many lines it took up.
pub type Fields { bytes: List<u8> = [], starts: List<Size> = [0], pub readonly lines: Size = 0 }

pub fn Fields.new() -> Fields { Fields {} }

pub inline fn Fields.count(self) -> Size { @starts.size - 1 }

pub inline fn Fields.value(self, column: Int) -> [u8] {
  @bytes[@starts[column]..@starts[column + 1]]
}

pub fn Fields.values(self) -> List<List<u8>> { List.filled_by(@count(), k => copy @value(k)) }

// Takes the values of the row at `start`, and returns where the next line starts.
pub simd fn Fields.read(edit self, text: [u8], start: Size, delimiter: Delimiter) -> Size {
  @bytes.clear()
  @starts.truncate(1)
  @lines = 1
  var at = start
  loop {
    at = if text.get(at) == '"' { @add_quoted(text, at + 1) } else { @add(text, at, delimiter) }
    @starts.push(@bytes.size)
    if not ends_field(text, at, delimiter) { fail Malformed.text_after_quote }
    if text.get(at) != delimiter { return at + line_break_size(text, at) }
    at += 1
  }
}

// Adds a value that isn't quoted, and returns where it ends.
inline fn Fields.add(edit self, text: [u8], at: Size, delimiter: Delimiter) -> Size {
  var end = find_either(text, at, delimiter, '\n')
  if at < end < text.size and text[end] == '\n' and text[end - 1] == '\r' { end -= 1 }
  @bytes.extend(text[at..end])
  end
}

// Adds the value that follows an opening quote, and returns the position after its closing one.
inline fn Fields.add_quoted(edit self, text: [u8], start: Size) -> Size {
  var at = start
  loop {
    end = find_either(text, at, '"', '\n')
    if end == text.size { fail Malformed.unclosed_quote }
    if text[end] == '"' and text.get(end + 1) != '"' {
      @bytes.extend(text[at..end])
      return end + 1
    }

    @bytes.extend(text[at..end + 1])
    @lines += Int(text[end] == '\n')
    at = end + if text[end] == '"' { 2 } else { 1 }
  }
}

pub inline fn ends_field(text: [u8], at: Size, delimiter: Delimiter) -> Bool {
  at == text.size or text[at] == delimiter or line_break_size(text, at) > 0
}

// Returns 0 if there's no LF or CRLF at `at`.
inline fn line_break_size(text: [u8], at: Size) -> Size {
  if text.get(at) == '\n' { return 1 }
  if text.get(at) == '\r' and text.get(at + 1) == '\n' { 2 } else { 0 }
}

// Moves `at` past any empty lines, and returns how many there were.
pub inline fn skip_empty_lines(text: [u8], edit at: Size) -> Size {
  var lines: Size = 0
  while line_break_size(text, at) > 0 {
    at += line_break_size(text, at)
    lines += 1
  }

  lines
}

// Returns the text's size if it has neither byte from `start` on.
pub inline fn find_either(text: [u8], start: Size, first: u8, second: u8) -> Size {
  for at in start..text.size by 64 {
    mask = newlines.mask_of(text, at, first) | newlines.mask_of(text, at, second)
    if mask != 0 { return at + mask.trailing_zeros() }
  }

  text.size
}

// Adds a name or a value as it's printed.
pub fn show(edit text: List<u8>, value: [u8]) {
  if not value.is_empty() and value.find_in(needs_quotes) is none { return text.extend(value) }
  text.push('"')
  for byte in value {
    match byte {
      '"' | '\\' => text.extend(['\\', byte])
      '\n' => text.extend(`\n`)
      '\r' => text.extend(`\r`)
      '\t' => text.extend(`\t`)
      0..=31 | 127 => text.extend(['\\', '0' + byte / 64, '0' + byte / 8 % 8, '0' + byte % 8])
      else => text.push(byte)
    }
  }

  text.push('"')
}

const needs_quotes = ascii_set_where(byte => byte is 0..=' ' | ',' | '=' | '"' | '\\' | 127)

// The same, for a message.
pub fn shown(value: [u8]) -> Text {
  var text = List<u8>()
  show(edit text, value)
  text.utf8_lossy()
}
