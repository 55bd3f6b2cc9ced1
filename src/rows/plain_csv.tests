// A slow and obvious reader of CSV, a byte at a time, which shares no code with the real one.

// `line` counts from 1, and `at` is the row's position in the file. A lone CR is one outside quotes
// that's followed by any byte but CR or LF.
pub data Row { at: Int, line: Int, values: List<List<u8>>, has_lone_cr: Bool = false }

// The rows before the first whose quotes are wrong, and then that row and what's wrong with it.
pub data Parsed { rows: List<Row>, broken: (Row, Text)? }

type State = between_rows | field_start | unquoted | quoted | after_quote

pub fn parse(file: [u8], delimiter: u8) -> Parsed {
  var rows = List<Row>(), row = Row { at: 0, line: 0, values: [] }, value = List<u8>()
  var state = State.between_rows, line = 1
  for at in (if file.starts_with("\u{feff}") { 3 } else { 0 })..file.size {
    byte = file[at]
    if state is not :quoted and file[at..].starts_with("\r\n") { continue }
    if state is :between_rows and byte != '\n' {
      row = Row { at, line, values: [] }
      state = :field_start
    }

    if byte == '\n' { line += 1 }
    if state is :between_rows { continue }
    if state is not :quoted and byte == '\r' {
      next = file[at..].first_where(other => other != '\r')
      if next is not none and next != '\n' { row.has_lone_cr = true }
    }

    if state is :quoted {
      if byte == '"' { state = :after_quote } else { value.push(byte) }
    } else if byte == delimiter or byte == '\n' {
      row.values.push(replace(edit value, []))
      if byte == '\n' { rows.push(row) }
      state = if byte == '\n' { :between_rows } else { :field_start }
    } else if state is :after_quote {
      if byte != '"' {
        return Parsed { rows, broken: (row, "there's text after a closing quote") }
      }

      value.push(byte)
      state = :quoted
    } else if state is :field_start and byte == '"' {
      state = :quoted
    } else {
      value.push(byte)
      state = :unquoted
    }
  }

  if state is :quoted {
    return Parsed { rows, broken: (row, "a quote is never closed") }
  }

  if state is not :between_rows { rows.push(Row { ..row, values: row.values + [value] }) }
  Parsed { rows, broken: none }
}

// Visits each text of up to `max_size` bytes that's made of those that matter, and one that
// doesn't.
pub fn each_short_text(max_size: Int, visit: fn([u8])) {
  for size in 0..=max_size {
    for number in 0..5.pow(size) {
      visit(List.filled_by(size, k => "a,\"\r\n".bytes[number / 5.pow(k) % 5]))
    }
  }
}
