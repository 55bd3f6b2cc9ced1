import ./plain_csv

fn expect_plain_rows(text: [u8], delimiter: Delimiter) {
  plain = plain_csv.parse(text, delimiter)
  var fields = Fields.new(), at: Size = 0
  var line = 1 + skip_empty_lines(text, edit at)
  for row in plain.rows {
    expect (at, line) == (row.at, row.line)
    at = fields.read(text, at, delimiter)
    expect fields.values() == row.values
    line += fields.lines + skip_empty_lines(text, edit at)
  }

  if plain.broken is some((row, message)) {
    expect (at, line) == (row.at, row.line)
    _ = fields.read(text, at, delimiter) catch problem {
      expect problem.message == message
      return
    }

    panic("the row should have been refused")
  }

  expect at == text.size
}

test "every short text is read as the plain version reads it" {
  plain_csv.each_short_text(7, text => expect_plain_rows(text, ','))
}

test "values of any length are read as the plain version reads them, with any delimiter" {
  for size in 0..140 {
    long = "x".repeat(size)
    text = "{long};\"{long}\"\"\n;{long}\";{long}\r\n{long},\";\"{long}\"\n\"{long}"
    expect_plain_rows(text, ';')
  }
}

test "a delimiter is tab, or one ASCII character that has no other meaning" {
  expect parse_delimiter("tab") == '\t'
  for text in [",", ";", "\t", " ", "t", "\u{7f}"] { expect parse_delimiter(text) == text[0] }
  for text in ["", "\"", "\r", "\n", ",,", "TAB", `\t`, "é"] {
    expect parse_delimiter(text) is none
  }

  expect parse_delimiter([128]) is none
}

expect shown("7.0") == "7.0" and shown("é;'#") == "é;'#"
expect ["", "a b", "a,b", "a=b"].all(value => shown(value) == "\"{value}\"")
expect shown("\"\\\n\r\t\u{0}\u{1b}\u{7f}é") == `"\"\\\n\r\t\000\033\177é"`
