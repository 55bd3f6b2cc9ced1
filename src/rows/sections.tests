import system { Disk, FakeDisk, Fs }
import unix { FileControl, FileInfo }
import ./plain_csv

with Fs, Disk, FileInfo, FileControl = FakeDisk.new()

fn expect_whole_rows(text: [u8], batch_bytes: Int, chunk_bytes: Int) {
  source = Source.held(copy text)
  found = find(source, ',', Tuning { batch_bytes, chunk_bytes })
  plain = plain_csv.parse(text, ',')
  expect found.problem?.message == plain.broken?.1
  expect found.cuts.is_sorted() and found.cuts.last() == (plain.broken?.0.at else text.size)

  // An empty line in front keeps a section's first bytes from being taken for a byte order mark.
  var rows = List<plain_csv.Row>()
  for k in 1..found.cuts.size {
    section = plain_csv.parse(concat(["\n", text[found.cuts[k - 1]..found.cuts[k]]]), ',')
    expect section.broken is none and section.rows.all(row => row.at <= batch_bytes)
    rows.extend(section.rows)
  }

  expect rows.map(row => row.values) == plain.rows.map(row => row.values)
}

test "every short text is cut between its rows, and up to the first whose quotes are wrong" {
  (mark, batch_bytes) = each(("", 1), ("", 3), ("", 100), ("\u{feff}", 2), ("\u{feff}", 100))
  plain_csv.each_short_text(5, text => expect_whole_rows(concat([mark, text]), batch_bytes, 1))
}

table Piece | text: Str {
  word      | "word"
  comma     | ","
  end       | "\n"
  crlf      | "\r\n"
  inches    | "5\" disk"
  quoted    | ",\"a\"\"\n\n,b\","
  line      | "\n\"\"\n"
  open      | ",\""
  mark      | "\u{feff}"
}

test "a longer text is cut between its rows, wherever its batches end" (
  pieces: List<Piece>,
  batch: u8,
  chunk: u8,
) {
  expect_whole_rows(pieces.map(piece => piece.text).join(""), 1 + batch % 40, 1 + Int(chunk))
}
