fn all_lines(lines: Lines) -> List<List<u8>> {
  List.filled_by(lines.count(), i => copy lines.line(i))
}

fn plain_lines(bytes: [u8]) -> List<List<u8>> {
  var lines = List<List<u8>>(), line = List<u8>()
  for byte in bytes {
    line.push(byte)
    if byte == '\n' { lines.push(line.take()) }
  }

  if not line.is_empty() { lines.push(line) }
  lines
}

test "a line keeps its ending, and the last needs none" {
  expect all_lines(Lines.new("a\r\n\nb")).map(line => line.utf8_lossy()) == ["a\r\n", "\n", "b"]
  expect Lines.new("").count() == 0
  expect Lines.new("\n").count() == 1
}

// The lines are long enough together to fill several vectors.
test "it finds the plain version's lines, for any chunk size" (
  lengths: List<u8>,
  tail: List<u8>,
  chunk_size: u8,
) {
  var bytes = List<u8>()
  for length in lengths {
    bytes.grow_by(Int(length) % 80, length)
    bytes.push('\n')
  }

  bytes.extend(tail)
  expect all_lines(Lines.new(bytes, Int(chunk_size) + 1)) == plain_lines(bytes)
  expect all_lines(Lines.new(bytes)) == plain_lines(bytes)
}
