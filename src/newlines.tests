test "the searches for LFs agree with splitting the bytes into lines" (
  lengths: List<u8>,
  tail: u8,
) {
  var bytes = List<u8>(), ends: List<Int> = [0]
  for length in lengths {
    bytes.grow_by(length, 'x')
    bytes.push('\n')
    ends.push(bytes.size)
  }

  bytes.grow_by(tail, 'x')
  expect size_of(bytes, ends.size) is none and last_line_end(bytes) == ends.last()
  expect count(bytes) == lengths.size
  var stored = [u16(0); 1008]
  found = find_ends(bytes.first_items(1000), edit stored)
  expect stored[..found].map(end => Int(end)) == ends[1..].filter(end => end <= 1000)
  for lines, end in ends {
    expect size_of(bytes, lines) == end
    expect line_end(bytes, end) == (ends.get(lines + 1) else bytes.size)
  }
}
