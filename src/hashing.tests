fn tells_lines_apart(seed: u64) -> Bool {
  var seen = Set<u64>()
  hasher = LineHasher.new(seed | 1)
  for size in 0..70 {
    var line = List.filled(size, u8('a'))
    if not seen.add(hasher.of(line)) { return false }
    for at in 0..size {
      line[at] = 'b'
      if not seen.add(hasher.of(line)) { return false }
      line[at] = 'a'
    }
  }

  true
}

test "each byte of a line affects its hash, and so does its length" (seed: u64) {
  expect tells_lines_apart(seed)
}

// Each of these once made a key of zero.
expect tells_lines_apart(pi_bits) and tells_lines_apart(u64.max_value())
