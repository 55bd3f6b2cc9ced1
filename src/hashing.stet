// Fast hashes for grouping lines. No result depends on them, since lines with the same hash are
// still compared. Each run picks a new seed, so that a file can't be made to collide in advance.

// The first 64 bits of the fractions of the golden ratio and of pi.
const golden: u64 = 0x9e37_79b9_7f4a_7c15
const pi_bits: u64 = 0x243f_6a88_85a3_08d3

inline fn mix(a: u64, b: u64) -> u64 { (a *% b) ^ a.mul_high(b) }

pub inline fn of_bytes(bytes: [u8], seed: u64) -> u64 {
  key = mix(seed, golden) ^ pi_bits
  var state = mix(key +% u64(bytes.size), golden), first = u64(0), second = u64(0)
  if bytes.size >= 16 {
    var at: Size = 0
    while at + 16 < bytes.size {
      state = mix(bytes.load_le64(at) ^ key, bytes.load_le64(at + 8) ^ state)
      at += 16
    }

    // The last 16 bytes may overlap those before them.
    (first, second) = (bytes.load_le64(bytes.size - 16), bytes.load_le64(bytes.size - 8))
  } else if bytes.size >= 8 {
    (first, second) = (bytes.load_le64(0), bytes.load_le64(bytes.size - 8))
  } else {
    first = bytes.load_le64_padded()
  }

  mix(mix(first ^ key, second ^ state), golden)
}

pub inline fn of_labels(labels: [Int], seed: u64) -> u64 {
  key = mix(seed, golden) ^ pi_bits
  var state = key
  for label in labels { state = mix(state ^ u64.wrap(label), golden) }
  mix(state, key)
}

test "each byte of a line affects its hash, and so does its length" (seed: u64) {
  var seen = Set<u64>()
  for size in 0..50 {
    var line = List.filled(size, u8('a'))
    expect seen.add(of_bytes(line, seed))
    for at in 0..size {
      line[at] = 'b'
      expect seen.add(of_bytes(line, seed))
      line[at] = 'a'
    }
  }
}
