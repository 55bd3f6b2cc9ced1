// Fast hashes for grouping lines. No result depends on them, since lines with the same hash are
// still compared. Each run picks a new seed, so that a file can't be made to collide in advance.
import xxh

// The first 64 bits of the fractions of the golden ratio and of pi.
const golden: u64 = 0x9e37_79b9_7f4a_7c15
const pi_bits: u64 = 0x243f_6a88_85a3_08d3

inline fn mix(a: u64, b: u64) -> u64 { (a *% b) ^ a.mul_high(b) }

// A short line is handled as four words, with zeros after its end, so that nothing branches on its
// length.
pub const max_short_line = 32
pub type Words = [u64; 4]

const ones_then_zeros: List<u8> = List.filled_by(64, i => if i < 32 { u8(255) } else { u8(0) })

// Returns up to the first 32 bytes of the line in `text[at..end]`.
pub inline fn first_words(text: [u8], at: Size, end: Size) -> Words {
  size = min(end - at, max_short_line)
  if at + 32 > text.size { return padded_words(text[at..at + size]) }
  (bytes, mask) = (text[at..at + 32], ones_then_zeros[32 - size..][..32])
  var words: Words = [0; 4]
  for k in 0..4 { words[k] = bytes.load_le64(8 * k) & mask.load_le64(8 * k) }
  words
}

fn padded_words(line: [u8]) -> Words {
  var bytes = [u8(0); 32]
  bytes[..line.size].copy_from(line)
  words_at(bytes, 0)
}

inline fn words_at(line: [u8], at: Size) -> Words {
  bytes = line[at..at + 32]
  [bytes.load_le64(0), bytes.load_le64(8), bytes.load_le64(16), bytes.load_le64(24)]
}

pub type LineHasher { keys: Words }

// A seed of 0 gives every line the same hash, which tests use.
pub fn LineHasher.new(seed: u64) -> LineHasher {
  var keys: Words = [seed *% pi_bits; 4]
  for k in 0..3 { keys[k] = xxh.xxh64((pi_bits + u64(k)).le_bytes(), seed) }
  LineHasher { keys }
}

inline fn LineHasher.of_short(self, words: Words) -> u64 {
  low = mix(words[0] ^ @keys[0], words[1] ^ @keys[1])
  high = mix(words[2] ^ @keys[2], words[3] ^ @keys[0])
  mix(low +% high, @keys[3])
}

inline fn LineHasher.of_long(self, line: [u8]) -> u64 {
  require line.size > max_short_line

  var state = @keys[1] +% u64(line.size) *% @keys[2], at: Size = 0
  while at + 16 < line.size {
    state = mix(line.load_le64(at) ^ @keys[0], line.load_le64(at + 8) ^ state)
    at += 16
  }

  // The last 16 bytes may overlap those before them.
  state = mix(line.load_le64(line.size - 16) ^ @keys[0], line.load_le64(line.size - 8) ^ state)
  mix(state, @keys[3])
}

pub inline fn LineHasher.of_line(self, text: [u8], at: Size, end: Size) -> u64 {
  if end - at > max_short_line {
    @of_long(text[at..end])
  } else {
    @of_short(first_words(text, at, end))
  }
}

pub inline fn LineHasher.of(self, line: [u8]) -> u64 { @of_line(line, 0, line.size) }

pub inline fn of_labels(labels: [Int], seed: u64) -> u64 {
  key = mix(seed, golden) ^ pi_bits
  var state = key
  for label in labels { state = mix(state ^ u64.wrap(label), golden) }
  mix(state, key)
}
