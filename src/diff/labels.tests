import ../hashing

table Word | text: Str {
  empty    | ""
  a        | "a"
  b        | "b"
  a_crlf   | "a\r\n"
  long     | "a line that is longer than sixteen bytes"
  long_too | "a line that is LONGER than sixteen bytes"
}

type Hash = real(seed: u64) | constant(u64) | by_length

fn Hash.of(self, bytes: [u8]) -> u64 {
  match self {
    :real(seed) => hashing.LineHasher.new(seed).of(bytes)
    :constant(hash) => hash
    :by_length => u64(bytes.size)
  }
}

test "a label is the first equal item's position, however bad the hash is" (
  words: List<Word>,
  hash: Hash,
  batch_size: u8,
) {
  labels = assign(words.size, i => words[i].text.bytes, bytes => hash.of(bytes), batch_size % 9 + 1)
  expect labels == words.map(word => words.find(word) else panic("it's in the list"))
}

test "labels are right when there are more batches than there can be shards" {
  items = List.filled_by(5000, i => "{i % 1700}")
  labels = assign(items.size, i => items[i].bytes, bytes => hashing.LineHasher.new(7).of(bytes), 2)
  expect labels == List.filled_by(5000, i => i % 1700)
}
