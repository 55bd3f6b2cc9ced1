// Facts about the hashes of pieces.
part of checksum

proof fn earlier_sums_stay(bytes: [u8], more: [u8]) {
  claim every k in 0..bytes.size / piece_size { piece_sum(bytes + more, k) == piece_sum(bytes, k) }
}

proof fn digest_is_sum(hasher: xxh.Xxh64, bytes: [u8], k: Int) {
  require 0 <= k * piece_size <= bytes.size <= (k + 1) * piece_size
  require is_hashing(hasher, bytes[k * piece_size..])
  claim hasher.digest() == piece_sum(bytes, k)

  piece = bytes[k * piece_size..]
  xxh.adds_concatenate64(xxh.Xxh64.new(), hasher, piece, [])
  prove piece + [] == piece and piece.first_items(piece_size) == piece
}

// The pieces of a stretch that's cut where pieces are, are the file's.
pub proof fn sums_of_stretch(sums: [u64], bytes: [u8], at: Int, end: Int) {
  spec stretch = bytes[next_piece(at, bytes.size)..next_piece(end, bytes.size)]

  require 0 <= at <= end <= bytes.size
  require are_sums(sums, stretch, 0, stretch.size)

  claim are_sums(sums, bytes, at, end)
}

pub proof fn is_one_line(prefix: [u8], bytes: [u8]) {
  spec line = line_for(prefix, bytes)

  require prefix == old_prefix or prefix == new_prefix

  claim line.starts_with(prefix) and lines.is_line(line) and line.ends_with("\n")

  unfold line_for(prefix, bytes)
}
