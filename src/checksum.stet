// A report starts with a checksum of each file. Its hunks only show the lines near a change, so
// they can't reveal an old file that differs elsewhere, or a report that has lost its last hunks.
import parallel
import xxh

// Saved reports depend on this size.
pub const piece_size = 1 << 20

pub const old_prefix = "# old file: "
pub const new_prefix = "# new file: "

// Returns the line that describes a file, with its LF.
pub fn line(prefix: Str, bytes: [u8]) -> Text {
  sums = parallel.map(bytes.chunks(piece_size).list(), piece => xxh.xxh64(piece))
  line_of_sums(prefix, bytes.size, sums)
}

// The checksum is the XXH64 of each piece's XXH64, so that the pieces can be done on all cores.
pub fn line_of_sums(prefix: Str, size: Int, sums: [u64]) -> Text {
  var total = xxh.Xxh64.new()
  for sum in sums { total.add(sum.le_bytes()) }
  "{prefix}{size} bytes, checksum {total.digest().hex(16)}\n"
}

// Hashes pieces as their bytes go by. It still needs the file's bytes in `at..end`.
pub type Sums {
  pub readonly at: Int,
  pub readonly end: Int,
  piece: xxh.Xxh64? = none,
  finished: List<u64> = [],
}

// For the pieces that start in `at..end`, in a file of `size` bytes.
pub fn Sums.starting_in(at: Int, end: Int, size: Int) -> Sums {
  Sums { at: min(at.round_up(piece_size), size), end: min(end.round_up(piece_size), size) }
}

pub fn Sums.of_whole_file() -> Sums { Sums { at: 0, end: Int.max_value() } }

// Takes the file's bytes from `at`, and ignores any that it doesn't need.
pub fn Sums.add(edit self, bytes: [u8]) {
  var rest = bytes.first_items(@end - @at)
  while not rest.is_empty() {
    part = rest.first_items(piece_size - @at % piece_size)
    var piece = @piece.take() else xxh.Xxh64.new()
    piece.add(part)
    (@at, rest) = (@at + part.size, rest[part.size..])
    if @at % piece_size == 0 { @finished.push(piece.digest()) } else { @piece = piece }
  }
}

pub fn Sums.finish(edit self) -> List<u64> {
  if @piece.take() is some(piece) { @finished.push(piece.digest()) }
  @finished.take()
}

// XXH64's published hash of no bytes.
expect line(old_prefix, "") == "# old file: 0 bytes, checksum ef46db3751d8e999\n"

test "a change in any piece is noticed" {
  var bytes = List.filled(2 * piece_size + 1, u8(0))
  before = line("", bytes)
  bytes[each(0, piece_size, 2 * piece_size)] = 1
  expect line("", bytes) != before
}
