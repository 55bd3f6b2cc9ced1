// A report starts with a checksum of each file. Its hunks only show the lines near a change, so
// they can't reveal an old file that differs elsewhere, or a report that has lost its last hunks.
import parallel
import xxh

// Saved reports depend on this size.
const piece_size = 1 << 20

pub const old_prefix = "# old file: "
pub const new_prefix = "# new file: "

// Returns the line that describes a file, with its LF.
pub fn line(prefix: Str, bytes: [u8]) -> Text {
  "{prefix}{bytes.size} bytes, checksum {of(bytes).hex(16)}\n"
}

// The XXH64 of each piece's XXH64, so that the pieces can be done on all cores.
fn of(bytes: [u8]) -> u64 {
  sums = parallel.map(bytes.chunks(piece_size).list(), piece => xxh.xxh64(piece))
  var total = xxh.Xxh64.new()
  for sum in sums { total.add(sum.le_bytes()) }
  total.digest()
}

// XXH64's published hash of no bytes.
expect line(old_prefix, "") == "# old file: 0 bytes, checksum ef46db3751d8e999\n"

test "a change in any piece is noticed" {
  var bytes = List.filled(2 * piece_size + 1, u8(0))
  before = of(bytes)
  bytes[each(0, piece_size, 2 * piece_size)] = 1
  expect of(bytes) != before
}
