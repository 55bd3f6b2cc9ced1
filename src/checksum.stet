// A report starts with a checksum of each file. Its hunks only show the lines near a change, so
// they can't reveal an old file that differs elsewhere, or a report that has lost its last hunks.
part proofs/checksum

import parallel
import xxh
import ./lines

// Saved reports depend on this size.
pub const piece_size = 1 << 20

pub const old_prefix = "# old file: "
pub const new_prefix = "# new file: "

// The hash of a file's piece.
pub spec fn piece_sum(bytes: [u8], k: Int) -> u64 {
  opaque

  xxh.xxh64_spec(bytes[(k * piece_size).clamp(0, bytes.size)..].first_items(piece_size), 0)
}

// Whether these are the hashes of the pieces that start in `at..end`.
pub spec fn are_sums(sums: [u64], bytes: [u8], at: Int, end: Int) -> Bool {
  sums.size == end.ceil_div(piece_size) - at.ceil_div(piece_size)
    and every k, sum in sums { sum == piece_sum(bytes, at.ceil_div(piece_size) + k) }
}

pub spec fn sums_of(bytes: [u8]) -> [u64] {
  opaque

  claim are_sums(result, bytes, 0, bytes.size)

  range_list(0, bytes.size.ceil_div(piece_size)).map(k => piece_sum(bytes, k))
}

// The line that a report has for a file.
pub spec fn line_for(prefix: [u8], bytes: [u8]) -> [u8] {
  opaque

  spelled(prefix, bytes.size, sums_of(bytes))
}

pub spec fn spelled(prefix: [u8], size: Int, sums: [u64]) -> [u8] {
  opaque

  total = xxh.xxh64_spec(sums.flat_map(sum => sum.le_bytes()), 0)
  prefix + signed_decimal(size) + " bytes, checksum " + total.hex(16) + "\n"
}

// Whether a report begins with the checksums of these two files.
pub spec fn begin(report: [u8], before: [u8], after: [u8]) -> Bool {
  report.starts_with(line_for(old_prefix, before) + line_for(new_prefix, after))
}

// Returns the line that describes a file, with its LF.
pub fn line(prefix: Str, bytes: [u8]) -> Text {
  claim result == line_for(prefix, bytes)

  sums = parallel.filled_by(bytes.size.ceil_div(piece_size), k => {
    xxh.xxh64(bytes[k * piece_size..].first_items(piece_size))
  })

  proof sums_give_line(prefix, sums, bytes)
  line_of_sums(prefix, bytes.size, sums)
}

// The checksum is the XXH64 of each piece's XXH64, so that the pieces can be done on all cores.
pub fn line_of_sums(prefix: Str, size: Int, sums: [u64]) -> Text {
  claim result == spelled(prefix, size, sums)

  total = xxh.xxh64(sums.flat_map(sum => sum.le_bytes().list()))
  "{prefix}{size} bytes, checksum {total.hex(16)}\n"
}

pub proof fn sums_give_line(prefix: [u8], sums: [u64], bytes: [u8]) {
  claim if are_sums(sums, bytes, 0, bytes.size) {
    spelled(prefix, bytes.size, sums) == line_for(prefix, bytes)
  }

  if are_sums(sums, bytes, 0, bytes.size) { prove sums == sums_of(bytes) }
}

// Hashes pieces as their bytes go by. It still needs the file's bytes in `at..end`, and `seen` has
// those that it took before them.
pub type Sums {
  pub readonly at: Size,
  pub readonly end: Size,
  pub readonly seen: ProofOnly<List<u8>> = proof_only([]),
  piece: xxh.Xxh64? = none,
  finished: List<u64> = [],
}
  claim @seen.size <= @at <= @end
  claim (@at - @seen.size) % piece_size == 0 or (@seen.is_empty() and @at == @end)
  claim @finished.size == @seen.size / piece_size
  claim every k, sum in @finished { sum == piece_sum(@seen, k) }
  claim is_hashing(@piece, @seen[@finished.size * piece_size..])

// Whether the hasher has been given just these bytes. There's none until there are some.
spec fn is_hashing(hasher: xxh.Xxh64?, bytes: [u8]) -> Bool {
  opaque

  if hasher is some(state) {
    bytes.size > 0 and state.is_after_add(xxh.Xxh64.new(), bytes)
  } else {
    bytes.is_empty()
  }
}

// Where the first piece starts that isn't before `at`, in a file of `size` bytes.
pub spec fn next_piece(at: Int, size: Int) -> Int {
  min(at.ceil_div(piece_size) * piece_size, size)
}

// For the pieces that start in `at..end`, in a file of `size` bytes.
pub fn Sums.starting_in(at: Size, end: Size, size: Size) -> Sums {
  require at <= end
  claim result.seen.is_empty()
  claim result.at == next_piece(at, size) and result.end == next_piece(end, size)

  Sums { at: min(at.round_up(piece_size), size), end: min(end.round_up(piece_size), size) }
}

// For a file whose size isn't known yet. One that reaches `end` may have been longer.
pub fn Sums.of_whole_file() -> Sums { Sums { at: 0, end: Size.largest() } }

// Whether it has had all of a file so far, which is these bytes, or else has reached its end.
pub spec fn Sums.has_seen(self, bytes: [u8]) -> Bool {
  @at == @seen.size and (@at == @end or @seen == bytes)
}

pub spec fn Sums.is_after_add(self, was: Sums, bytes: [u8]) -> Bool {
  wanted = bytes.first_items(was.end - was.at)
  @seen == was.seen + wanted and @at == was.at + wanted.size and @end == was.end
}

// Takes the file's bytes from `at`, and ignores any that it doesn't need.
pub fn Sums.add(edit self, bytes: [u8]) {
  spec wanted = bytes.first_items(old @end - old @at)
  claim @is_after_add(old self, bytes)

  var rest = bytes.first_items(@end - @at)
  while not rest.is_empty() {
    invariant @seen + rest == old @seen + wanted and @at + rest.size == old @at + wanted.size
    invariant @end == old @end

    part = rest.first_items(piece_size - @at % piece_size)
    @add_to_piece(part)
    rest = rest[part.size..]
  }
}

inline fn Sums.add_to_piece(edit self, part: [u8]) {
  require 0 < part.size <= min(@end - @at, piece_size - @at % piece_size)
  claim @seen == old @seen + part and @at == old @at + part.size and @end == old @end

  spec done = @finished.size
  spec begun = @seen[done * piece_size..]
  var piece = hash_more(@piece.take(), part, proof_only(begun))
  @at += part.size
  @seen = proof_only(@seen + part)
  proof earlier_sums_stay(old @seen, part)
  proof digest_is_sum(piece, @seen, done)
  if @at % piece_size == 0 { @finished.push(piece.digest()) } else { @piece = piece }
}

inline fn hash_more(take hasher: xxh.Xxh64?, part: [u8], begun: ProofOnly<List<u8>>) -> xxh.Xxh64 {
  proved require is_hashing(hasher, begun) and part.size > 0
  claim is_hashing(result, begun + part)

  var state = hasher else xxh.Xxh64.new()
  spec was = state
  state.add(part)
  proof if begun.size > 0 { xxh.adds_join64(xxh.Xxh64.new(), was, state, begun, part) }
  state
}

// Returns the hashes of the pieces that it has seen.
pub fn Sums.finish(self) -> List<u64> {
  claim are_sums(result, @seen, 0, @seen.size)

  piece = @piece else return copy @finished
  proof digest_is_sum(piece, @seen, @finished.size)
  @finished + [piece.digest()]
}

// XXH64's published hash of no bytes.
expect line(old_prefix, "") == "# old file: 0 bytes, checksum ef46db3751d8e999\n"

test "a change in any piece is noticed" {
  var bytes = List.filled(2 * piece_size + 1, u8(0))
  before = line("", bytes)
  bytes[each(0, piece_size, 2 * piece_size)] = 1
  expect line("", bytes) != before
}
