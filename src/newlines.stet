// Finds LFs, 64 bytes at a time.
import masks

// Bit k says whether the byte at `at + k` is `byte`. Those past the end aren't.
pub inline fn mask_of(bytes: [u8], at: Size, byte: u8) -> u64 {
  if at + 64 <= bytes.size {
    masks.bitmask_x64(k => bytes[at + k] == byte)
  } else {
    short_mask(bytes[at..], byte)
  }
}

fn short_mask(bytes: [u8], byte: u8) -> u64 {
  var block = [~byte; 64]
  block[..bytes.size].copy_from(bytes)
  masks.bitmask_x64(k => block[k] == byte)
}

// Returns the position of the set bit that has `rank` others below it.
inline fn select(mask: u64, rank: Int) -> Int {
  var rest = mask
  for _ in 0..rank { rest = masks.clear_first_set_bit(rest) }
  rest.trailing_zeros()
}

// Stores the position after each LF, and returns how many there are. `ends` needs 8 spare items,
// since storing a fixed number of them is quicker than a branch for each.
pub inline fn find_ends(bytes: [u8], edit ends: [u16]) -> Size {
  require bytes.size <= 1 << 15, bytes.size + 8 <= ends.size

  var found: Size = 0
  for at in 0..bytes.size by 64 {
    var mask = mask_of(bytes, at, '\n')
    count = mask.count_ones()
    if count <= 2 {
      store_ends(edit mask, at, edit ends[found..found + 2])
    } else {
      for done in 0..count by 8 { store_ends(edit mask, at, edit ends[found + done..][..8]) }
    }

    found += count
  }

  found
}

inline fn store_ends(edit mask: u64, at: Int, edit ends: [u16]) {
  for edit end in ends {
    end = u16(at + mask.trailing_zeros() + 1)
    mask = masks.clear_first_set_bit(mask)
  }
}

pub inline fn count(bytes: [u8]) -> Int {
  var total = 0
  for at in 0..bytes.size by 64 { total += mask_of(bytes, at, '\n').count_ones() }
  total
}

// Returns the size of the first `lines` lines, or none if fewer than that end in an LF.
pub simd fn size_of(bytes: [u8], lines: Int) -> Size? {
  if lines == 0 { return 0 }
  var left = lines
  for at in 0..bytes.size by 64 {
    mask = mask_of(bytes, at, '\n')
    if mask.count_ones() >= left { return at + select(mask, left - 1) + 1 }
    left -= mask.count_ones()
  }

  none
}

// Returns where the line that's at `start` ends, which is after its LF if it has one.
pub inline fn line_end(bytes: [u8], start: Size) -> Size {
  for at in start..bytes.size by 64 {
    mask = mask_of(bytes, at, '\n')
    if mask != 0 { return at + mask.trailing_zeros() + 1 }
  }

  bytes.size
}

// Returns the position after the last LF, or 0 if there's none.
pub inline fn last_line_end(bytes: [u8]) -> Size {
  var end = bytes.size
  while end >= 64 {
    end -= 64
    mask = mask_of(bytes, end, '\n')
    if mask != 0 { return end + mask.bit_width() }
  }

  short_mask(bytes[..end], '\n').bit_width()
}
