// Finds LFs, 64 bytes at a time.
part proofs/newlines

import masks
import ./lines { end_from, ends_before, ends_step, is_line_start, start_at_boundary, start_of }

// Bit k says whether the byte at `at + k` is `byte`. Those past the end aren't.
pub inline fn mask_of(bytes: [u8], at: Size, byte: u8) -> u64 {
  claim marks(result, bytes, at, byte)

  if at + 64 <= bytes.size {
    masks.bitmask_x64(k => bytes[at + k] == byte)
  } else {
    short_mask(bytes[at..], byte)
  }
}

fn short_mask(bytes: [u8], byte: u8) -> u64 {
  claim marks(result, bytes, 0, byte)

  var block = [~byte; 64]
  block[..bytes.size].copy_from(bytes)
  masks.bitmask_x64(k => block[k] == byte)
}

// Returns the position of the set bit that has `rank` others below it.
inline fn select(mask: u64, rank: Int) -> Int {
  claim if 0 <= rank < mask.count_ones() {
    has_bit(mask, result) and ones_below(mask, result) == rank
  }

  var rest = mask
  spec var passed = 0
  for done in 0..rank {
    invariant if done <= mask.count_ones() {
      0 <= passed <= 64 and rest == bits_from(mask, passed) and ones_below(mask, passed) == done
    }

    proof next_one(mask, passed)
    spec passed = rest.trailing_zeros() + 1
    rest = masks.clear_first_set_bit(rest)
  }

  proof next_one(mask, passed)
  rest.trailing_zeros()
}

// Stores the position after each LF, and returns how many there are. `ends` needs 8 spare items,
// since storing a fixed number of them is quicker than a branch for each.
pub inline fn find_ends(bytes: [u8], edit ends: [u16]) -> Size {
  require bytes.size <= 1 << 15, bytes.size + 8 <= ends.size

  var found: Size = 0
  for at in 0..bytes.size by 64 {
    var mask = mask_of(bytes, at, '\n')
    count = mask.count_ones()
    if count <= 2 {
      store_ends(edit mask, at, edit ends[found..found + 2])
    } else {
      for done in 0..count by 8 { store_ends(edit mask, at, edit ends[found + done..][..8]) }
    }

    found += count
  }

  found
}

inline fn store_ends(edit mask: u64, at: Int, edit ends: [u16]) {
  for edit end in ends {
    end = u16(at + mask.trailing_zeros() + 1)
    mask = masks.clear_first_set_bit(mask)
  }
}

pub inline fn count(bytes: [u8]) -> Int {
  claim result == ends_before(bytes, bytes.size)

  var total = 0
  for at in 0..bytes.size by 64 {
    invariant total == ends_before(bytes, min(at, bytes.size))

    mask = mask_of(bytes, at, '\n')
    proof ones_are_ends(mask, bytes, at, 64)
    total += mask.count_ones()
  }

  total
}

// Counts a last line that has no LF too.
pub inline fn count_lines(bytes: [u8]) -> Size {
  claim result == lines.line_count(bytes)

  count(bytes) + Int(bytes.last() is some(last) and last != '\n')
}

// Returns the size of the first `lines` lines, or none if fewer than that end in an LF.
pub simd fn size_of(bytes: [u8], lines: Int) -> Size? {
  claim lines < 0 or (result is not none) == (lines <= ends_before(bytes, bytes.size))
  claim if lines >= 0 and result is some(size) { size == start_of(bytes, lines) }

  if lines == 0 { return 0 }
  var left = lines
  for at in 0..bytes.size by 64 {
    invariant (lines < 0 or left > 0) and left == lines - ends_before(bytes, min(at, bytes.size))

    mask = mask_of(bytes, at, '\n')
    proof ones_are_ends(mask, bytes, at, 64)
    if mask.count_ones() >= left {
      last = select(mask, left - 1)
      proof if left > 0 {
        ones_are_ends(mask, bytes, at, last)
        ends_step(bytes, at + last)
        start_at_boundary(bytes, at + last + 1)
      }

      return at + last + 1
    }

    left -= mask.count_ones()
  }

  none
}

// Returns where the line that's at `start` ends, which is after its LF if it has one.
pub inline fn line_end(bytes: [u8], start: Size) -> Size {
  claim result == end_from(bytes, start)

  for at in start..bytes.size by 64 {
    mask = mask_of(bytes, at, '\n')
    proof first_one_is_end(mask, bytes, at)
    if mask != 0 { return at + mask.trailing_zeros() + 1 }
  }

  bytes.size
}

// Returns the position after the last LF, or 0 if there's none.
pub inline fn last_line_end(bytes: [u8]) -> Size {
  claim is_line_start(bytes, result)
  claim ends_before(bytes, result) == ends_before(bytes, bytes.size)

  var end = bytes.size
  while end >= 64 {
    end -= 64
    mask = mask_of(bytes, end, '\n')
    proof last_one_is_end(mask, bytes, end, 64)
    if mask != 0 { return end + mask.bit_width() }
  }

  mask = short_mask(bytes[..end], '\n')
  proof last_one_is_end(mask, bytes, 0, end)
  mask.bit_width()
}
