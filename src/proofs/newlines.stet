// Ties the bits of a mask to the LFs that they stand for.
part of newlines

pub spec fn marks(mask: u64, bytes: [u8], at: Int, byte: u8) -> Bool {
  every k in 0..64 { has_bit(mask, k) == (bytes.get(at + k) == byte) }
}

spec fn bits_from(mask: u64, k: Int) -> u64 {
  if 0 <= k < 64 { mask & (u64.max_value() <<% k) } else { 0 }
}

spec fn bits_below(mask: u64, k: Int) -> u64 { mask & ~bits_from(u64.max_value(), k) }

spec fn ones_below(mask: u64, k: Int) -> Int { bits_below(mask, k).count_ones() }

proof fn ones_step(mask: u64, k: Int) {
  require 0 <= k < 64
  claim ones_below(mask, k + 1) == ones_below(mask, k) + Int(has_bit(mask, k)) by bits
}

pub proof fn ones_are_ends(mask: u64, bytes: [u8], at: Int, size: Int) {
  require marks(mask, bytes, at, '\n'), 0 <= at <= bytes.size, 0 <= size <= 64
  decreases size
  claim ones_below(mask, size)
    == ends_before(bytes, min(at + size, bytes.size)) - ends_before(bytes, at)

  if size > 0 {
    ones_are_ends(mask, bytes, at, size - 1)
    ones_step(mask, size - 1)
  }
}

// What clearing the next set bit does, once those below `k` have been cleared.
proof fn next_one(mask: u64, k: Int) {
  spec rest = bits_from(mask, k)
  spec next = rest.trailing_zeros()
  claim if 0 <= k <= 64 and ones_below(mask, k) < mask.count_ones() {
    has_bit(mask, next)
      and masks.clear_first_set_bit(rest) == bits_from(mask, next + 1)
      and ones_below(mask, next) == ones_below(mask, k)
      and ones_below(mask, next + 1) == ones_below(mask, k) + 1
  }

  if 0 <= k <= 64 {
    prove rest != 0 or bits_below(mask, k) == mask by bits
    if rest != 0 {
      prove has_bit(mask, next) and bits_below(mask, next) == bits_below(mask, k) by bits
      prove masks.clear_first_set_bit(rest) == bits_from(mask, next + 1) by bits
      ones_step(mask, next)
    }
  }
}

pub proof fn lowest_one(mask: u64) {
  claim mask == 0 or has_bit(mask, mask.trailing_zeros()) by bits
  claim every k in 0..64 {
    if has_bit(mask, k) { mask != 0 and mask.trailing_zeros() <= k }
  } by bits
}

proof fn highest_one(mask: u64) {
  claim mask == 0 or has_bit(mask, mask.bit_width() - 1) by bits
  claim every k in 0..64 {
    if has_bit(mask, k) { k < mask.bit_width() }
  } by bits
}

proof fn first_one_is_end(mask: u64, bytes: [u8], at: Int) {
  require marks(mask, bytes, at, '\n'), 0 <= at
  claim end_from(bytes, at)
    == if mask != 0 { at + mask.trailing_zeros() + 1 } else { end_from(bytes, at + 64) }

  lowest_one(mask)
  prove every k in 0..65 {
    mask != 0 and k > mask.trailing_zeros() or end_from(bytes, at) == end_from(bytes, at + k)
  }
}

proof fn last_one_is_end(mask: u64, bytes: [u8], at: Int, size: Int) {
  require 0 <= at, 0 <= size <= 64, at + size <= bytes.size
  require marks(mask, bytes[..at + size], at, '\n')
  claim mask == 0 or is_line_start(bytes, at + mask.bit_width())
  claim ends_before(bytes, at + mask.bit_width()) == ends_before(bytes, at + size)

  highest_one(mask)
}

// Counts the LFs that come before the first bit of `stops`.
pub proof fn ends_before_stop(ends: u64, stops: u64, bytes: [u8], at: Int) {
  require marks(ends, bytes, at, '\n'), 0 <= at <= bytes.size - 64, stops != 0
  claim (ends & (stops - 1) & ~stops).count_ones()
    == ends_before(bytes, at + stops.trailing_zeros()) - ends_before(bytes, at)

  prove ends & (stops - 1) & ~stops == bits_below(ends, stops.trailing_zeros()) by bits

  ones_are_ends(ends, bytes, at, stops.trailing_zeros())
}
