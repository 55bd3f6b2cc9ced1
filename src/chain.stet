// Chooses the longest set of lines that stays in order.
//
// The lines come in blocks, in the new file's order. No block has a line between two of another's,
// on either side, so a longest set takes all of a block or none of it. A block's *total* is the
// size of the longest set that ends with it.
import masks

// There may be a block for every line, so each is packed into one Int.
const size_bits = 22
pub const max_block_lines = 1 << size_bits

pub inline fn block(old_at: Int, lines: Int) -> Int {
  require 0 < lines <= max_block_lines

  (old_at << size_bits) | (lines - 1)
}

inline fn old_position(packed: Int) -> Int { packed >> size_bits }

inline fn line_count(packed: Int) -> Int { (packed & (max_block_lines - 1)) + 1 }

// Up to this many blocks, it's quicker to take quadratic time than to visit each of their lines.
const max_few_blocks = 1 << 14

// Returns the positions of the chosen blocks in each batch. The old file has `old_count` lines.
pub fn longest(take batches: List<List<Int>>, old_count: Size) -> List<List<Int>> {
  most = if batches.sum(blocks => blocks.size) <= max_few_blocks {
    totals_by_block(edit batches)
  } else {
    totals_by_line(edit batches, old_count)
  }

  chosen(batches, most)
}

// Of the blocks with one total, the latest is the lowest, so it's sure to be in order.
fn chosen(totals: [List<Int>], most: Int) -> List<List<Int>> {
  var found = List.filled(totals.size, List<Int>()), wanted = most
  for k, batch in reverse totals {
    for i, packed in reverse batch {
      if packed >> size_bits == wanted {
        found[k].push(i)
        wanted -= line_count(packed)
      }
    }

    found[k].reverse()
  }

  found
}

type Stair { old_at: Int, total: Int }

// Replaces each block's old position with its total, and returns the greatest.
fn totals_by_block(edit batches: [List<Int>]) -> Int {
  // Both fields rise from each stair to the next.
  var stairs: List<Stair> = [Stair { old_at: -1, total: 0 }]
  for edit batch in batches {
    for edit packed in batch {
      old_at = old_position(packed)
      place = stairs.partition_point(stair => stair.old_at < old_at)
      total = stairs[place - 1].total + line_count(packed)
      beaten = stairs.partition_point(stair => stair.total <= total)
      stairs.replace_range(place, beaten, [Stair { old_at, total }])
      packed = block(total, line_count(packed))
    }
  }

  stairs[stairs.size - 1].total
}

const hint_bits = 12
const searched_at_once = 16
const group_size = 32
const no_pile = Int.max_value()

// The same, by patience sorting.
simd fn totals_by_line(edit batches: [List<Int>], old_count: Size) -> Int {
  // tops[n] is where the lowest block starts that has a set's line n + 1. The tops only fall, so
  // the place of one block is a lower bound for all later and higher ones. `hints` keeps such a
  // bound for each range of old positions, and the place is then usually just after it.
  var tops = List.filled(searched_at_once, no_pile), piles = 0
  var hints = List.filled((1 << hint_bits) + 1, 0), bounds = [0; group_size]
  shift = max(u64(old_count).bit_width() - hint_bits, 0)
  for edit batch in batches {
    for start in 0..batch.size by group_size {
      // These searches don't depend on each other, so the processor can overlap them.
      edit group = batch[start..].first_items(group_size)
      for i, packed in group {
        (old_at, hint) = (old_position(packed), hints[old_position(packed) >> shift])
        near = tops[hint..hint + searched_at_once]
        bounds[i] = hint + masks.bitmask_x16(k => near[k] < old_at).count_ones()
      }

      for i, edit packed in group {
        (old_at, lines) = (old_position(packed), line_count(packed))
        place = if tops[bounds[i]] < old_at {
          first_not_below(tops, bounds[i], old_at)
        } else {
          bounds[i]
        }

        hints[(old_at >> shift) + 1] = place
        if place + lines > piles {
          piles = place + lines
          tops.grow_to(piles + searched_at_once, no_pile)
        }

        if lines == 1 { tops[place] = old_at } else { tops[place..place + lines].fill(old_at) }
        packed = block(place + lines, lines)
      }
    }
  }

  piles
}

// Searches on from `start`, in steps that double.
fn first_not_below(tops: [Int], start: Int, old_at: Int) -> Int {
  var low = start, step = searched_at_once
  while tops.get(low + step) is some(top) and top < old_at { (low, step) = (low + step, 2 * step) }
  low + tops[low..].first_items(step).partition_point(top => top < old_at)
}
