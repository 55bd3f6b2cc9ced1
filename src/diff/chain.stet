// Chooses the longest set of lines that stays in order.
//
// The lines come in blocks, in the new file's order. No block has a line between two of another's,
// on either side, so a longest set takes all of a block or none of it. A block's *total* is the
// size of the longest set that ends with it.
part proofs/chain

import masks

// There may be a block for every line, so each is packed into one Int.
const size_bits = 22
pub const max_block_lines = 1 << size_bits

pub inline fn block(old_at: Int, lines: Int) -> Int {
  require 0 < lines <= max_block_lines
  claim start(result) == old_at and size(result) == lines

  (old_at << size_bits) + (lines - 1)
}

inline fn old_position(packed: Int) -> Int { packed >> size_bits }

inline fn line_count(packed: Int) -> Int { (packed & (max_block_lines - 1)) + 1 }

spec fn start(packed: Int) -> Int { packed >> size_bits }

spec fn size(packed: Int) -> Int { (packed & (max_block_lines - 1)) + 1 }

spec fn all_of(batches: [List<Int>]) -> [Int] { batches.flat_map(blocks => blocks) }

// The blocks at these positions.
spec fn at_positions(blocks: [Int], picks: [Int]) -> [Int] { picks.map(i => blocks.get(i) else 0) }

spec fn picked(batches: [List<Int>], picks: [List<Int>]) -> [Int] {
  decreases batches.size

  if batches.is_empty() or picks.is_empty() { return [] }
  at_positions(batches[0], picks[0]) + picked(batches[1..], picks[1..])
}

// Whether they're positions among `count` blocks, in the new file's order.
spec fn are_positions(picks: [Int], count: Int) -> Bool {
  (every i in picks { 0 <= i < count }) and every k in 1..picks.size { picks[k - 1] < picks[k] }
}

// Whether they're in the old file's order too.
spec fn are_in_order(blocks: [Int]) -> Bool {
  every k in 1..blocks.size { start(blocks[k - 1]) < start(blocks[k]) }
}

spec fn lines_in(blocks: [Int]) -> Int { blocks.sum(packed => size(packed)) }

// Up to this many blocks, it's quicker to take quadratic time than to visit each of their lines.
const max_few_blocks = 1 << 14

// Returns the positions of the chosen blocks in each batch. The old file has `old_count` lines.
pub fn longest(take batches: List<List<Int>>, old_count: Size) -> List<List<Int>> {
  spec all = all_of(old batches)

  // The chosen blocks are in order in both files, and no others that are have more lines.
  claim result.size == batches.size
    and every k, picks in result { are_positions(picks, batches[k].size) }
  claim are_in_order(picked(batches, result))
  claim every others: List<Int> {
    if are_positions(others, all.size) and are_in_order(at_positions(all, others)) {
      lines_in(at_positions(all, others)) <= lines_in(picked(batches, result))
    }
  }

  spec blocks = batches
  most = if batches.sum(batch => batch.size) <= max_few_blocks {
    totals_by_block(edit batches)
  } else {
    totals_by_line(edit batches, old_count)
  }

  prove every others: List<Int> {
    if are_positions(others, all.size) and are_in_order(at_positions(all, others)) {
      lines_in(at_positions(all, others)) <= most
    }
  } by {
    none_is_longer(all, others, past_all)
  }

  chosen(batches, most, proof_only(blocks))
}

// Of the blocks with one total, the latest is the lowest, so it's sure to be in order.
fn chosen(totals: [List<Int>], most: Int, blocks: ProofOnly<List<List<Int>>>) -> List<List<Int>> {
  proved require are_all_totals(totals, blocks, blocks.size)
    and most == best(all_of(blocks), past_all)
  claim result.size == blocks.size
    and every k, picks in result { are_positions(picks, blocks[k].size) }
  claim are_in_order(picked(blocks, result)) and lines_in(picked(blocks, result)) == most

  var found = List.filled(totals.size, List<Int>()), wanted = most
  for k, batch in reverse totals {
    invariant is_end_of_longest(picked(blocks[k..], found[k..]), all_of(blocks[..k]), wanted, most)

    spec later = found[k + 1..]
    spec tail = picked(blocks[k + 1..], later)
    found[k] = chosen_in(
      batch,
      edit wanted,
      proof_only(Batch { earlier: all_of(blocks[..k]), blocks: blocks[k] }),
      proof_only(tail),
      most,
    )
  }

  found
}

// `tail` has the blocks that were chosen from later batches.
fn chosen_in(
  totals: [Int],
  edit wanted: Int,
  batch: ProofOnly<Batch>,
  tail: ProofOnly<List<Int>>,
  most: Int,
) -> List<Int> {
  proved require batch.has_totals(totals, totals.size)
  proved require is_end_of_longest(tail, batch.earlier + batch.blocks, wanted, most)
  claim are_positions(result, totals.size)
  claim is_end_of_longest(at_positions(batch.blocks, result) + tail, batch.earlier, wanted, most)

  var found = List<Int>()
  spec var picks: [Int] = []
  for i, packed in reverse totals {
    invariant picks == found.reversed()
      and are_positions(picks, totals.size)
      and every pick in picks { i <= pick }
    invariant is_end_of_longest(
      at_positions(batch.blocks, picks) + tail,
      batch.before(i),
      wanted,
      most,
    )

    spec so_far = at_positions(batch.blocks, picks) + tail
    prove batch.before(i + 1) == batch.before(i) + [batch.blocks[i]]
    proof step_back(so_far, batch.before(i), batch.blocks[i], wanted, most)
    if packed >> size_bits == wanted {
      found.push(i)
      wanted -= line_count(packed)
      spec picks = [i] + picks
      prove at_positions(batch.blocks, picks) + tail == [batch.blocks[i]] + so_far
    }
  }

  found.reverse()
  prove found == picks
  found
}

type Stair { old_at: Int, total: Int }

// Replaces each block's old position with its total, and returns the greatest.
fn totals_by_block(edit batches: [List<Int>]) -> Int {
  claim are_all_totals(batches, old batches, batches.size)
    and result == best(all_of(old batches), past_all)

  spec blocks = batches
  var stairs = Stairs {}
  for k, edit batch in batches {
    invariant are_all_totals(batches, blocks, k) and stairs.seen == all_of(blocks[..k])

    stairs.add_all(edit batch)
  }

  stairs.steps[stairs.steps.size - 1].total
}

// Both fields rise from each stair to the next.
type Stairs {
  steps: List<Stair> = [Stair { old_at: -past_all, total: 0 }],
  seen: ProofOnly<List<Int>> = proof_only([]),
}
  claim are_stairs(@steps, @seen)

fn Stairs.add_all(edit self, edit totals: [Int]) {
  spec batch = Batch { earlier: old @seen, blocks: old totals }
  claim batch.has_totals(totals, totals.size) and @seen == batch.earlier + batch.blocks

  for i in 0..totals.size {
    invariant batch.has_totals(totals, i) and @seen == batch.before(i)

    totals[i] = block(@add(totals[i]), line_count(totals[i]))
  }
}

// Returns the block's total.
inline fn Stairs.add(edit self, packed: Int) -> Int {
  claim result == total_of(old @seen, packed) and @seen == old @seen + [packed]

  old_at = old_position(packed)
  place = @steps.partition_point(stair => stair.old_at < old_at)
  total = @steps[place - 1].total + line_count(packed)
  beaten = @steps.partition_point(stair => stair.total <= total)
  @steps.replace_range(place, beaten, [Stair { old_at, total }])
  @seen = proof_only(@seen + [packed])
  total
}

const hint_bits = 12
const searched_at_once = 16
const group_size = 32
const no_pile = Int.max_value()

// tops[n] is where the lowest block starts that has a set's line n + 1. The tops only fall, so the
// place of one block is a lower bound for all later and higher ones. `hints` keeps such a bound for
// each range of old positions, and the place is then usually just after it.
type Piles {
  shift: Int where 0 <= it < 64,
  tops: List<Int> = List.filled(searched_at_once, no_pile),
  count: Size = 0,
  hints: List<Int> = List.filled((1 << hint_bits) + 1, 0),
  seen: ProofOnly<List<Int>> = proof_only([]),
}
  claim @tops.size == @count + searched_at_once and @count == best(@seen, past_all)
  claim are_tops(@tops, @seen) and are_hints(@hints, @shift, @seen)

// The same, by patience sorting.
fn totals_by_line(edit batches: [List<Int>], old_count: Size) -> Int {
  claim are_all_totals(batches, old batches, batches.size)
    and result == best(all_of(old batches), past_all)

  spec blocks = batches
  var piles = Piles { shift: max(u64(old_count).bit_width() - hint_bits, 0) }
  for k, edit batch in batches {
    invariant are_all_totals(batches, blocks, k) and piles.seen == all_of(blocks[..k])

    piles.add_all(edit batch)
  }

  piles.count
}

simd fn Piles.add_all(edit self, edit totals: [Int]) {
  spec batch = Batch { earlier: old @seen, blocks: old totals }
  claim batch.has_totals(totals, totals.size) and @seen == batch.earlier + batch.blocks

  var bounds = [0; group_size]
  for first in 0..totals.size by group_size {
    invariant batch.has_totals(totals, min(first, totals.size))
      and @seen == batch.before(min(first, totals.size))

    // These searches don't depend on each other, so the processor can overlap them.
    count = min(group_size, totals.size - first)
    for i in 0..count {
      invariant every j in 0..i { bounds[j] <= best(@seen, start(batch.blocks[first + j])) }

      bounds[i] = @bound(old_position(totals[first + i]))
    }

    for i in 0..count {
      invariant batch.has_totals(totals, first + i) and @seen == batch.before(first + i)
      invariant every j in 0..count { bounds[j] <= best(@seen, start(batch.blocks[first + j])) }

      packed = totals[first + i]
      totals[first + i] = block(@add(packed, bounds[i]), line_count(packed))
    }
  }
}

// Returns a pile that isn't after the one for a block at `old_at`, and is usually just that.
inline fn Piles.bound(self, old_at: Int) -> Int {
  proved require -past_all <= old_at < past_all
  claim result <= best(@seen, old_at)

  hint = @hints[old_at >> @shift]
  near = @tops[hint..hint + searched_at_once]
  not_below = u64(masks.bitmask_x16(k => near[k] >= old_at)) | (1 << searched_at_once)
  below = not_below.trailing_zeros()
  hint + below
}

// Returns the block's total.
inline fn Piles.add(edit self, packed: Int, bound: Int) -> Int {
  proved require bound <= best(@seen, start(packed))
  claim result == total_of(old @seen, packed) and @seen == old @seen + [packed]
  claim every limit: Int { best(@seen, limit) >= best(old @seen, limit) }

  (old_at, lines) = (old_position(packed), line_count(packed))
  place = if @tops[bound] < old_at { first_not_below(@tops, bound, old_at) } else { bound }
  proof one_more_block(@seen, packed)
  @hints[(old_at >> @shift) + 1] = place
  if place + lines > @count {
    @count = place + lines
    @tops.grow_to(@count + searched_at_once, no_pile)
  }

  if lines == 1 { @tops[place] = old_at } else { @tops[place..place + lines].fill(old_at) }
  @seen = proof_only(@seen + [packed])
  place + lines
}

// Searches on from `first`, in steps that double.
fn first_not_below(tops: [Int], first: Int, old_at: Int) -> Int {
  proved require tops.get(first) is some(top) and top < old_at
  claim 0 < result <= tops.size
    and tops[result - 1] < old_at
    and (result == tops.size or tops[result] >= old_at)

  var low = first, step = searched_at_once
  while tops.get(low + step) is some(top) and top < old_at { (low, step) = (low + step, 2 * step) }

  low + tops[low..].first_items(step).partition_point(top => top < old_at)
}
