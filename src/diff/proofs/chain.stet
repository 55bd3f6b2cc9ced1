// Ties both ways of working out the totals to one model, and shows that its sets are the longest.
part of chain

// No block starts this far from 0.
const past_all = 1 << 62

// The most lines in a set that's in order, of the blocks that start below `limit`.
spec fn best(blocks: [Int], limit: Int) -> Int {
  opaque

  decreases blocks.size
  claim result >= 0 and (result == 0 or not blocks.is_empty())

  last = blocks.last() else return 0
  earlier = blocks[..blocks.size - 1]
  if start(last) < limit {
    max(best(earlier, limit), best(earlier, start(last)) + size(last))
  } else {
    best(earlier, limit)
  }
}

spec fn total_of(earlier: [Int], packed: Int) -> Int { best(earlier, start(packed)) + size(packed) }

proof fn best_rises(blocks: [Int], low: Int, high: Int) {
  about best(blocks, low), best(blocks, high)

  require low <= high
  decreases blocks.size

  claim best(blocks, low) <= best(blocks, high)

  if blocks.size > 0 { best_rises(blocks[..blocks.size - 1], low, high) }
}

proof fn one_more_block(blocks: [Int], packed: Int) {
  claim every limit: Int {
    best(blocks + [packed], limit)
      == if start(packed) < limit {
        max(best(blocks, limit), total_of(blocks, packed))
      } else {
        best(blocks, limit)
      }
  }
}

proof fn none_is_longer(blocks: [Int], picks: [Int], limit: Int) {
  spec set = at_positions(blocks, picks)

  require are_positions(picks, blocks.size), are_in_order(set)
  require set.is_empty() or start(set[set.size - 1]) < limit
  decreases blocks.size

  claim lines_in(set) <= best(blocks, limit)

  if picks.last() is some(last) {
    earlier = blocks[..blocks.size - 1]

    if last < earlier.size {
      prove at_positions(earlier, picks) == set
      none_is_longer(earlier, picks, limit)
    } else {
      prove at_positions(earlier, picks[..picks.size - 1]) == set[..set.size - 1]
      none_is_longer(earlier, picks[..picks.size - 1], start(blocks[last]))
    }
  }
}

// A batch's blocks, and those of all the batches before it.
spec data Batch { earlier: List<Int>, blocks: List<Int> }

spec fn Batch.before(self, i: Int) -> [Int] { @earlier + @blocks.first_items(max(i, 0)) }

// Whether the first `done` blocks have been given their totals, and the rest are as they were.
spec fn Batch.has_totals(self, totals: [Int], done: Int) -> Bool {
  totals.size == @blocks.size and every i, packed in @blocks {
    if i < done {
      start(totals[i]) == total_of(@before(i), packed) and size(totals[i]) == size(packed)
    } else {
      totals[i] == packed
    }
  }
}

// The same, for the first `done` batches.
spec fn are_all_totals(totals: [List<Int>], batches: [List<Int>], done: Int) -> Bool {
  totals.size == batches.size and every k, blocks in batches {
    if k < done {
      Batch { earlier: all_of(batches[..k]), blocks }.has_totals(totals[k], blocks.size)
    } else {
      totals[k] == blocks
    }
  }
}

// Whether `tail` ends a longest set, whose other `wanted` lines are among the `earlier` blocks.
spec fn is_end_of_longest(tail: [Int], earlier: [Int], wanted: Int, most: Int) -> Bool {
  are_in_order(tail)
    and lines_in(tail) + wanted == most
    and wanted == best(earlier, if tail.is_empty() { past_all } else { start(tail[0]) })
}

proof fn step_back(tail: [Int], earlier: [Int], packed: Int, wanted: Int, most: Int) {
  require is_end_of_longest(tail, earlier + [packed], wanted, most)
  claim if total_of(earlier, packed) == wanted {
    is_end_of_longest([packed] + tail, earlier, wanted - size(packed), most)
  } else {
    is_end_of_longest(tail, earlier, wanted, most)
  }
}

// Each stair's total is the best for every limit above it, up to the next stair.
spec fn are_stairs(steps: [Stair], seen: [Int]) -> Bool {
  steps.size > 0
    and steps[0].old_at == -past_all
    and steps[steps.size - 1].total == best(seen, past_all)
    and (every j, b in steps {
      every i in 0..j { steps[i].old_at <= b.old_at and steps[i].total < b.total }
    })
    and every k, stair in steps {
      stair.total <= best(seen, stair.old_at + 1)
        and (k == 0 or best(seen, stair.old_at) <= steps[k - 1].total)
    }
}

// A set of more than n lines ends below a limit just if pile n's top does.
spec fn are_tops(tops: [Int], seen: [Int]) -> Bool {
  every n, top in tops {
    every limit in -past_all..past_all + 1 { (top < limit) == (n < best(seen, limit)) }
  }
}

spec fn are_hints(hints: [Int], shift: Int, seen: [Int]) -> Bool {
  require 0 <= shift < 64

  every k, hint in hints {
    every old_at in -past_all..past_all { old_at >> shift < k or hint <= best(seen, old_at) }
  }
}
