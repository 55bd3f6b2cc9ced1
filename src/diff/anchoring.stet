// Finds the changes between two matched files: chooses the anchors, and has their gaps solved.
import parallel
import ../bits { Bits }
import ../lists { running_totals }
import ../tuning { Tuning }
import ./chain
import ./changes { Change }
import ./gaps
import ./matching { Matching }
import ./runs { Run }

// Returns the changes, in order.
pub fn find_changes(lines: Matching, tuning: Tuning) -> List<Change> {
  batches = gaps_between_anchors(lines)
  hard = all_changes(parallel.map(batches, all => all.filter(gap => needs_search(lines, gap))))
  solved = solve(lines, hard, tuning)
  if hard.is_empty() { return all_changes(batches) }
  all_changes(parallel.map(batches, all => with_solutions(lines, all, solved)))
}

// Returns a span from its first unique line to its last, or none if it has no such line.
inline fn candidate(lines: Matching, batch: Int, index: Int) -> Run? {
  spans = lines.spans[batch]
  if spans.kind(index) is :unmatched { return none }
  span = spans.run(index)
  new_at = lines.after.firsts[batch] + span.new_at
  if lines.unique.has(span.old_at) and lines.unique.has(span.old_end() - 1) {
    return Run { ..span, new_at }
  }

  old_at = lines.unique.first_in(span.old_at, span.old_end())
  if old_at == span.old_end() { return none }
  end = lines.unique.last_before(span.old_end()) + 1
  Run { old_at, new_at: new_at + old_at - span.old_at, size: end - old_at }
}

// Returns a batch's blocks, and the spans that they start at. A block's unique lines follow one
// another in both files, with no other unique line between them.
simd fn blocks_in(lines: Matching, batch: Int) -> (List<Int>, Bits) {
  (spans, old_count) = (lines.spans[batch], lines.before.count())
  var blocks = List<Int>(), starts = Bits.new(spans.size()), old_at = 0, size = 0, end = old_count
  for index in 0..spans.size() {
    lines.unique.prefetch(spans.upcoming_line(index))
    run = candidate(lines, batch, index) else continue
    if lines.unique.first_in(end, old_count) != run.old_at {
      if size > 0 { blocks.push(chain.block(old_at, size)) }
      (old_at, size) = (run.old_at, 0)
      starts.add(index)
    }

    end = run.old_end()
    size += if run.size == 1 { 1 } else { lines.unique.count_in(run.old_at, end) }
  }

  if size > 0 { blocks.push(chain.block(old_at, size)) }
  blocks.shrink_to_fit()
  starts.add(spans.size())
  (blocks, starts)
}

// Returns the gap before each of a batch's anchors, and then one that starts after the last. Only
// the end of the first is known. Empty gaps between those two are left out, as are the gaps within
// a span, whose sides are the same.
fn gaps_in(lines: Matching, batch: Int, starts: [Int], chosen: [Int]) -> List<Change> {
  var found = List<Change>(), gap = Change.whole(0, 0)
  for block in chosen {
    for index in starts[block]..starts[block + 1] {
      run = candidate(lines, batch, index) else continue
      (gap.old_end, gap.new_end) = (run.old_at, run.new_at)
      if found.is_empty() or gap.size() > 0 { found.push(gap) }
      (gap.old_at, gap.new_at) = (run.old_end(), run.new_end())
    }
  }

  found.push(gap)
  found.shrink_to_fit()
  found
}

// Returns the gaps that aren't empty, in batches.
fn gaps_between_anchors(lines: Matching) -> List<List<Change>> {
  var blocks = List<List<Int>>(), starts = List<Bits>()
  both = parallel.filled_by(lines.spans.size, k => blocks_in(lines, k))
  for (found, places) in take both {
    blocks.push(found)
    starts.push(places)
  }

  chosen = chain.longest(blocks, lines.before.count())
  var batches = parallel.filled_by(chosen.size, k => gaps_in(lines, k, starts[k].list(), chosen[k]))
  var rest = Change.whole(lines.before.count(), lines.after.count())
  for edit batch in batches {
    last = batch.remove(batch.size - 1)
    if batch.is_empty() { continue }
    (batch[0].old_at, batch[0].new_at) = (rest.old_at, rest.new_at)
    (rest.old_at, rest.new_at) = (last.old_at, last.new_at)
    if batch[0].size() == 0 { batch.remove(0) }
  }

  if rest.size() > 0 { batches.push([rest]) }
  batches
}

// A unique line that's on both sides of a gap would be one more anchor. So without a repeated line,
// the sides have nothing in common, and the gap is one change.
inline fn needs_search(lines: Matching, gap: Change) -> Bool {
  lines.repeated.first_in(gap.old_at, gap.old_end) < gap.old_end and gap.added() > 0
}

const chunk_labels = 1 << 12

// Labels just the gaps' lines, as if there were one line between each gap and the next.
fn solve(lines: Matching, all: [Change], tuning: Tuning) -> List<Change> {
  old_starts = running_totals(all, gap => gap.removed() + 1)
  new_starts = running_totals(all, gap => gap.added() + 1)
  var before = List.filled(old_starts[all.size], 0), after = List.filled(new_starts[all.size], 0)
  before.parallel_chunks(chunk_labels, (first, edit chunk) => {
    var labeler = lines.labeler()
    each_gap_in(old_starts, first, edit chunk, (k, skipped, edit labels) => {
      for i, edit label in labels { label = labeler.label(all[k].old_at + skipped + i) }
    })
  })

  after.parallel_chunks(chunk_labels, (first, edit chunk) => {
    var labeler = lines.labeler()
    each_gap_in(new_starts, first, edit chunk, (k, skipped, edit labels) => {
      labeler.find_partners(all[k].new_at + skipped, edit labels)
      for edit label in labels { label = labeler.label(label) }
    })
  })

  packed = List.filled_by(all.size, k => all[k].moved_to(old_starts[k], new_starts[k]))
  var found = gaps.solve(before, after, packed, tuning.seed, tuning.threads), k = 0
  for edit change in found {
    while old_starts[k + 1] <= change.old_at { k += 1 }
    old_at = all[k].old_at + change.old_at - old_starts[k]
    change = change.moved_to(old_at, all[k].new_at + change.new_at - new_starts[k])
  }

  found
}

// Visits each gap's part of the chunk that begins at `first`, with the gap's number and how many of
// its lines come before that part.
inline fn each_gap_in(
  starts: [Int],
  first: Int,
  edit chunk: [Int],
  visit: fn(Int, Int, edit [Int]),
) {
  var k = starts.partition_point(start => start <= first) - 1
  while starts[k] < first + chunk.size {
    (at, end) = (max(starts[k], first), min(starts[k + 1] - 1, first + chunk.size))
    visit(k, at - starts[k], edit chunk[at - first..end - first])
    k += 1
  }
}

// Replaces each gap that needed a search with its changes.
fn with_solutions(lines: Matching, all: [Change], solved: [Change]) -> List<Change> {
  start = all.first()?.old_at else return []
  var found = List<Change>(), next = solved.partition_point(change => change.old_at < start)
  for gap in all {
    if not needs_search(lines, gap) { found.push(gap) }
    while solved.get(next) is some(change) and change.old_at <= gap.old_end {
      found.push(change)
      next += 1
    }
  }

  found
}

fn all_changes(batches: [List<Change>]) -> List<Change> {
  lists.flattened(batches.map(batch => batch[..]), Change.whole(0, 0))
}
