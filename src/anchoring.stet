// Finds the changes between two matched files: chooses the anchors, and has their gaps solved.
import parallel
import ./anchors { Run }
import ./chain
import ./changes { Change }
import ./gaps
import ./lists { running_totals }
import ./matching { Matching }
import ./tuning { Tuning }

// Returns the changes, in order.
pub fn find_changes(lines: Matching, tuning: Tuning) -> List<Change> {
  batches = gaps_between_anchors(lines)
  hard = joined(parallel.map(batches, all => all.filter(gap => needs_search(lines, gap))))
  solved = solve(lines, hard, tuning)
  if hard.is_empty() { return joined(batches) }
  joined(parallel.map(batches, all => with_solutions(lines, all, solved)))
}

// Visits a batch's spans that have unique lines, each from its first such line to its last. `visit`
// also gets their number, and whether the span starts a block. A block's unique lines follow one
// another in both files, with no other unique line between them.
inline fn each_candidate(lines: Matching, batch: Int, visit: fn(Run, Int, Bool)) {
  (spans, unique, old_count) = (lines.spans[batch], lines.unique, lines.before.count())
  var next_unique = old_count
  for index in 0..spans.size() {
    if spans.kind(index) is :unmatched { continue }
    span = spans.run(index)
    old_at = unique.first_in(span.old_at, span.old_end())
    if old_at == span.old_end() { continue }
    end = unique.last_before(span.old_end()) + 1
    new_at = lines.after.firsts[batch] + span.new_at + old_at - span.old_at
    run = Run { old_at, new_at, size: end - old_at }
    visit(run, unique.count_in(old_at, end), old_at != next_unique)
    next_unique = unique.first_in(end, old_count)
  }
}

simd fn blocks_in(lines: Matching, batch: Int) -> List<Int> {
  var blocks = List<Int>(), old_at = 0, size = 0
  each_candidate(lines, batch, (run, count, starts_block) => {
    if starts_block {
      if size > 0 { blocks.push(chain.block(old_at, size)) }
      (old_at, size) = (run.old_at, 0)
    }

    size += count
  })

  if size > 0 { blocks.push(chain.block(old_at, size)) }
  blocks.shrink_to_fit()
  blocks
}

// Returns the gap before each of a batch's anchors, and then one that starts after the last. Only
// the end of the first is known. Empty gaps between those two are left out, as are the gaps within
// a span, whose sides are the same.
simd fn gaps_in(lines: Matching, batch: Int, chosen: [Int]) -> List<Change> {
  var found = List<Change>(), gap = Change.whole(0, 0), block = -1, rest = chosen, is_chosen = false
  each_candidate(lines, batch, (run, _, starts_block) => {
    if starts_block {
      block += 1
      is_chosen = rest.first() == block
      if is_chosen { rest = rest[1..] }
    }

    if is_chosen {
      (gap.old_end, gap.new_end) = (run.old_at, run.new_at)
      if found.is_empty() or gap.size() > 0 { found.push(gap) }
      (gap.old_at, gap.new_at) = (run.old_end(), run.new_end())
    }
  })

  found.push(gap)
  found.shrink_to_fit()
  found
}

// Returns the gaps that aren't empty, in batches.
fn gaps_between_anchors(lines: Matching) -> List<List<Change>> {
  blocks = parallel.filled_by(lines.spans.size, k => blocks_in(lines, k))
  chosen = chain.longest(blocks, lines.before.count())
  var batches = parallel.filled_by(chosen.size, k => gaps_in(lines, k, chosen[k]))
  var rest = Change.whole(lines.before.count(), lines.after.count())
  for edit batch in batches {
    last = batch.remove(batch.size - 1)
    if batch.is_empty() { continue }
    (batch[0].old_at, batch[0].new_at) = (rest.old_at, rest.new_at)
    (rest.old_at, rest.new_at) = (last.old_at, last.new_at)
    if batch[0].size() == 0 { batch.remove(0) }
  }

  if rest.size() > 0 { batches.push([rest]) }
  batches
}

// A unique line that's on both sides of a gap would be one more anchor. So without a repeated line,
// the sides have nothing in common, and the gap is one change.
inline fn needs_search(lines: Matching, gap: Change) -> Bool {
  lines.repeated.first_in(gap.old_at, gap.old_end) < gap.old_end and gap.added() > 0
}

// Labels just the gaps' lines, as if there were one line between each gap and the next.
fn solve(lines: Matching, all: [Change], tuning: Tuning) -> List<Change> {
  old_starts = running_totals(all, gap => gap.removed() + 1)
  new_starts = running_totals(all, gap => gap.added() + 1)
  var before = List.filled(old_starts[all.size], 0), after = List.filled(new_starts[all.size], 0)
  parallel.parts(edit before, old_starts, (k, edit labels) => {
    var labeler = lines.labeler()
    for i in 0..all[k].removed() { labels[i] = labeler.label(all[k].old_at + i) }
  })

  parallel.parts(edit after, new_starts, (k, edit labels) => {
    var labeler = lines.labeler()
    lines.find_partners(all[k].new_at, edit labels[..all[k].added()])
    for edit label in labels[..all[k].added()] { label = labeler.label(label) }
  })

  packed = List.filled_by(all.size, k => all[k].moved_to(old_starts[k], new_starts[k]))
  var found = gaps.solve(before, after, packed, tuning.seed, tuning.threads), k = 0
  for edit change in found {
    while old_starts[k + 1] <= change.old_at { k += 1 }
    old_at = all[k].old_at + change.old_at - old_starts[k]
    change = change.moved_to(old_at, all[k].new_at + change.new_at - new_starts[k])
  }

  found
}

// Replaces each gap that needed a search with its changes.
fn with_solutions(lines: Matching, all: [Change], solved: [Change]) -> List<Change> {
  start = all.first()?.old_at else return []
  var found = List<Change>(), next = solved.partition_point(change => change.old_at < start)
  for gap in all {
    if not needs_search(lines, gap) { found.push(gap) }
    while solved.get(next) is some(change) and change.old_at <= gap.old_end {
      found.push(change)
      next += 1
    }
  }

  found
}

fn joined(batches: [List<Change>]) -> List<Change> {
  lists.joined(batches.map(batch => batch[..]), Change.whole(0, 0))
}
