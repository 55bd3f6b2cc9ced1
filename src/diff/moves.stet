// Finds blocks of lines that were removed at one place and added at another.
//
// A *triple* is `min_block` changed lines in a row. A removed triple that equals an added one is
// the seed of a block, which grows in both directions over changed lines that no other block has.
//
// If an added triple has a line that isn't repeated, that line says where it would have been
// removed. Only the *common* triples, whose lines are all repeated, have to be searched for.
import parallel
import ../bits { Bits }
import ../hashing
import ../lists
import ./changes { Change }
import ./labels
import ./matching { Labeler, Matching }
import ./runs { Run, append_run }
import ./spans { no_line }

// Fewer lines than this often match by chance.
pub const min_block = 3

const no_triple = -1

// Returns the blocks in the old file's order. No line is in two of them.
pub fn find(lines: Matching, all: [Change], seed: u64) -> List<Run> {
  large = parallel.filter(all, change => max(change.removed(), change.added()) >= min_block)
  added = parallel.filled_by(lines.after.batches(), k => added_triples(lines, large, k))
  removed = parallel.filled_by(lines.before.batches(), k => removed_triples(lines, large, k))
  var common = CommonTriples.new(removed, added, seed), blocks = Blocks.new(lines, large)

  // A triple that was removed several times could be matched to the wrong copy, which would break
  // up a longer block. So those wait for a second pass.
  var next = common.removed_count
  for batch in added {
    for run in batch.seeds {
      while common.triples.get(next) is some(triple) and triple.at < run.new_at {
        common.try_triple(next, edit blocks, allows_repeats: false)
        next += 1
      }

      for k in 0..run.size { blocks.try_seed(run.old_at + k, run.new_at + k) }
    }
  }

  for i in next..common.triples.size { common.try_triple(i, edit blocks, allows_repeats: false) }
  for i in common.removed_count..common.triples.size {
    common.try_triple(i, edit blocks, allows_repeats: true)
  }

  blocks.found.sort_by_int(block => block.old_at)
  take blocks.found
}

type Triple { at: Int, labels: [Int; min_block] }

// A batch's added triples. Each of `seeds` is for `size` triples in a row that equal old ones.
type Added { seeds: List<Run> = [], common: List<Triple> = [] }

fn added_triples(lines: Matching, all: [Change], batch: Int) -> Added {
  (first, limit) = (lines.after.firsts[batch], lines.after.firsts[batch + 1])
  var found = Added {}, labeler = lines.labeler(), partners = List<Int>()
  for change in all[all.partition_point(each => each.new_end <= first)..] {
    if change.new_at >= limit { break }
    (at, end) = (max(change.new_at, first), min(change.new_end, limit + min_block - 1))
    partners.grow_to(end - at, no_line)
    labeler.find_partners(at, edit partners[..end - at])
    for i in 0..=end - at - min_block {
      lines.repeated.prefetch(partners.get(i + 16) else 0)
      found.add(lines, edit labeler, at + i, [partners[i], partners[i + 1], partners[i + 2]])
    }
  }

  found
}

inline fn Added.add(
  edit self,
  lines: Matching,
  edit labeler: Labeler,
  at: Int,
  partners: [Int; min_block],
) {
  if partners.any(line => line == no_line) { return }
  single = partners.find_where(line => not lines.repeated.has(line)) else {
    var triple = Triple { at, labels: partners }
    for edit label in triple.labels { label = labeler.label(label) }
    @common.push(triple)
    return
  }

  old_at = partners[single] - single
  if old_at < 0 or old_at + min_block > lines.before.count() { return }
  for k in 0..min_block {
    if not labeler.are_equal(old_at + k, partners[k]) { return }
  }

  append_run(edit @seeds, Run { old_at, new_at: at, size: 1 })
}

// Returns the common triples that start in a batch of the old file.
fn removed_triples(lines: Matching, all: [Change], batch: Int) -> List<Triple> {
  (first, limit) = (lines.before.firsts[batch], lines.before.firsts[batch + 1])
  var found = List<Triple>(), labeler = lines.labeler()
  for change in all[all.partition_point(each => each.old_end <= first)..] {
    if change.old_at >= limit { break }
    end = min(change.old_end - min_block + 1, limit)
    var at = lines.repeated.first_in(max(change.old_at, first), end)
    while at < end {
      if lines.repeated.count_in(at, at + min_block) == min_block {
        var triple = Triple { at, labels: [0; min_block] }
        for k in 0..min_block { triple.labels[k] = labeler.label(at + k) }
        found.push(triple)
      }

      at = lines.repeated.first_in(at + 1, end)
    }
  }

  found
}

// The removed triples and then the added ones. Each label has a chain of the removed triples that
// may still be free.
type CommonTriples {
  triples: List<Triple>,
  removed_count: Size,
  labels: List<Int>,
  first_copy: List<Int>,
  next_copy: List<Int>,
}

fn CommonTriples.new(removed: [List<Triple>], added: [Added], seed: u64) -> CommonTriples {
  removed_count = removed.sum(batch => batch.size)
  triples = lists.flattened(
    removed.map(batch => batch[..]) + added.map(batch => batch.common[..]),
    Triple { at: 0, labels: [0; min_block] },
  )
  triple_labels = labels.assign(
    triples.size,
    i => triples[i].labels[..],
    triple => hashing.of_labels(triple, seed),
  )
  var first_copy = List.filled(removed_count, no_triple)
  var next_copy = List.filled(removed_count, no_triple)
  for i in reverse 0..removed_count { next_copy[i] = replace(edit first_copy[triple_labels[i]], i) }
  CommonTriples { triples, removed_count, labels: triple_labels, first_copy, next_copy }
}

inline fn CommonTriples.try_triple(
  edit self,
  added: Int,
  edit blocks: Blocks,
  allows_repeats: Bool,
) {
  (label, at) = (@labels[added], @triples[added].at)
  if not is_triple_in(blocks.free_new, at) or label >= @removed_count { return }
  if not allows_repeats and @next_copy[label] != no_triple { return }
  edit removed = @first_copy[label]
  while removed != no_triple and not is_triple_in(blocks.free_old, @triples[removed].at) {
    removed = @next_copy[removed]
  }

  if removed != no_triple { blocks.grow_from(@triples[removed].at, at) }
}

// A line is free if it's changed and isn't in a block yet. `span` is the last one that was needed.
type Blocks {
  labeler: Labeler,
  free_old: Bits,
  free_new: Bits,
  span: Run = Run { old_at: 0, new_at: 0, size: 0 },
  found: List<Run> = [],
}

fn Blocks.new(lines: Matching, all: [Change]) -> Blocks {
  var free_old = Bits.new(lines.before.count()), free_new = Bits.new(lines.after.count())
  for change in all {
    free_old.add_range(change.old_at, change.old_end)
    free_new.add_range(change.new_at, change.new_end)
  }

  Blocks { labeler: lines.labeler(), free_old, free_new }
}

inline fn is_triple_in(free: Bits, at: Int) -> Bool {
  free.has(at) and free.count_in(at, at + min_block) == min_block
}

inline fn Blocks.try_seed(edit self, removed: Int, added: Int) {
  if is_triple_in(@free_new, added) and is_triple_in(@free_old, removed) {
    @grow_from(removed, added)
  }
}

inline fn Blocks.can_pair(edit self, removed: Int, added: Int) -> Bool {
  if min(removed, added) < 0 or not (@free_old.has(removed) and @free_new.has(added)) {
    return false
  }

  if not @span.new_at <= added < @span.new_end() {
    (span, true) = @labeler.span_of(added) else return false
    @span = span
  }

  @labeler.are_equal(removed, @span.old_at + added - @span.new_at)
}

fn Blocks.grow_from(edit self, removed: Int, added: Int) {
  var above = 0, below = 0
  while @can_pair(removed - above - 1, added - above - 1) { above += 1 }
  while @can_pair(removed + below, added + below) { below += 1 }
  @free_old.remove_range(removed - above, removed + below)
  @free_new.remove_range(added - above, added + below)
  @found.push(Run { old_at: removed - above, new_at: added - above, size: above + below })
}
