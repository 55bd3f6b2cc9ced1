// Checks that the bytes have been compared for all that a report will call the same: every line
// outside the changes, and every moved block. So neither a hash nor a bug in the search can leave a
// difference out of a report.
//
// Most lines were compared as the new file was read. The others are read again here.
import cores
import ./anchors { Run }
import ./changes { Change }
import ./matching { Matching }
import ./scanning { Scanned }

pub data Files { lines: read Matching, before: read Scanned, after: read Scanned }

// How many lines are read at a time.
const piece_lines = 1 << 11

pub fn Files.confirm(self, all: [Change], moved: [Run]) -> Bool {
  for k in 0..=all.size {
    if kept_before(@lines, all, k) is none { return false }
  }

  blocks = moved.sorted_by(block => block.new_at)
  batches = List.filled_by(@lines.after.batches(), k => k)
  cores.map(batches, k => @are_equal(uncompared(@lines, all, blocks, k))).all(verdict => verdict)
}

// Returns the lines just before change k, or after them all if k is `all.size`. It returns none if
// the changes are out of order, or if the files have different numbers of lines there.
inline fn kept_before(lines: Matching, all: [Change], k: Int) -> Run? {
  var old_at = 0, new_at = 0, old_end = lines.before.count(), new_end = lines.after.count()
  if all.get(k - 1) is some(last) {
    if last.removed() < 0 or last.added() < 0 { return none }
    (old_at, new_at) = (last.old_end, last.new_end)
  }

  if all.get(k) is some(next) { (old_end, new_end) = (next.old_at, next.new_at) }
  size = old_end - old_at
  if size >= 0 and new_end - new_at == size { Run { old_at, new_at, size } } else { none }
}

// Returns what's still to be compared in a batch of the new file.
fn uncompared(lines: Matching, all: [Change], blocks: [Run], batch: Int) -> List<Run> {
  (first, limit) = (lines.after.firsts[batch], lines.after.firsts[batch + 1])
  var found = List<Run>(), span = 0
  for k in all.partition_point(change => change.new_at <= first)..=all.size {
    kept = kept_before(lines, all, k) else panic("the changes were found to be in order")
    if kept.new_at >= limit { break }
    add_uncompared(edit found, lines, batch, kept, edit span)
  }

  span = 0
  for block in blocks[blocks.partition_point(each => each.new_end() <= first)..] {
    if block.new_at >= limit { break }
    add_uncompared(edit found, lines, batch, block, edit span)
  }

  found
}

// Adds the parts of `run` that are in the batch, and weren't compared with just those old lines.
// `index` is a span that doesn't come after the run's first.
inline fn add_uncompared(
  edit found: List<Run>,
  lines: Matching,
  batch: Int,
  run: Run,
  edit index: Int,
) {
  (spans, first) = (lines.spans[batch], lines.after.firsts[batch])
  (shift, end) = (run.old_at - run.new_at, min(run.new_end(), first + spans.count))
  var at = max(run.new_at, first)
  while at < end {
    while first + spans.run(index).new_end() <= at { index += 1 }
    span = spans.run(index)
    size = min(first + span.new_end(), end) - at
    if spans.kind(index) is not :compared or span.old_at != first + span.new_at + shift {
      anchors.append(edit found, Run { old_at: at + shift, new_at: at, size })
    }

    at += size
  }
}

fn Files.are_equal(self, runs: [Run]) -> Bool {
  var before = @before.reader(), after = @after.reader()
  for run in runs {
    for done in 0..run.size by piece_lines {
      end = min(done + piece_lines, run.size)
      old_text = before.text(run.old_at + done, run.old_at + end)
      if old_text != after.text(run.new_at + done, run.new_at + end) { return false }
    }
  }

  true
}
