// Chooses anchors within one large gap, where it could be divided. A line that's repeated in the
// files may still occur once on each side of a gap. anchoring.stet chooses the files' own anchors.
//
// There may be millions of anchors, but in few runs, so everything here works on runs.
import ../hashing
import ./chain
import ./labels
import ./runs { Run }

// A *passage* is this many lines in a row. Where every line is repeated, a passage is usually still
// unique, even if there are only two kinds of line. Its first line is then an anchor.
const passage_lines = 32

// Anchors are *dense* if there's one for this many lines of the gap's shorter side.
const lines_per_dense_anchor = 16

// The labels of the lines on each side of a gap.
pub data GapLines { before: [Int], after: [Int], seed: u64 }

fn GapLines.size(self) -> Int { @before.size + @after.size }

fn GapLines.shorter_side(self) -> Int { min(@before.size, @after.size) }

// Anchors the gap by its unique lines. If those are sparse, unique passages may give more.
// Positions count from the gap's start.
pub fn GapLines.anchors(self) -> List<Run> {
  var by_lines = List<Run>()
  if @may_have_unique_line() { by_lines = longest_in_order(@label_lines(), @before.size) }
  if @has_dense(by_lines) or @shorter_side() < passage_lines { return by_lines }
  by_passages = longest_in_order(@label_passages(), @before.size - passage_lines + 1)
  if lines_in(by_passages) > lines_in(by_lines) { by_passages } else { by_lines }
}

pub fn GapLines.has_dense(self, anchors: [Run]) -> Bool {
  lines_in(anchors) * lines_per_dense_anchor >= @shorter_side()
}

fn lines_in(all: [Run]) -> Int { all.sum(run => run.size) }

// Labeling a giant gap takes more memory than anything else. If its lines are all repeated, a count
// can show that with much less, unless their labels are too far apart for a table.
fn GapLines.may_have_unique_line(self) -> Bool {
  (some(lowest), some(highest)) = (@before.min(), @before.max()) else return false
  if highest - lowest >= @size() { return true }
  var counts = List.filled(highest - lowest + 1, [u8(0); 2])
  for side, lines in [@before, @after] {
    for label in lines {
      if edit counts.get(label - lowest) is some(count) { count[side] = min(count[side] + 1, 2) }
    }
  }

  counts.has([1, 1])
}

// Labels the lines again, as if the two sides were whole files.
pub fn GapLines.label_lines(self) -> List<Int> { @label_each(1) }

// A *streak* is one line over and over, for at least a passage. Passages among streaks are all much
// alike, but the streaks' lengths aren't. So those become part of their lines' labels.
fn GapLines.label_passages(self) -> List<Int> {
  sides = [@before, @after]
  streaks = sides.map(lines => streaks_in(lines))
  if streaks.all(found => found.is_empty()) { return @label_each(passage_lines) }

  // Both sides have lines, so a streak is shorter than the gap. Multiplying by the gap's size thus
  // leaves room to add a length, without reaching another label. A label is an old line's position,
  // so the product fits unless a file has over 2^31 lines, and then it panics and doesn't wrap.
  var marked = sides.map(lines => lines.map(label => label * @size()))
  for side, found in streaks {
    for (at, end) in found {
      for edit label in marked[side][at..end] { label += end - at }
    }
  }

  GapLines { before: marked[0], after: marked[1], seed: @seed }.label_each(passage_lines)
}

// Labels each `width` lines in a row, for the old side and then the new one.
fn GapLines.label_each(self, width: Int) -> List<Int> {
  (before, after) = (@before, @after)
  (old_count, new_count) = (before.size - width + 1, after.size - width + 1)
  labels.assign(
    old_count + new_count,
    i => if i < old_count { before[i..][..width] } else { after[i - old_count..][..width] },
    lines => hashing.of_labels(lines, @seed),
  )
}

// Returns where each starts and ends.
fn streaks_in(lines: [Int]) -> List<(Int, Int)> {
  var found = List<(Int, Int)>(), start = 0
  for end in 1..=lines.size {
    if lines.get(end) == lines[start] { continue }
    if end - start >= passage_lines { found.push((start, end)) }
    start = end
  }

  found
}

// Returns the longest set of lines that occur once on each side, and stay in order.
//
// `all` labels the old side's `old_count` lines followed by the new side's. Each label is the
// position in that list of the line's first copy.
pub fn longest_in_order(all: [Int], old_count: Size) -> List<Run> {
  runs = unique_runs(all, old_count)
  blocks = runs.map(run => chain.block(run.old_at, run.size))
  chain.longest([blocks], old_count)[0].map(index => runs[index])
}

// What's known about an old line, while copies of it are counted.
type Copies = only_old | one_each | repeated

// Returns every line that occurs once on each side, in the new side's order.
fn unique_runs(all: [Int], old_count: Size) -> List<Run> {
  require old_count <= all.size

  var copies = List.filled(old_count, Copies.only_old)
  for at, label in all[..old_count] {
    if label != at { copies[label] = :repeated }
  }

  new_labels = all[old_count..]
  for label in new_labels {
    if label < old_count {
      copies[label] = if copies[label] is :only_old { :one_each } else { :repeated }
    }
  }

  var runs = List<Run>(), at = 0
  while at < new_labels.size {
    first = new_labels[at]
    var size = 0
    while at + size < new_labels.size
        and size < chain.max_block_lines
        and new_labels[at + size] == first + size
        and first + size < old_count
        and copies[first + size] is :one_each {
      size += 1
    }

    if size > 0 { runs.push(Run { old_at: first, new_at: at, size }) }
    at += max(size, 1)
  }

  runs
}
