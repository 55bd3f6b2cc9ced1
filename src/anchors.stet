// Finds the lines that occur once on each side, and keeps the longest set that stays in order.
//
// Similar files have millions of such lines, but in few runs, so everything here works on runs.

// `size` lines that are the same on both sides, starting at these positions.
pub data Run { old_at: Int, new_at: Int, size: Int }

pub fn Run.old_end(self) -> Int { @old_at + @size }

pub fn Run.new_end(self) -> Int { @new_at + @size }

// `labels` is for the old side's `old_count` lines followed by the new side's. Each is the position
// in that list of the line's first copy. The anchors are returned in order.
pub fn find(labels: [Int], old_count: Size) -> List<Run> {
  longest_in_order(unique_runs(labels, old_count))
}

// What's known about an old line, while copies of it are counted.
type Copies = only_old | one_each | repeated

// Returns every line that occurs once on each side, in the new side's order.
pub fn unique_runs(labels: [Int], old_count: Size) -> List<Run> {
  require old_count <= labels.size

  var copies = List.filled(old_count, Copies.only_old)
  for at, label in labels[..old_count] {
    if label != at { copies[label] = :repeated }
  }

  new_labels = labels[old_count..]
  for label in new_labels {
    if label < old_count {
      copies[label] = if copies[label] is :only_old { :one_each } else { :repeated }
    }
  }

  var runs = List<Run>(), at = 0
  while at < new_labels.size {
    first = new_labels[at]
    var size = 0
    while at + size < new_labels.size
        and new_labels[at + size] == first + size
        and first + size < old_count
        and copies[first + size] is :one_each {
      size += 1
    }

    if size > 0 { runs.push(Run { old_at: first, new_at: at, size }) }
    at += max(size, 1)
  }

  runs
}

// The best way found so far to choose some number of lines: it ends in this run, at an old position
// that's as low as possible.
type Ending { old_at: Int, run: Int }

// This is patience sorting, a run at a time. No other run has a line between two of a run's lines,
// on either side, so a longest set takes all of a run or none of it.
fn longest_in_order(runs: [Run]) -> List<Run> {
  // endings[n] is for n + 1 lines. Its `old_at` is where its run starts, which orders it against
  // every other run just as its own line would.
  var endings = List<Ending>(), previous = List<Int?>()
  previous.reserve_exact(runs.size)
  for index, run in runs {
    lines_before = endings.partition_point(ending => ending.old_at < run.old_at)
    previous.push(if lines_before > 0 { endings[lines_before - 1].run } else { none })
    ending = Ending { old_at: run.old_at, run: index }
    endings[lines_before..min(lines_before + run.size, endings.size)].fill(ending)
    endings.grow_to(lines_before + run.size, ending)
  }

  var chosen = List<Run>(), next = endings.last()?.run
  while next is some(index) {
    chosen.push(runs[index])
    next = previous[index]
  }

  chosen.reverse()
  chosen
}
