// Finds the lines that occur once on each side, and keeps the longest set that stays in order.
//
// Similar files have millions of such lines, but in few runs, so everything here works on runs.
import ./chain
import ./runs { Run }

// `labels` is for the old side's `old_count` lines followed by the new side's. Each is the position
// in that list of the line's first copy. The anchors are returned in order.
pub fn find(labels: [Int], old_count: Size) -> List<Run> {
  runs = unique_runs(labels, old_count)
  blocks = runs.map(run => chain.block(run.old_at, run.size))
  chain.longest([blocks], old_count)[0].map(index => runs[index])
}

// What's known about an old line, while copies of it are counted.
type Copies = only_old | one_each | repeated

// Returns every line that occurs once on each side, in the new side's order.
fn unique_runs(labels: [Int], old_count: Size) -> List<Run> {
  require old_count <= labels.size

  var copies = List.filled(old_count, Copies.only_old)
  for at, label in labels[..old_count] {
    if label != at { copies[label] = :repeated }
  }

  new_labels = labels[old_count..]
  for label in new_labels {
    if label < old_count {
      copies[label] = if copies[label] is :only_old { :one_each } else { :repeated }
    }
  }

  var runs = List<Run>(), at = 0
  while at < new_labels.size {
    first = new_labels[at]
    var size = 0
    while at + size < new_labels.size
        and size < chain.max_block_lines
        and new_labels[at + size] == first + size
        and first + size < old_count
        and copies[first + size] is :one_each {
      size += 1
    }

    if size > 0 { runs.push(Run { old_at: first, new_at: at, size }) }
    at += max(size, 1)
  }

  runs
}
