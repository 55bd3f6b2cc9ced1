// Compares two files, by running each stage in turn.
import ./anchors { Run }
import ./changes { Change }
import ./gaps
import ./hashing
import ./labels
import ./lines { Lines }
import ./moves

// The changes are in order, with at least one unchanged line between any two. The moved blocks are
// among their lines.
pub type Comparison {
  pub readonly before: Lines,
  pub readonly after: Lines,
  pub readonly changes: List<Change>,
  pub readonly moved: List<Run>,
}

// `seed` and `threads` only affect how long it takes.
pub fn Comparison.new(old_bytes: [u8], new_bytes: [u8], seed: u64, threads: Int) -> Comparison {
  (before, after) = (Lines.new(old_bytes), Lines.new(new_bytes))
  old_count = before.count()
  line_labels = labels.assign(
    old_count + after.count(),
    i => if i < old_count { before.line(i) } else { after.line(i - old_count) },
    line => hashing.of_bytes(line, seed),
  )
  changes = gaps.compare(line_labels, old_count, seed, threads)
  Comparison { before, after, changes, moved: moves.find(line_labels, old_count, changes, seed) }
}
