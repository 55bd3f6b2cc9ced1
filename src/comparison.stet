// Compares two files, by running each stage in turn.
import ./anchors { Run }
import ./changes { Change }
import ./gaps
import ./hashing
import ./labels
import ./lines { Lines }
import ./moves
import ./scanning { Scanned }
import ./source { Source, Window }
import ./tuning { Tuning }
import ./verify

// The changes are in order, with at least one unchanged line between any two. The moved blocks are
// among their lines.
pub type Comparison {
  pub readonly before: Scanned,
  pub readonly after: Scanned,
  pub readonly changes: List<Change>,
  pub readonly moved: List<Run>,
}

pub fn Comparison.new(old_file: Source, new_file: Source, tuning: Tuning) -> Comparison {
  (seed, threads) = (tuning.seed, tuning.threads)
  var old_window = Window.new(old_file), new_window = Window.new(new_file)
  old_bytes = old_window.read(0, old_file.size())
  new_bytes = new_window.read(0, new_file.size())
  (before, after) = (Lines.new(old_bytes), Lines.new(new_bytes))
  old_count = before.count()
  hasher = hashing.LineHasher.new(seed)
  line_labels = labels.assign(
    old_count + after.count(),
    i => if i < old_count { before.line(i) } else { after.line(i - old_count) },
    line => hasher.of(line),
  )
  changes = gaps.compare(line_labels, old_count, seed, threads)
  if not verify.rebuilds(old_bytes, new_bytes, in_bytes(changes, before, after)) {
    panic("the changes that were found don't turn the old file into the new one")
  }

  Comparison {
    before: Scanned.whole(old_file, tuning),
    after: Scanned.whole(new_file, tuning),
    changes,
    moved: moves.find(line_labels, old_count, changes, seed),
  }
}

// Turns the changes' line positions into byte positions.
pub fn in_bytes(all: [Change], before: Lines, after: Lines) -> List<Change> {
  all.map(change => Change {
    old_at: before.starts[change.old_at],
    old_end: before.starts[change.old_end],
    new_at: after.starts[change.new_at],
    new_end: after.starts[change.new_end],
  })
}
