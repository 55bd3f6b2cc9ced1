// Compares two files, by running each stage in turn.
import ./anchoring
import ./anchors { Run }
import ./changes { Change }
import ./matching
import ./moves
import ./scanning { Scanned }
import ./source { Source }
import ./tuning { Tuning }
import ./verify

// The changes are in order, with at least one unchanged line between any two. The moved blocks are
// among their lines.
pub type Comparison {
  pub readonly before: Scanned,
  pub readonly after: Scanned,
  pub readonly changes: List<Change>,
  pub readonly moved: List<Run>,
}

// Two lines that were wrongly presumed equal make no difference unless they become an anchor or
// part of a moved block. Those are compared, so we then know to start again.
pub fn Comparison.new(old_file: Source, new_file: Source, tuning: Tuning) -> Comparison {
  for settings in [tuning, tuning.presuming_nothing()] {
    if take attempt(old_file, new_file, settings) is some(compared) { return compared }
  }

  panic("the changes that were found don't turn the old file into the new one")
}

fn attempt(old_file: Source, new_file: Source, tuning: Tuning) -> Comparison? {
  from old_file, new_file
  claim if succeeds and result is not none { verify.Files.confirm returned true }

  (lines, before, after) = matching.read(old_file, new_file, tuning)
  changes = anchoring.find_changes(lines, tuning)
  moved = moves.find(lines, changes, tuning.seed)
  is_right = verify.Files { lines, before, after }.confirm(changes, moved)
  before.check_unchanged()
  after.check_unchanged()
  if is_right { Comparison { before, after, changes, moved } } else { none }
}
