// Compares two files, by running each stage in turn.
import ../lines
import ../scanning { Scanned }
import ../source { Source }
import ../tuning { Tuning }
import ./anchoring
import ./changes { Change }
import ./matching
import ./moves
import ./runs { Run }
import ./sides { Sides }
import ./verify

// The changes are in order, with at least one unchanged line between any two. The moved blocks are
// among their lines.
pub type Comparison {
  pub readonly before: Scanned,
  pub readonly after: Scanned,
  pub readonly changes: List<Change>,
  pub readonly moved: List<Run>,
}
  claim @before.is_complete() and @after.is_complete()
  claim changes.are_in_order(@changes, @before.count(), @after.count())

  // Two lines are only called the same if all their bytes agree, whatever their hashes are.
  claim changes.keep_only_equal_lines(
    Sides.of(@before.source, @after.source),
    @changes,
    @after.count(),
  )

  // A block that's listed was removed at one place and added, unchanged, at the other.
  claim verify.have_moved(Sides.of(@before.source, @after.source), @changes, @moved)

// Two lines that were wrongly presumed equal make no difference unless they become an anchor or
// part of a moved block. Those are compared, so we then know to start again.
pub fn Comparison.new(old_file: Source, new_file: Source, tuning: Tuning) -> Comparison {
  claim if succeeds {
    result.before.covers(old_file) and result.after.covers(new_file)
  }

  // The changes turn the old file into the new one, byte for byte.
  claim if succeeds and old_file.is_held() and new_file.is_held() {
    changes.applied(old_file.bytes(), new_file.bytes(), result.changes) == new_file.bytes()
  }

  // So no difference is ever missed.
  claim if succeeds and old_file.is_held() and new_file.is_held() and result.changes.is_empty() {
    old_file.bytes() == new_file.bytes()
  }

  for settings in [tuning, tuning.presuming_nothing()] {
    if take attempt(old_file, new_file, settings) is some(compared) {
      spec files = Sides.of(old_file, new_file)
      proof if files.are_known { changes.rebuild_new_file(files, compared.changes) }
      proof lines.start_at_boundary(files.before, files.before.size)
      return compared
    }
  }

  panic("the changes that were found don't turn the old file into the new one")
}

fn attempt(old_file: Source, new_file: Source, tuning: Tuning) -> Comparison? {
  from old_file, new_file
  claim if succeeds and result is not none { verify.Checker.confirm returned true }
  claim if succeeds and result is some(found) {
    found.before.covers(old_file) and found.after.covers(new_file)
  }

  (matched, before, after) = matching.read(old_file, new_file, tuning)
  changes = anchoring.find_changes(matched, tuning)
  moved = moves.find(matched, changes, tuning.seed)
  is_right = verify.Checker { lines: matched, before, after }.confirm(changes, moved)
  before.check_unchanged()
  after.check_unchanged()
  if is_right { Comparison { before, after, changes, moved } } else { none }
}
