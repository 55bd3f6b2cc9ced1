// The old lines in `old_at..old_end` are replaced by the new lines in `new_at..new_end`. Positions
// count from 0, and either range may be empty.
pub data Change { old_at: Int, old_end: Int, new_at: Int, new_end: Int }

pub fn Change.whole(old_count: Int, new_count: Int) -> Change {
  Change { old_at: 0, old_end: old_count, new_at: 0, new_end: new_count }
}

pub fn Change.removed(self) -> Int { @old_end - @old_at }

pub fn Change.added(self) -> Int { @new_end - @new_at }

pub fn Change.size(self) -> Int { @removed() + @added() }

pub fn Change.moved_to(self, old_at: Int, new_at: Int) -> Change {
  Change { old_at, old_end: old_at + @removed(), new_at, new_end: new_at + @added() }
}

// Adds a change that comes after all those in the list, and joins it to the last if they touch.
pub fn append(edit changes: List<Change>, change: Change) {
  if change.size() == 0 { return }
  if edit changes.last() is some(last) and last.old_end == change.old_at {
    (last.old_end, last.new_end) = (change.old_end, change.new_end)
  } else {
    changes.push(change)
  }
}
