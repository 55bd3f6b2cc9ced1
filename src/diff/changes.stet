part proofs/changes

import ../lines { line_count, text_of }
import ./sides { Sides }

// The old lines in `old_at..old_end` are replaced by the new lines in `new_at..new_end`. Positions
// count from 0, and either range may be empty.
pub data Change { old_at: Int, old_end: Int, new_at: Int, new_end: Int }

pub fn Change.whole(old_count: Int, new_count: Int) -> Change {
  Change { old_at: 0, old_end: old_count, new_at: 0, new_end: new_count }
}

pub fn Change.removed(self) -> Int { @old_end - @old_at }

pub fn Change.added(self) -> Int { @new_end - @new_at }

pub fn Change.size(self) -> Int { @removed() + @added() }

pub fn Change.shorter_side(self) -> Int { min(@removed(), @added()) }

// How many more lines one side has than the other. No search can do with fewer edits than that.
pub fn Change.surplus(self) -> Int { (@removed() - @added()).abs() }

pub fn Change.moved_to(self, old_at: Int, new_at: Int) -> Change {
  Change { old_at, old_end: old_at + @removed(), new_at, new_end: new_at + @added() }
}

// Adds a change that comes after all those in the list, and joins it to the last if they touch.
pub fn append(edit changes: List<Change>, change: Change) {
  if change.size() == 0 { return }
  if edit changes.last() is some(last) and last.old_end == change.old_at {
    (last.old_end, last.new_end) = (change.old_end, change.new_end)
  } else {
    changes.push(change)
  }
}

// The old file, with each change's old lines replaced by its new ones.
pub spec fn applied(before: [u8], after: [u8], all: [Change]) -> [u8] {
  applied_through(before, after, all, all.size)
    + text_of(before, old_after(all, all.size), line_count(before))
}

// The same, as far as the end of the first `count` changes.
spec fn applied_through(before: [u8], after: [u8], all: [Change], count: Int) -> [u8] {
  decreases count

  change = all.get(count - 1) else return []
  applied_through(before, after, all, count - 1)
    + text_of(before, old_after(all, count - 1), change.old_at)
    + text_of(after, change.new_at, change.new_end)
}

// Where the first k changes end, in each file. The lines from there up to change k are *kept*.
pub spec fn old_after(all: [Change], k: Int) -> Int { all.get(k - 1)?.old_end else 0 }

pub spec fn new_after(all: [Change], k: Int) -> Int { all.get(k - 1)?.new_end else 0 }

// Whether the changes are in order and aren't empty, and keep as many lines of each file between
// them.
pub spec fn are_in_order(all: [Change], old_count: Int, new_count: Int) -> Bool {
  (every k, change in all { follows(change, old_after(all, k), new_after(all, k)) })
    and old_count - old_after(all, all.size) == new_count - new_after(all, all.size) >= 0
}

pub spec fn follows(change: Change, old_line: Int, new_line: Int) -> Bool {
  0 <= change.old_at - old_line == change.new_at - new_line
    and change.old_at <= change.old_end
    and change.new_at <= change.new_end
    and (change.old_at < change.old_end or change.new_at < change.new_end)
}

// Whether the lines that are kept before change k are the same in both files, as far as they're
// among the new lines `first..limit`.
pub spec fn is_kept(files: Sides, all: [Change], k: Int, first: Int, limit: Int) -> Bool {
  at = new_after(all, k)
  files.agree(old_after(all, k) - at, max(at, first), min(all.get(k)?.new_at else limit, limit))
}

// Whether every line outside the changes agrees with its old one in all its bytes.
pub spec fn keep_only_equal_lines(files: Sides, all: [Change], new_count: Int) -> Bool {
  every k in 0..all.size + 1 { is_kept(files, all, k, 0, new_count) }
}
