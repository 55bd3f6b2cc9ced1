// Checks a list of changes against the files' own bytes, with no hashes, labels or anchors. So a
// bug in the search can stop a run, but it can't leave a difference out of a report.
//
// In this module, a change's positions count bytes and not lines.
import parallel
import ./changes { Change }

const piece_size = 1 << 20

// Returns true if the changes are in order, and everything between them is the same in both files.
pub fn rebuilds(before: [u8], after: [u8], all: [Change]) -> Bool {
  claim result == every k in 0..all.size + 1 { is_kept(before, after, all, k) }
  claim if result { applied(before, after, all) == after }

  verdicts = parallel.filled_by(all.size + 1, k => check_kept(before, after, all, k))
  is_faithful = verdicts.all(verdict => verdict)
  if is_faithful {
    proof rebuilds_start(before, after, all, all.size)
  }

  is_faithful
}

// Checks the stretch just before change k, or the one after them all if k is `all.size`.
fn check_kept(before: [u8], after: [u8], all: [Change], k: Size) -> Bool {
  require k <= all.size
  claim result == is_kept(before, after, all, k)

  var old_at = 0, new_at = 0, old_end = before.size, new_end = after.size
  if k > 0 {
    last = all[k - 1]
    if last.old_end < last.old_at or last.new_end < last.new_at { return false }
    (old_at, new_at) = (last.old_end, last.new_end)
  }

  if k < all.size { (old_end, new_end) = (all[k].old_at, all[k].new_at) }
  old_bytes = before.slice(old_at, old_end) else return false
  new_bytes = after.slice(new_at, new_end) else return false
  are_equal(old_bytes, new_bytes)
}

// One stretch may be most of a file, so a long one is shared among the cores too.
fn are_equal(a: [u8], b: [u8]) -> Bool {
  claim result == (a == b)

  if a.size <= piece_size or a.size != b.size { return a == b }
  verdicts = parallel.filled_by(a.size.ceil_div(piece_size), k => piece(a, k) == piece(b, k))
  for k, is_equal in verdicts {
    invariant a.first_items(k * piece_size) == b.first_items(k * piece_size)

    if not is_equal { return false }
  }

  true
}

fn piece(bytes: [u8], k: Size) -> [u8] {
  bytes[k * piece_size..min((k + 1) * piece_size, bytes.size)]
}

// The old file, with each change's old bytes replaced by its new ones.
pub spec fn applied(before: [u8], after: [u8], all: [Change]) -> [u8] {
  applied_through(before, after, all, all.size)
    + part(before, old_after(all, all.size), before.size)
}

// The same, as far as the end of the first `count` changes.
spec fn applied_through(before: [u8], after: [u8], all: [Change], count: Int) -> [u8] {
  decreases count

  if not 0 < count <= all.size { return [] }
  change = all[count - 1]
  applied_through(before, after, all, count - 1)
    + part(before, old_after(all, count - 1), change.old_at)
    + part(after, change.new_at, change.new_end)
}

spec fn part(bytes: [u8], at: Int, end: Int) -> [u8] {
  if 0 <= at <= end <= bytes.size { bytes[at..end] } else { [] }
}

// Where the first `count` changes end, in each file.
spec fn old_after(all: [Change], count: Int) -> Int {
  if 0 < count <= all.size { all[count - 1].old_end } else { 0 }
}

spec fn new_after(all: [Change], count: Int) -> Int {
  if 0 < count <= all.size { all[count - 1].new_end } else { 0 }
}

pub spec fn is_kept(before: [u8], after: [u8], all: [Change], k: Int) -> Bool {
  old_end = if 0 <= k < all.size { all[k].old_at } else { before.size }
  new_end = if 0 <= k < all.size { all[k].new_at } else { after.size }
  (if 0 < k <= all.size {
    all[k - 1].old_at <= all[k - 1].old_end and all[k - 1].new_at <= all[k - 1].new_end
  } else {
    true
  })
    and 0 <= old_after(all, k) <= old_end <= before.size
    and 0 <= new_after(all, k) <= new_end <= after.size
    and before[old_after(all, k)..old_end] == after[new_after(all, k)..new_end]
}

proof fn rebuilds_start(before: [u8], after: [u8], all: [Change], count: Int) {
  require 0 <= count <= all.size
  require every k in 0..all.size + 1 { is_kept(before, after, all, k) }
  decreases count
  claim applied_through(before, after, all, count) == part(after, 0, new_after(all, count))

  if count > 0 { rebuilds_start(before, after, all, count - 1) }
}
