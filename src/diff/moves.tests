import random
import system { Disk, FakeDisk, Fs }
import unix { FileControl, FileInfo }
import ../plain { Edits }
import ../tuning { Tuning }
import ./plain_diff
import ./plain_gaps
import ./real_diff

with Fs, Disk, FileInfo, FileControl = FakeDisk.new()

fn moves_among(before: [Int], after: [Int], all: [Change], seed: u64) -> List<Run> {
  (old_file, new_file) = (real_diff.file_of(before), real_diff.file_of(after))
  find(matching.read(old_file, new_file, Tuning { seed }.presuming_nothing()).0, all, seed)
}

// Finds the moves if every line is changed.
fn moves_between(before: Str, after: Str) -> List<(Int, Int, Int)> {
  whole = Change.whole(before.size, after.size)
  moves_among(before.bytes.map(c => Int(c)), after.bytes.map(c => Int(c)), [whole], 1)
    .map(block => (block.old_at, block.new_at, block.size))
}

test "a block needs three lines" {
  expect moves_between("ab.cde", "cde,ab") == [(3, 0, 3)]
  expect moves_between("", "abc").is_empty()
}

test "a block that was removed once and added twice has only moved once" {
  expect moves_between("abc", "abc,abc") == [(0, 0, 3)]
  expect moves_between("abc.abc", "abc,abc") == [(0, 0, 3), (4, 4, 3)]
}

test "a block isn't broken up by a look-alike of its start" {
  expect moves_between("aaa.aaaxy", "aaaxy") == [(4, 0, 5)]
}

test "a block doesn't run from the end of the old file into the new one" {
  expect moves_between("abc", "xabcx") == [(0, 1, 3)]
  expect moves_between("xabcx", "abc") == [(1, 0, 3)]
}

test "every block really moved, and none is missed" (edits: Edits, is_repetitive: Bool, seed: u64) {
  var rng = random.new(1)
  before = List.filled_by(300, _ => rng.below(if is_repetitive { 4 } else { 1000 }))
  after = plain.edited(before, edits)
  all = plain_gaps.changes_between(before, after)
  blocks = moves_among(before, after, all, seed)
  expect blocks == plain_diff.moved_blocks(before, after, all)

  var removed = Set<Int>(), added = Set<Int>()
  for change in all {
    for i in change.old_at..change.old_end { removed.add(i) }
    for j in change.new_at..change.new_end { added.add(j) }
  }

  for block in blocks {
    expect block.size >= 3
    expect before[block.old_at..block.old_end()] == after[block.new_at..block.new_end()]
    for k in 0..block.size {
      expect removed.swap_remove(block.old_at + k) and added.swap_remove(block.new_at + k)
    }
  }

  var left_over = Set<List<Int>>()
  for i in removed {
    if removed.has(i + 1) and removed.has(i + 2) { left_over.add(copy before[i..i + 3]) }
  }

  for j in added {
    if added.has(j + 1) and added.has(j + 2) { expect not left_over.has(after[j..j + 3]) }
  }
}
