import random
import system { Disk, FakeDisk, Fs }
import unix { FileControl, FileInfo }
import ./plain_diff
import ./plain_gaps
import ./real_diff

with Fs, Disk, FileInfo, FileControl = FakeDisk.new()

// No seed is known to make two given lines collide. So this finds the changes as if they were
// equal.
test "two lines that only share a hash are either compared, or make no difference" (seed: u64) {
  var rng = random.new(seed)
  for _ in 0..20 {
    var before = List.filled_by(24, i => if rng.below(4) == 0 { 0 } else { i })
    var after = copy before
    for _ in 0..rng.below(4) {
      at = rng.below(after.size)
      after[at..].rotate_left(rng.below(after.size - at))
    }

    (old_at, new_at) = (rng.below(before.size), rng.below(after.size))
    before.insert(old_at, 100)
    after.insert(new_at, 100)
    (old_file, new_file) = (real_diff.file_of(before), real_diff.file_of(after))
    found = Comparison.new(old_file, new_file, Tuning {})
    is_kept = not found.changes.any(change => change.old_at <= old_at < change.old_end)
    if is_kept or found.moved.any(block => block.old_at <= old_at < block.old_end()) { continue }

    after[new_at] = 101
    expect found.changes == plain_gaps.changes_between(before, after)
    expect found.moved == plain_diff.moved_blocks(before, after, found.changes)
  }
}
