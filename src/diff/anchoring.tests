import system { Disk, FakeDisk, Fs }
import unix { FileControl, FileInfo }
import ../plain { SmallSizes }
import ../source { Source }
import ./plain_diff { Pair }
import ./plain_gaps
import ./real_diff

with Fs, Disk, FileInfo, FileControl = FakeDisk.new()

test "the changes are the plain version's" (pair: Pair, sizes: SmallSizes) {
  (old_bytes, new_bytes) = pair.files()
  (before, after) = plain_diff.numbered(old_bytes, new_bytes)
  (old_file, new_file) = (Source.held(old_bytes), Source.held(new_bytes))
  tuning = sizes.tuning().presuming_nothing()
  found = find_changes(matching.read(old_file, new_file, tuning).0, tuning)
  plain.expect_to_rebuild(before, after, found)
  expect found == plain_gaps.changes_between(before, after)
}

test "a gap whose labels take several chunks gets the plain version's changes" {
  before = List.filled_by(2 * chunk_labels + 9, i => if i == 50 { 7 } else { i * i % 11 % 3 })
  after = [1] + before[..5000] + before[5003..]
  (old_file, new_file) = (real_diff.file_of(before), real_diff.file_of(after))
  found = find_changes(matching.read(old_file, new_file, Tuning {}).0, Tuning {})
  expect found == plain_gaps.changes_between(before, after)
}
