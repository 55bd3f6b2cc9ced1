import system { Disk, FakeDisk, Fs }
import unix { FileControl, FileInfo }
import ./plain { SmallSizes }
import ./plain_diff { Pair }
import ./source { Source }

with Fs, Disk, FileInfo, FileControl = FakeDisk.new()

test "the changes are the plain version's" (pair: Pair, sizes: SmallSizes) {
  (old_bytes, new_bytes) = pair.files()
  (before, after) = plain_diff.numbered(old_bytes, new_bytes)
  (old_file, new_file) = (Source.held(old_bytes), Source.held(new_bytes))
  tuning = sizes.tuning().presuming_nothing()
  found = find_changes(matching.read(old_file, new_file, tuning).0, tuning)
  plain.expect_to_rebuild(before, after, found)
  expect found == plain_diff.changes_between(before, after)
}
