import io
import system { Disk, FakeDisk, Fs }
import unix { FileControl, FileInfo }
import ../plain { SmallSizes }
import ./plain_diff { Pair }

with Fs, Disk, FileInfo, FileControl = FakeDisk.new()

// Returns how many lines had to be hashed, once it has checked the spans.
fn lines_hashed(before: [u8], after: [u8], tuning: Tuning) -> Int {
  (old_file, new_file) = (Source.held(copy before), Source.held(copy after))
  (file, batches) = hashed.read_file(old_file, tuning)
  landmarks = Landmarks.new(file, batches, tuning.landmark_shards)
  (old_lines, new_lines) = (before.split_inclusive('\n'), after.split_inclusive('\n'))
  var first = 0, total = 0
  for at in Scanned.new(new_file).unread(tuning) {
    (batch, (found, unmatched)) = through_batch(file, landmarks, new_file, at, tuning)
    var compared = 0
    for index in 0..found.size() {
      if found.kind(index) is :unmatched { continue }
      run = found.run(index)
      expect old_lines[run.old_at..run.old_end()] == new_lines[first + run.new_at..][..run.size]
      compared += run.size
    }

    expect found.count == batch.count and compared + unmatched.count == batch.count
    (first, total) = (first + batch.count, total + unmatched.count)
  }

  total
}

test "the lines in a span are the old file's" (pair: Pair, sizes: SmallSizes) {
  (before, after) = pair.files()
  _ = lines_hashed(before, after, sizes.tuning())
}

test "a follower keeps its place through an edit, and finds it again after a move" {
  rows = List.filled_by(400, i => "{"x".repeat(70)}{i}\n")
  edited = rows[..50] + ["new\n"] + rows[53..]
  tuning = Tuning { landmark_shards: hashed.shard_count }
  expect lines_hashed(rows.join(""), edited.join(""), tuning) == 1
  expect lines_hashed(rows.join(""), (rows[200..] + rows[..200]).join(""), tuning) == 40
}

test "a follower stays within the old file's lines, even if that's rewritten with more" {
  (tuning, new_file) = (Tuning {}, Source.held(List.filled(100, u8('\n'))))
  Fs.files["old"] = copy "{"x".repeat(99)}\n".bytes
  old_file = source.on_disk("old")
  (file, batches) = hashed.read_file(old_file, tuning)
  io.open_to_write("old").write_at(0, "\n".repeat(100))
  (_, (found, _)) = through_batch(file, Landmarks.new(file, batches, 2), new_file, 0, tuning)
  for index in 0..found.size() {
    expect found.kind(index) is :unmatched or found.run(index).old_end() <= file.count()
  }
}
