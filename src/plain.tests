// Slow and obvious versions, which the tests compare the real code with.
import ./diff/changes { Change }
import ./tuning { Tuning }

// Few enough lines for a test to take quadratic time.
pub type Short = List<u8> where it.size <= 120

// Returns the fewest lines that have to be removed or added, by the textbook table.
pub fn edit_distance(before: [Int], after: [Int]) -> Int {
  var row = List.filled_by(after.size + 1, j => j)
  for i, old_line in before {
    var next: List<Int> = [i + 1]
    for j, new_line in after {
      next.push(if old_line == new_line { row[j] } else { min(row[j + 1], next[j]) + 1 })
    }

    row = next
  }

  row[after.size]
}

// Expects the changes to be in order, apart and not empty, and to turn `before` into `after`.
pub fn expect_to_rebuild(before: [Int], after: [Int], found: [Change]) {
  var rebuilt = List<Int>(), at = 0
  for i, change in found {
    expect i == 0 or change.old_at > at
    expect change.old_at <= change.old_end and change.new_at <= change.new_end
    expect change.old_at < change.old_end or change.new_at < change.new_end
    rebuilt.extend(before[at..change.old_at])
    expect rebuilt.size == change.new_at
    rebuilt.extend(after[change.new_at..change.new_end])
    at = change.old_end
  }

  rebuilt.extend(before[at..])
  expect rebuilt == after
}

// Returns the position of each line's first copy, in `before` followed by `after`.
pub fn labels(before: [Int], after: [Int]) -> List<Int> {
  var first_copies = Map<Int, Int>(), result = List<Int>()
  for at, line in before + after { result.push(first_copies.get_or_insert(line, at)) }
  result
}

// A way to make a new file from an old one. Positions and sizes are fitted to the file.
pub type Edit =
  | remove(at: u16, size: u8)
  | add_new_lines(at: u16, size: u8)
  | repeat_block(at: u16, size: u8)
  | move_block(at: u16, size: u8, distance: u8)

pub type Edits = List<Edit> where it.size <= 30

// New lines are negative, so that they're unlike any in `before`.
pub fn edited(before: [Int], edits: [Edit]) -> List<Int> {
  var lines = copy before, next_new = -1
  for change in edits {
    (:remove(place, size)
      | :add_new_lines(place, size)
      | :repeat_block(place, size)
      | :move_block(place, size, _)) = change
    at = Int(place) * 37 % (lines.size + 1)
    end = min(at + Int(size), lines.size)
    match change {
      :remove(_, _) => lines.remove_range(at, end)
      :add_new_lines(_, _) => lines.replace_range(at, at, List.filled_by(size, i => next_new - i))
      :repeat_block(_, _) => lines.replace_range(at, at, copy lines[at..end])
      :move_block(_, _, distance) =>
        lines[at..min(end + distance, lines.size)].rotate_left(end - at)
    }

    next_new -= size
  }

  lines
}

// Cuts even a short file into many batches, chunks and jobs. With a seed of 0, all hashes are
// equal.
pub data SmallSizes { batch: u8, chunk: u8, job: u8, landmarks: u8, seed: u8 }

pub fn SmallSizes.tuning(self) -> Tuning {
  Tuning {
    batch_bytes: 5 + 23 * Int(@batch),
    chunk_bytes: 1 + 7 * Int(@chunk),
    job_bytes: 1 + 3 * Int(@job),
    landmark_shards: 2 * Int(@landmarks),
    min_presumed: @seed / 4 % 3,
    seed: @seed % 4,
  }
}
