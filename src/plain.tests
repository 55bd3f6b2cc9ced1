// Slow and obvious versions, which the tests compare the real code with.
import ./changes { Change }

// Few enough lines for a test to take quadratic time.
pub type Short = List<u8> where it.size <= 120

// Returns the fewest lines that have to be removed or added, by the textbook table.
pub fn edit_distance(before: [Int], after: [Int]) -> Int {
  var row = List.filled_by(after.size + 1, j => j)
  for i, old_line in before {
    var next: List<Int> = [i + 1]
    for j, new_line in after {
      next.push(if old_line == new_line { row[j] } else { min(row[j + 1], next[j]) + 1 })
    }

    row = next
  }

  row[after.size]
}

// Expects the changes to be in order, apart and not empty, and to turn `before` into `after`.
pub fn expect_to_rebuild(before: [Int], after: [Int], found: [Change]) {
  var rebuilt = List<Int>(), at = 0
  for i, change in found {
    expect i == 0 or change.old_at > at
    expect change.old_at <= change.old_end and change.new_at <= change.new_end
    expect change.old_at < change.old_end or change.new_at < change.new_end
    rebuilt.extend(before[at..change.old_at])
    expect rebuilt.size == change.new_at
    rebuilt.extend(after[change.new_at..change.new_end])
    at = change.old_end
  }

  rebuilt.extend(before[at..])
  expect rebuilt == after
}
