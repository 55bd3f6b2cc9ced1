import ../plain
import ./plain_gaps

// Returns the old and new position of each anchor.
fn anchor_pairs(before: [u8], after: [u8]) -> List<(Int, Int)> {
  both = concat([before, after])
  labels = both.map(line => both.find(line) else panic("it's in the list"))
  longest_in_order(labels, before.size).flat_map(run => {
    List.filled_by(run.size, i => (run.old_at + i, run.new_at + i))
  })
}

fn is_unique(line: u8, before: [u8], after: [u8]) -> Bool {
  before.count(each => each == line) == 1 and after.count(each => each == line) == 1
}

// The textbook table for a longest common subsequence, of just the unique lines.
fn most_anchors(before: [u8], after: [u8]) -> Int {
  is_candidate = before.map(line => is_unique(line, before, after))
  var best = List.filled(before.size + 1, List.filled(after.size + 1, 0))
  for i, old_line in before {
    for j, new_line in after {
      best[i + 1][j + 1] = if old_line == new_line and is_candidate[i] {
        best[i][j] + 1
      } else {
        max(best[i][j + 1], best[i + 1][j])
      }
    }
  }

  best[before.size][after.size]
}

fn expect_best_anchors(before: [u8], after: [u8]) {
  pairs = anchor_pairs(before, after)
  for (i, j) in pairs {
    expect before[i] == after[j] and is_unique(before[i], before, after)
  }

  for k in 1..pairs.size {
    expect pairs[k - 1].0 < pairs[k].0 and pairs[k - 1].1 < pairs[k].1
  }

  expect pairs.size == most_anchors(before, after)
  expect pairs == plain_gaps.anchor_pairs(before.map(c => Int(c)), after.map(c => Int(c)))
}

test "a line that's repeated on either side is no anchor" {
  expect anchor_pairs("abbcd", "abccd") == [(0, 0), (4, 4)]
  expect anchor_pairs("", "a").is_empty() and anchor_pairs("a", "").is_empty()
}

test "one long run beats several short ones" {
  expect anchor_pairs("a1b2wxy", "wxya3b") == [(4, 0), (5, 1), (6, 2)]
}

// The table takes quadratic time.
type Short = List<u8> where it.size <= 200

test "the anchors are unique, in order and as many as possible" (before: Short, after: Short) {
  expect_best_anchors(before.map(line => line % 16), after.map(line => line % 16))
}

test "the anchors are as many as possible when blocks of unique lines have moved" (
  moves: List<(u8, u8, u8)>,
) {
  before = List.filled_by(40, i => u8(i))
  var after = copy before
  for (a, b, c) in moves {
    cuts = [Int(a) % 41, Int(b) % 41, Int(c) % 41].sorted()
    after[cuts[0]..cuts[2]].rotate_left(cuts[1] - cuts[0])
  }

  expect_best_anchors(before, after)
}

test "counting never hides a unique line, and is exact for labels that are close" (
  olds: plain.Short,
  news: plain.Short,
) {
  (before, after) = (olds.map(line => Int(line) % 12 + 3), news.map(line => Int(line) % 18 - 1))
  gap = GapLines { before, after, seed: 1 }
  has_one = not plain_gaps.anchor_pairs(before, after).is_empty()
  if has_one or gap.size() >= 12 { expect gap.may_have_unique_line() == has_one }
}
