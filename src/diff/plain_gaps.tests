// A plain version of solving gaps, on one thread and with no hashes. It shares no code with the
// real one, and works out which lines are kept, where that works out the changes.
import ./changes { Change }

// The old and new position of each line that's kept, in order.
pub type Kept = List<(Int, Int)>

// Returns the old and new position of each anchor, by the textbook's patience sorting.
pub fn anchor_pairs(before: [Int], after: [Int]) -> Kept {
  var old_places = Map<Int, List<Int>>(), new_counts = Map<Int, Int>()
  for at, line in before { old_places.get_or_insert(line, []).push(at) }
  for line in after { new_counts.increment(line) }

  var pairs = List<(Int, Int)>(), previous = List<Int?>(), tops = List<Int>()
  for new_at, line in after {
    places = old_places.get(line) else continue
    if places.size > 1 or new_counts[line] > 1 { continue }
    pile = tops.partition_point(top => pairs[top].0 < places[0])
    previous.push(tops.get(pile - 1))
    if pile == tops.size { tops.push(pairs.size) } else { tops[pile] = pairs.size }
    pairs.push((places[0], new_at))
  }

  var chosen = List<(Int, Int)>(), next: Int? = tops.last()
  while next is some(index) {
    chosen.push(pairs[index])
    next = previous[index]
  }

  chosen.reversed()
}

pub fn changes_between(before: [Int], after: [Int]) -> List<Change> {
  changes_around(divided_at(anchor_pairs(before, after), before, after, 0), before.size, after.size)
}

pub fn changes_around(kept: [(Int, Int)], old_count: Int, new_count: Int) -> List<Change> {
  var found = List<Change>(), old_at = 0, new_at = 0
  for (old_end, new_end) in kept + [(old_count, new_count)] {
    if (old_at, new_at) != (old_end, new_end) {
      found.push(Change { old_at, old_end, new_at, new_end })
    }

    (old_at, new_at) = (old_end + 1, new_end + 1)
  }

  found
}

fn shifted(kept: [(Int, Int)], old_by: Int, new_by: Int) -> Kept {
  kept.map(((i, j)) => (i + old_by, j + new_by))
}

fn side_by_side(old_at: Int, new_at: Int, count: Int) -> Kept {
  List.filled_by(count, k => (old_at + k, new_at + k))
}

fn divided_at(anchors: [(Int, Int)], before: [Int], after: [Int], divisions: Int) -> Kept {
  var kept = Kept(), old_at = 0, new_at = 0
  for (i, j) in anchors + [(before.size, after.size)] {
    kept.extend(shifted(in_gap(before[old_at..i], after[new_at..j], divisions), old_at, new_at))
    if i < before.size { kept.push((i, j)) }
    (old_at, new_at) = (i + 1, j + 1)
  }

  kept
}

// Keeps the lines that both sides start and end with, and solves the rest.
fn in_gap(before: [Int], after: [Int], divisions: Int) -> Kept {
  var head = 0, tail = 0
  shorter = min(before.size, after.size)
  while head < shorter and before[head] == after[head] { head += 1 }
  while head + tail < shorter and before[before.size - 1 - tail] == after[after.size - 1 - tail] {
    tail += 1
  }

  (old_end, new_end) = (before.size - tail, after.size - tail)
  middle = in_trimmed_gap(before[head..old_end], after[head..new_end], divisions)
  side_by_side(0, 0, head) + shifted(middle, head, head) + side_by_side(old_end, new_end, tail)
}

fn in_trimmed_gap(before: [Int], after: [Int], divisions: Int) -> Kept {
  shorter = min(before.size, after.size)
  if before.size + after.size <= 256 or shorter == 0 { return searched(before, after) }
  first = round(before, after, 256)
  if first.end == (before.size, after.size) { return first.kept }

  var anchors = Kept(), numbers = Map<List<(Int, Int)>, Int>()
  if divisions < 16 { anchors = anchor_pairs(before, after) }
  if divisions < 16 and 16 * anchors.size < shorter {
    passages =
      anchor_pairs(numbered_passages(before, edit numbers), numbered_passages(after, edit numbers))
    if passages.size > anchors.size { anchors = passages }
  }

  if 16 * anchors.size < shorter {
    longer = round(before, after, max((4 * (before.size + after.size)).isqrt(), 256))
    if longer.end == (before.size, after.size) { return longer.kept }
  }

  var largest = 0, forced = 0
  for part in changes_around(anchors, before.size, after.size) {
    (olds, news) = (part.old_end - part.old_at, part.new_end - part.new_at)
    (largest, forced) = (max(largest, olds + news), forced + (olds - news).abs())
  }

  if 16 * (before.size + after.size - largest) >= shorter and quick_edits(before, after) >= forced {
    return divided_at(anchors, before, after, divisions + 1)
  }

  (olds, news) = (places_in_both(before, after), places_in_both(after, before))
  searched(olds.map(i => before[i]), news.map(j => after[j])).map(((i, j)) => (olds[i], news[j]))
}

// A line in a streak of 32 or more is only like one in a streak of the same length.
fn numbered_passages(lines: [Int], edit numbers: Map<List<(Int, Int)>, Int>) -> List<Int> {
  marked = lines.chunks_by(line => line).flat_map(streak => {
    streak.map(line => (line, if streak.size >= 32 { Int(streak.size) } else { 0 }))
  })

  List.filled_by(
    max(lines.size - 31, 0),
    i => numbers.get_or_insert(copy marked[i..i + 32], numbers.size),
  )
}

fn places_in_both(lines: [Int], others: [Int]) -> List<Int> {
  known = Set.of(others)
  List.filled_by(lines.size, i => i).filter(i => known.has(lines[i]))
}

// Searches in rounds, which are short once they've cost too much for the lines that they covered.
pub fn searched(before: [Int], after: [Int]) -> Kept {
  var kept = Kept(), x = 0, y = 0, credit = 1 << 24
  while x < before.size and y < after.size {
    next = round(before[x..], after[y..], if credit >= 1 << 15 { 256 } else { 24 })
    kept.extend(shifted(next.kept, x, y))
    credit = max(credit + 4 * (next.end.0 + next.end.1) - next.cost, 0)
    (x, y) = (x + next.end.0, y + next.end.1)
  }

  kept
}

// Returns how many edits a search makes if all its rounds are short.
fn quick_edits(before: [Int], after: [Int]) -> Int {
  var kept = 0, x = 0, y = 0
  while x < before.size and y < after.size {
    next = round(before[x..], after[y..], 24)
    (kept, x, y) = (kept + next.kept.size, x + next.end.0, y + next.end.1)
  }

  before.size + after.size - 2 * kept
}

type Round { kept: Kept, end: (Int, Int), cost: Int }

// A way through both sides. After its last edit, it keeps `kept` lines and reaches `x` and `y`.
// `earlier` is the way that it goes on from.
type Path { x: Int, y: Int, kept: Int, earlier: Int? }

fn slide(before: [Int], after: [Int], x: Int, y: Int, earlier: Int?) -> Path {
  var kept = 0
  while before.get(x + kept) is some(line) and after.get(y + kept) == line { kept += 1 }
  Path { x: x + kept, y: y + kept, kept, earlier }
}

// Myers' search, for up to `most_edits`. It gives the way that leaves the least to do.
fn round(before: [Int], after: [Int], most_edits: Int) -> Round {
  var paths: List<Path> = [slide(before, after, 0, 0, none)], row: List<Int?> = [0]
  var best = 0, passed = 0, cost = 1

  // The removals of each way that has used up the old side, and the additions of each for the new.
  var enough = [List<Int>(), List<Int>()]
  for edits in 1..=most_edits {
    if score(paths[best], before, after) == 0 { break }
    if passed > max(most_edits, 256).pow(2) + 16 * paths[best].x { break }
    var next = List<Int?>()
    for removals in 0..=edits {
      var path: Path? = none, start = -1
      if row.get(removals) is some(some(k)) and paths[k].y < after.size {
        (path, start) = (slide(before, after, paths[k].x, paths[k].y + 1, k), paths[k].x)
      }

      if row.get(removals - 1) is some(some(k)) and start <= paths[k].x < before.size {
        path = slide(before, after, paths[k].x + 1, paths[k].y, k)
      }

      if enough[0].any(n => n < removals) or enough[1].any(n => n < edits - removals) {
        path = none
      }

      next.push(path.map(_ => paths.size))
      found = path else continue
      if found.x == before.size { enough[0].push_unique(removals) }
      if found.y == after.size { enough[1].push_unique(edits - removals) }
      if score(found, before, after) < score(paths[best], before, after) { best = paths.size }
      passed += found.kept
      paths.push(found)
    }

    (row, cost) = (next, cost + edits + 1)
  }

  var kept = Kept(), last: Int? = best
  while last is some(k) {
    for back in 1..=paths[k].kept { kept.push((paths[k].x - back, paths[k].y - back)) }
    last = paths[k].earlier
  }

  Round { kept: kept.reversed(), end: (paths[best].x, paths[best].y), cost }
}

// Each line that's left counts twice, and three times if the other side has none to match it.
fn score(path: Path, before: [Int], after: [Int]) -> Int {
  (olds, news) = (before.size - path.x, after.size - path.y)
  4 * min(olds, news) + 3 * (olds - news).abs()
}
