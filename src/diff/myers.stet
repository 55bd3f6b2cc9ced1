// Myers' search for the fewest changes, cut into rounds so that its time stays linear.
//
// A round tries every way to spend 0, 1, 2, ... edits, where an edit removes or adds one line. If
// it reaches the end, its changes are the fewest possible. Otherwise it keeps the most promising
// way, and the next round starts from there.
import ./changes { Change }

// A usual round spends at most this many edits, so a gap with no more lines than this is solved
// exactly.
pub const max_edits = 256

// A round's cost is the square of its edits, which is wasted on sides that have little in common.
// So each way that's tried costs one credit, each line that's covered earns a few, and rounds are
// short while there's too little for a full one.
const initial_credit = 1 << 24
const credit_per_line = 4
const short_round_edits = 24

// In a long stretch of one repeated line, every way passes over the same lines. So a round also
// ends once it has passed over each line this many times.
const max_passes = 16

const unreachable = -1

// Scratch space, which is reused from gap to gap. Row e of `reach` has e + 1 items. Its item r is
// the most old lines that can be covered with e edits, of which r are removals.
pub type Search { reach: List<Int> }

pub fn Search.new() -> Search { Search { reach: [] } }

// A way through a gap, which is an item of `Search.reach`.
type Way { edits: Int, removals: Int }

inline fn Way.index(self) -> Int { @edits * (@edits + 1) / 2 + @removals }

inline fn Way.new_lines(self, old_lines: Int) -> Int { old_lines + @edits - 2 * @removals }

// Appends the changes within `gap` to `found`. `before` and `after` are the labels of whole files.
pub fn Search.solve(edit self, before: [Int], after: [Int], gap: Change, edit found: List<Change>) {
  var rest = gap, credit = initial_credit
  while rest.removed() > 0 and rest.added() > 0 {
    edits = if credit >= max_edits * max_edits / 2 { max_edits } else { short_round_edits }
    next = @round(before, after, rest, edits, edit found)
    credit = max(credit + credit_per_line * (rest.size() - next.size()) - @reach.size, 0)
    rest = next
  }

  changes.append(edit found, rest)
}

// Whether short rounds get through `gap` with fewer than `limit` edits.
pub fn finds_fewer(before: [Int], after: [Int], gap: Change, limit: Int) -> Bool {
  var search = Search.new(), rest = gap, edits = 0
  while edits + rest.surplus() < limit {
    if rest.shorter_side() == 0 { return true }
    var found = List<Change>()
    rest = search.round(before, after, rest, short_round_edits, edit found)
    edits += found.sum(change => change.size())
  }

  false
}

// Returns the fewest changes within `gap`, or none if one round of `edit_limit` can't find them.
pub fn fewest_changes(before: [Int], after: [Int], gap: Change, edit_limit: Int) -> List<Change>? {
  if gap.surplus() > edit_limit { return none }
  var search = Search.new(), found = List<Change>()
  rest = search.round(before, after, gap, edit_limit, edit found)
  if rest.size() == 0 { found } else { none }
}

// Appends the changes in the first part of `gap`, and returns the rest of it.
fn Search.round(
  edit self,
  before: [Int],
  after: [Int],
  gap: Change,
  edit_limit: Int,
  edit found: List<Change>,
) -> Change {
  best = @explore(before[gap.old_at..gap.old_end], after[gap.new_at..gap.new_end], edit_limit)
  var steps = List<Change>(), way = best
  while way.edits > 0 {
    (by_removing, by_adding) = @starts(way, gap.removed(), gap.added())
    is_removal = by_removing > by_adding
    way = Way { edits: way.edits - 1, removals: way.removals - Int(is_removal) }
    old_at = gap.old_at + @reach[way.index()]
    new_at = gap.new_at + way.new_lines(@reach[way.index()])
    steps.push(Change {
      old_at,
      old_end: old_at + Int(is_removal),
      new_at,
      new_end: new_at + Int(not is_removal),
    })
  }

  for step in reverse steps { changes.append(edit found, step) }
  covered = @reach[best.index()]
  Change { ..gap, old_at: gap.old_at + covered, new_at: gap.new_at + best.new_lines(covered) }
}

// Fills in `reach`, and returns the way that reached the end, or else the most promising one.
fn Search.explore(edit self, before: [Int], after: [Int], edit_limit: Int) -> Way {
  @reach.clear()
  @reach.push(before.common_prefix(after).size)
  var best = Way { edits: 0, removals: 0 }, passed = 0
  var least_left = work_left(before.size - @reach[0], after.size - @reach[0])
  free_passes = max(edit_limit, max_edits).pow(2)

  // A way that has used up one side needs no more edits of that kind, so one that has more is
  // worse. Going on with those could pass over the same lines again and again.
  var most_removals = edit_limit, most_additions = edit_limit
  for edits in 1..=edit_limit {
    if least_left == 0 or passed > free_passes + max_passes * @reach[best.index()] { break }

    for removals in 0..=edits {
      way = Way { edits, removals }
      (by_removing, by_adding) = @starts(way, before.size, after.size)
      start = max(by_removing, by_adding)
      if start == unreachable or removals > most_removals or edits - removals > most_additions {
        @reach.push(unreachable)
        continue
      }

      var x = start, y = way.new_lines(start)
      while x < before.size and y < after.size and before[x] == after[y] { (x, y) = (x + 1, y + 1) }
      @reach.push(x)
      passed += x - start
      if x == before.size { most_removals = removals }
      if y == after.size { most_additions = edits - removals }
      left = work_left(before.size - x, after.size - y)
      if left < least_left { (best, least_left) = (way, left) }
    }
  }

  best
}

// Scores a way by the lines that it leaves on each side. If one side has more than the other, those
// are sure to need edits, so they count extra.
inline fn work_left(old_lines: Int, new_lines: Int) -> Int {
  2 * (old_lines + new_lines) + (old_lines - new_lines).abs()
}

// Returns how many old lines `way` has covered just after its last edit, if that's a removal and if
// it's an addition. Either may be `unreachable`.
inline fn Search.starts(self, way: Way, old_count: Int, new_count: Int) -> (Int, Int) {
  above = Way { edits: way.edits - 1, removals: way.removals }.index()
  left = if way.removals > 0 { @reach[above - 1] } else { unreachable }
  right = if way.removals < way.edits { @reach[above] } else { unreachable }
  (
    if left != unreachable and left < old_count { left + 1 } else { unreachable },
    if way.new_lines(right) <= new_count { right } else { unreachable },
  )
}
