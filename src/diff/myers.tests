import random
import ../plain { Short }
import ./plain_gaps

// Returns how many lines the search removes or adds, once it has checked its changes.
fn lines_changed(before: [Int], after: [Int]) -> Int {
  var search = Search.new(), found = List<Change>()
  search.solve(before, after, Change.whole(before.size, after.size), edit found)
  plain.expect_to_rebuild(before, after, found)
  expect found
    == plain_gaps.changes_around(plain_gaps.searched(before, after), before.size, after.size)
  found.sum(change => change.size())
}

test "a small gap gets the fewest changes" (old_bytes: Short, new_bytes: Short, kinds: u8) {
  before = old_bytes.map(byte => Int(byte) % (Int(kinds) % 6 + 1))
  after = new_bytes.map(byte => Int(byte) % (Int(kinds) % 6 + 1))
  expect lines_changed(before, after) == plain.edit_distance(before, after)
}

test "a gap that takes several rounds is still solved, and nearly as well" {
  var rng = random.new(each(1, 2))
  kinds = each(2, 30)
  before = List.filled_by(900, _ => rng.below(kinds))
  after = List.filled_by(each(10, 1000), _ => rng.below(kinds))
  fewest = plain.edit_distance(before, after)
  expect fewest <= lines_changed(before, after) <= fewest * 11 / 10
}

test "a search finds its way past a removed block that's longer than a round" {
  before = List.filled_by(3000, i => i)
  after = before[..100] + before[1100..2900] + [-5]
  expect lines_changed(before, after) == 1101
  expect lines_changed(after, before) == 1101
}

test "long stretches of one line end a round early, and the changes stay few" {
  before = List.filled_by(60_000, i => Int(i % 1000 == 0))
  after = List.filled_by(60_000, i => Int(i % 1000 == 500))
  expect lines_changed(before, after) <= 240
}

test "a long stretch with nothing in common uses up the credit, and what follows is still matched" {
  set_time_limit(120s)
  shared_tail = List.filled_by(1000, i => i)
  before = List.filled(70_000, -1) + shared_tail
  after = List.filled(70_000, -2) + shared_tail
  expect lines_changed(before, after) == 140_000
}

test "a round isn't ended early by ways that can no longer win" {
  // The best way uses up the new side with 100 edits to go. Others then lag far behind it.
  cycle = List.filled_by(60_100, i => i % 999)
  before = cycle[100..]
  after = cycle[..20_000] + cycle[30_000..30_010] + cycle[20_000..30_000] + cycle[30_010..60_000]
  for (old_lines, new_lines) in [(before, after), (after, before)] {
    found = fewest_changes(old_lines, new_lines, Change.whole(60_000, 60_000), max_edits)
    expect found.map(all => all.sum(change => change.size())) == 220
  }
}
