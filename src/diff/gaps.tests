import random
import sim
import ../plain { Edits, Short }
import ./gap_anchors
import ./gap_solver { Solver, between }
import ./plain_gaps
import ./runs { Run }

fn checked_changes(before: [Int], after: [Int], seed: u64 = 1, threads: Int = 1) -> List<Change> {
  runs = gap_anchors.longest_in_order(plain.labels(before, after), before.size)
  found = solve(before, after, between(runs, Change.whole(before.size, after.size)), seed, threads)
  plain.expect_to_rebuild(before, after, found)
  expect found == plain_gaps.changes_between(before, after)
  found
}

fn lines_changed(before: [Int], after: [Int]) -> Int {
  checked_changes(before, after).sum(change => change.size())
}

fn counting(from: Int, to: Int) -> List<Int> { List.filled_by(to - from, i => from + i) }

test "the changes rebuild a small file" (before: Short, after: Short) {
  _ = checked_changes(before.map(line => Int(line) % 12), after.map(line => Int(line) % 12))
}

table Variety | kinds: Int {
  one         | 1
  two         | 2
  a_few       | 20
  many        | 400
  nearly_all  | 1_000_000
}

test "the changes rebuild a longer file, keep every anchor, and don't depend on the seed" (
  variety: Variety,
  edits: Edits,
  seed: u64,
) {
  var rng = random.new(1)
  before = List.filled_by(700, _ => rng.below(variety.kinds))
  after = plain.edited(before, edits)
  found = checked_changes(before, after)
  expect checked_changes(before, after, seed, threads: 4) == found
  for run in gap_anchors.longest_in_order(plain.labels(before, after), before.size) {
    expect found.all(change => change.old_end <= run.old_at or run.old_end() <= change.old_at)
  }
}

test "a large gap is divided at lines that are unique within it" {
  // Every line but the middle one is in both halves. Without anchors, the search would lose its
  // way.
  half = counting(0, 2000)
  edited_half = half[600..1000] + half[..600] + half[1500..] + half[1000..1500]
  expect lines_changed(half + [-1] + half, edited_half + [-1] + edited_half) == 2 * (800 + 1000)
}

test "a file with no unique line is divided at unique passages" {
  var rng = random.new(1)
  kinds = each(2, 50)
  before = List.filled_by(8000, _ => rng.below(kinds))
  after = before[..500] + before[1500..7000] + before[500..1500] + before[7000..]
  expect lines_changed(before, after) == 2000
}

type Repeats =
  | side_by_side
  | a_few_apart
  | twice_over
  | at_random
  | rare_marks
  | streaks
  | long_streaks
  | cycle

fn Repeats.file(self, count: Int, edit rng: random.Rng) -> List<Int> {
  lines = List.filled_by(count, i => match self {
    :side_by_side => [i / 2]
    :a_few_apart => [(i / 2 - i % 2 * 3).floor_mod(count / 2)]
    :twice_over => [i % (count / 2)]
    :at_random => [rng.below(2)]
    :rare_marks => [Int(rng.below(30) == 0)]
    :streaks => List.filled(if i % 20 == 0 { 1 + rng.below(40) } else { 0 }, rng.below(3))
    :long_streaks => List.filled(if i % 70 == 0 { 40 + rng.below(60) } else { 0 }, rng.below(3))
    :cycle => [i % 7]
  })

  lines.flatten()
}

// Moves, removes or edits some lines. Returns how many removed and added lines would do.
fn change_a_little(edit lines: List<Int>, most: Int, edit rng: random.Rng) -> Int {
  size = [1, 1 + rng.below(most)][rng.below(2)]
  at = [rng.below(20), rng.below(lines.size - size)][rng.below(2)]
  kind = rng.below(3)
  if kind == 0 {
    for _ in 0..size { lines[rng.below(lines.size)] = -1 }
    return 2 * size
  }

  block = copy lines[at..at + size]
  lines.remove_range(at, at + size)
  if kind == 1 { return size }
  to = [lines.size, rng.below(lines.size)][rng.below(2)]
  lines.replace_range(to, to, block)
  2 * size
}

// All of each file is taken as one gap, since a line that's unique in it may make a report long.
fn changes_in_gap(before: [Int], after: [Int]) -> List<Change> {
  found = solve(before, after, [Change.whole(before.size, after.size)], 1, 1)
  plain.expect_to_rebuild(before, after, found)
  found
}

test "a few changes get at most twice their lines, however the lines repeat" (
  repeats: Repeats,
  seed: u64,
) {
  var rng = random.new(seed), enough = 0
  before = repeats.file(3000, edit rng)
  var after = copy before
  for _ in 0..=rng.below(3) { enough += change_a_little(edit after, 40, edit rng) }
  expect changes_in_gap(before, after).sum(change => change.size()) <= 2 * enough
}

test "more changes than a search could find still get at most twice their lines" {
  set_time_limit(120s)
  var rng = random.new(each(0..12)), enough = 0
  before = each(Repeats.all).file(30_000, edit rng)
  var after = copy before
  for _ in 0..3 { enough += change_a_little(edit after, 600, edit rng) }
  expect changes_in_gap(before, after).sum(change => change.size()) <= 2 * enough
}

test "a lone unique passage doesn't mislead a gap's division" {
  pattern = [1, 2, 3].repeat(500)
  before = [1, 2, 3].repeat(20) + [2, 2] + pattern
  after = pattern + [2, 2] + [1, 2, 3].repeat(20)
  expect lines_changed(before, after) == 4
}

test "a lone unique passage doesn't mislead among more changes than a round can find" {
  // All but about 400 of the lines are zeros. The marker is the only other thing on both sides.
  var before = List.filled_by(20_000, i => Int(i % 100 == 50))
  var after = List.filled_by(20_000, i => 2 * Int(i % 100 == 50))
  (before[100], after[19_900]) = (3, 3)
  (before[101], after[19_901]) = (3, 3)
  expect lines_changed(before, after) <= 2 * 202
}

test "a line that's only unique once the gap is trimmed doesn't mislead its division" {
  // There are too many changes for one round, and no unique passage.
  cycle = List.filled_by(20_000, i => i % 3)
  edited = List.filled_by(20_000, i => if i % 50 == 25 { -1 } else { i % 3 })
  expect lines_changed([9, 8, 9, 8, 8] + cycle, [9, 8, 8, 8] + edited + [9]) == 2 * 400 + 2
}

test "a larger gap is searched further, if it has no anchors" {
  set_time_limit(120s)
  cycle = List.filled_by(20_150, i => i % 999)
  expect lines_changed(cycle[..20_000], cycle[150..]) == 300
}

test "streaks are told apart by their lengths" {
  var rng = random.new(1)
  log = Repeats.long_streaks.file(12_000, edit rng)
  expect lines_changed(log[..log.size - 500], log[500..]) == 1000
}

test "lines that are only on one side don't hide those that are on both" {
  before = List.filled_by(4000, i => if i % 400 == 7 { 0 } else { i + 1 })
  after = List.filled_by(1000, i => if i % 100 == 50 { 0 } else { -i - 1 })
  expect lines_changed(before, after) == 5000 - 2 * 10
}

test "a file that peels off one anchor at a time stops being divided" {
  // Each number's second copy comes just after the next number's first.
  var before = List<Int>(), after = List<Int>()
  for i in 0..300 {
    before.extend([i + 1, 1000 + i, i, 2000 + i])
    after.extend([i + 1, 3000 + i, i, 4000 + i])
  }

  expect lines_changed(before, after) == 4 * 300
}

test "small gaps are bundled, without mixing up their order" {
  before = counting(0, 30_000)
  after = before.map(line => if line % 2 == 0 or 9000 < line < 9500 { -line - 1 } else { line })
  expect checked_changes(before, after).size == 15_000 - 250
}

test "the biggest gap is taken first" {
  runs = [Run { old_at: 150, new_at: 150, size: 1 }, Run { old_at: 152, new_at: 153, size: 1 }]
  var agenda = Agenda {}, sizes = List<Int>()
  agenda.record(:divided(jobs_for(between(runs, Change.whole(653, 654)), 0)))
  while agenda.take_biggest() is some(job) { sizes.push(job.biggest_gap()) }
  expect sizes == [1000, 300, 3]
}

test "the changes are the same whichever thread finishes first" (edits: Edits, threads: u8) {
  // Each section is a large gap, and is divided again.
  section = counting(0, 300)
  before = List.filled_by(6, k => [1000 + k] + section).flatten()
  after = plain.edited(
    List.filled_by(6, k => [1000 + k] + section[140..] + section[..140]).flatten(),
    edits,
  )
  runs = gap_anchors.longest_in_order(plain.labels(before, after), before.size)
  solver = Solver { before, after, seed: 1 }
  var agenda = Agenda {}, running = List<Job>()
  agenda.record(:divided(jobs_for(between(runs, Change.whole(before.size, after.size)), 0)))
  loop {
    while running.size <= threads % 8 and agenda.take_biggest() is some(job) { running.push(job) }
    if running.is_empty() { break }
    agenda.record(running.swap_remove(Sim.below(running.size)).run(solver))
  }

  expect agenda.changes() == plain_gaps.changes_between(before, after)
}
