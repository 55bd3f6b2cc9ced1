// Decides how one gap is solved. A small gap is searched for its fewest changes. A large one goes
// down a ladder, and stops at the first step that works:
// 1. A short search, which is enough if it has few changes.
// 2. A longer search, if it has too few anchors of its own to trust.
// 3. Dividing it at those anchors, unless they'd gain little or mislead.
// 4. A search that always gets through, but may not find the fewest changes.
//
// Searches come first because a line that's unique only within a gap may be any of its copies, and
// a passage may match by chance.
import ./changes { Change }
import ./gap_anchors { GapLines }
import ./myers
import ./runs { Run }

// One round of a search is sure to solve a gap with no more lines than this.
pub const max_small_gap = myers.max_edits

// A division has to take at least one line out of the gap's largest part, for this many on its
// shorter side.
const lines_per_line_gained = 16

// A search for e edits tries e * e / 2 ways. This many keep its time and memory linear.
const ways_per_line = 2

// A file can be made so that each division peels off only a little. This keeps the time linear.
const max_divisions = 16

// The labels of each file's lines.
pub data Solver { before: [Int], after: [Int], seed: u64 }

// A large gap's changes, or else the smaller gaps that are left of it.
pub type Step = solved(List<Change>) | divided(List<Change>)

pub fn Solver.solve_small(self, gaps: [Change]) -> List<Change> {
  var search = myers.Search.new(), found = List<Change>()
  for gap in gaps { search.solve(@before, @after, @trimmed(gap), edit found) }
  found
}

// It took this many `divisions` to make the gap.
pub fn Solver.solve_or_divide(self, untrimmed: Change, divisions: Int) -> Step {
  gap = @trimmed(untrimmed)
  if gap.size() <= max_small_gap or gap.shorter_side() == 0 { return :solved(@solve_small([gap])) }
  if take @search_briefly(gap) is some(found) { return :solved(found) }

  lines = @lines_of(gap)
  anchors = if divisions < max_divisions { lines.anchors() } else { List<Run>() }
  if not lines.has_dense(anchors) and take @search_longer(gap) is some(found) {
    return :solved(found)
  }

  parts = between(anchors, gap)
  if @should_divide(gap, parts) { return :divided(parts) }

  :solved(search_shared_lines(lines.label_lines(), gap))
}

fn Solver.lines_of(self, gap: Change) -> GapLines {
  (before, after) = (@before[gap.old_at..gap.old_end], @after[gap.new_at..gap.new_end])
  GapLines { before, after, seed: @seed }
}

// Returns the gap without the lines that both sides start or end with.
fn Solver.trimmed(self, gap: Change) -> Change {
  GapLines { before, after, .. } = @lines_of(gap)
  head = before.common_prefix(after).size
  tail = before[head..].common_suffix(after[head..]).size
  Change {
    old_at: gap.old_at + head,
    old_end: gap.old_end - tail,
    new_at: gap.new_at + head,
    new_end: gap.new_end - tail,
  }
}

fn Solver.search_briefly(self, gap: Change) -> List<Change>? {
  myers.fewest_changes(@before, @after, gap, myers.max_edits)
}

// Goes as far as the gap's size pays for, if that's further than a brief search.
fn Solver.search_longer(self, gap: Change) -> List<Change>? {
  edits = (ways_per_line * 2 * gap.size()).isqrt()
  if edits > myers.max_edits { myers.fewest_changes(@before, @after, gap, edits) } else { none }
}

// Returns all that the anchors leave of `outer`. Their positions count from its start.
pub fn between(anchors: [Run], outer: Change) -> List<Change> {
  var found = List<Change>(), rest = outer
  for run in anchors {
    gap = Change { ..rest, old_end: outer.old_at + run.old_at, new_end: outer.new_at + run.new_at }
    changes.append(edit found, gap)
    (rest.old_at, rest.new_at) = (gap.old_end + run.size, gap.new_end + run.size)
  }

  changes.append(edit found, rest)
  found
}

// Anchors are no help if they leave nearly all of the gap in one part. And they would pull its
// sides out of line, if a quick search needs fewer edits than it takes just to even out the parts'
// sides.
fn Solver.should_divide(self, gap: Change, parts: [Change]) -> Bool {
  largest = parts.max_by(part => part.size())?.size() else 0
  (gap.size() - largest) * lines_per_line_gained >= gap.shorter_side()
    and not myers.finds_fewer(@before, @after, gap, parts.sum(part => part.surplus()))
}

// Solves a large gap that can't be divided. A line that's only on one side is sure to be a change,
// so the search leaves those out, and spends its edits on the others.
fn search_shared_lines(local_labels: [Int], gap: Change) -> List<Change> {
  old_count = gap.removed()
  var is_shared = List.filled(local_labels.size, false)
  for label in local_labels[old_count..] { is_shared[label] = label < old_count }
  var positions = List<Int>()
  for at, label in local_labels {
    if is_shared[label] { positions.push(at) }
  }

  split = positions.partition_point(at => at < old_count)
  shared_lines = positions.map(at => local_labels[at])
  whole = Change.whole(split, positions.size - split)
  var search = myers.Search.new(), steps = List<Change>()
  search.solve(shared_lines[..split], shared_lines[split..], whole, edit steps)

  // The lines that the search kept are put back in their places, and all between them is changed.
  steps.push(Change { ..whole, old_at: whole.old_end, new_at: whole.new_end })
  var found = List<Change>(), rest = gap, kept_from = 0
  for step in steps {
    for kept in kept_from..step.old_at {
      old_at = gap.old_at + positions[kept]
      new_at = gap.new_at + positions[split + kept + step.new_at - step.old_at] - old_count
      changes.append(edit found, Change { ..rest, old_end: old_at, new_end: new_at })
      (rest.old_at, rest.new_at) = (old_at + 1, new_at + 1)
    }

    kept_from = step.old_end
  }

  changes.append(edit found, rest)
  found
}
