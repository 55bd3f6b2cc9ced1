// Solves the gaps between anchors on all cores, and divides the large ones again.
//
// What happens to a gap depends only on its lines, and the answers are put in order at the end. So
// it doesn't matter how many threads there are, or which finishes first.
import parallel
import ./gap_anchors { GapLines }
import ./changes { Change }
import ./myers
import ./runs { Run }

// A gap with more lines than this is divided again, at lines that are unique within it.
const max_small_gap = myers.max_edits

// A division has to take at least one line out of the gap's largest part, for this many on its
// shorter side.
const lines_per_line_gained = 16

// A search for e edits tries e * e / 2 ways. This many keep its time and memory linear.
const ways_per_line = 2

// A file can be made so that each division peels off only a little. This keeps the time linear.
const max_divisions = 16

// Small gaps are too quick to hand out one by one, so a job has this many lines of them.
const bundle_lines = 1 << 14

// A job covers one stretch of the files, which no other job touches.
type Job = small(List<Change>) | large(gap: Change, divisions: Int)

type Outcome = solved(List<Change>) | divided(List<Job>)

// `waiting` has each job with the size of its biggest gap.
type Agenda { waiting: Heap<(Int, Job)> = Heap(), solved: List<List<Change>> = [] }

// The labels of each file's lines.
type Files { before: [Int], after: [Int], seed: u64 }

// Returns the changes within some gaps, which are in order and have a line between any two.
pub fn solve(before: [Int], after: [Int], all: [Change], seed: u64, threads: Int) -> List<Change> {
  files = Files { before, after, seed }
  var start = Agenda {}
  start.record(:divided(jobs_for(all, 0)))
  agenda = parallel.work_through(
    start,
    at_once: threads,
    next: (edit agenda) => agenda.take_biggest(),
    run: (take job) => files.run(job),
    finish: (edit agenda, take outcome) => agenda.record(outcome),
  )

  agenda.changes()
}

fn Agenda.changes(take self) -> List<Change> {
  // An anchor lies between any two gaps, so no two jobs' changes start at the same old line.
  @solved.sort_by_int(found => found[0].old_at)
  @solved.flatten()
}

fn is_bigger(a: (Int, Job), b: (Int, Job)) -> Bool { a.0 > b.0 }

fn Agenda.take_biggest(edit self) -> Job? {
  (_, job) = try @waiting.pop(is_bigger)
  job
}

fn Agenda.record(edit self, take outcome: Outcome) {
  match take outcome {
    :solved(found) => if not found.is_empty() { @solved.push(found) }
    :divided(jobs) => for job in take jobs { @waiting.push((job.biggest_gap(), job), is_bigger) }
  }
}

fn Job.biggest_gap(self) -> Int {
  match self {
    :small(gaps) => gaps.max_by(gap => gap.size())?.size() else 0
    :large(gap, _) => gap.size()
  }
}

// Returns all that the anchors leave of `outer`. Their positions count from its start.
fn between(runs: [Run], outer: Change) -> List<Change> {
  var found = List<Change>(), rest = outer
  for run in runs {
    gap = Change { ..rest, old_end: outer.old_at + run.old_at, new_end: outer.new_at + run.new_at }
    changes.append(edit found, gap)
    (rest.old_at, rest.new_at) = (gap.old_end + run.size, gap.new_end + run.size)
  }

  changes.append(edit found, rest)
  found
}

fn jobs_for(all: [Change], divisions: Int) -> List<Job> {
  var jobs = List<Job>(), bundle = List<Change>(), bundled_lines = 0
  for gap in all {
    is_large = gap.size() > max_small_gap
    if not bundle.is_empty() and (is_large or bundled_lines >= bundle_lines) {
      jobs.push(:small(bundle.take()))
      bundled_lines = 0
    }

    if is_large {
      jobs.push(:large(gap, divisions))
    } else if gap.size() > 0 {
      bundle.push(gap)
      bundled_lines += gap.size()
    }
  }

  if not bundle.is_empty() { jobs.push(:small(bundle)) }
  jobs
}

fn Files.run(self, job: Job) -> Outcome {
  match job {
    :small(gaps) => @search(gaps)
    :large(gap, divisions) => @divide(@trimmed(gap), divisions)
  }
}

fn Files.search(self, gaps: [Change]) -> Outcome {
  var search = myers.Search.new(), found = List<Change>()
  for gap in gaps { search.solve(@before, @after, @trimmed(gap), edit found) }
  :solved(found)
}

fn Files.lines_of(self, gap: Change) -> GapLines {
  (before, after) = (@before[gap.old_at..gap.old_end], @after[gap.new_at..gap.new_end])
  GapLines { before, after, seed: @seed }
}

// Returns the gap without the lines that both sides start or end with.
fn Files.trimmed(self, gap: Change) -> Change {
  GapLines { before, after, .. } = @lines_of(gap)
  head = before.common_prefix(after).size
  tail = before[head..].common_suffix(after[head..]).size
  Change {
    old_at: gap.old_at + head,
    old_end: gap.old_end - tail,
    new_at: gap.new_at + head,
    new_end: gap.new_end - tail,
  }
}

// A line that's unique only within a gap may be any of its copies, and a passage may match by
// chance. So a search comes first, and it goes further if such anchors are sparse.
fn Files.divide(self, gap: Change, divisions: Int) -> Outcome {
  if gap.size() <= max_small_gap or gap.shorter_side() == 0 { return @search([gap]) }
  if myers.fewest_changes(@before, @after, gap, myers.max_edits) is some(found) {
    return :solved(found)
  }

  lines = @lines_of(gap)
  runs = if divisions < max_divisions { lines.anchors() } else { List<Run>() }
  more_edits = (ways_per_line * 2 * gap.size()).isqrt()
  if not lines.has_dense(runs) and more_edits > myers.max_edits {
    if myers.fewest_changes(@before, @after, gap, more_edits) is some(found) {
      return :solved(found)
    }
  }

  parts = between(runs, gap)
  if @should_divide(gap, parts) { return :divided(jobs_for(parts, divisions + 1)) }
  :solved(search_shared_lines(lines.label_lines(), gap))
}

// Anchors are no help if they leave nearly all of the gap in one part. And they would pull its
// sides out of line, if a quick search needs fewer edits than it takes just to even out the parts'
// sides.
fn Files.should_divide(self, gap: Change, parts: [Change]) -> Bool {
  largest = parts.max_by(part => part.size())?.size() else 0
  (gap.size() - largest) * lines_per_line_gained >= gap.shorter_side()
    and not myers.finds_fewer(@before, @after, gap, parts.sum(part => part.surplus()))
}

// Solves a large gap that can't be divided. A line that's only on one side is sure to be a change,
// so the search leaves those out, and spends its edits on the others.
fn search_shared_lines(local_labels: [Int], gap: Change) -> List<Change> {
  old_count = gap.removed()
  var is_shared = List.filled(local_labels.size, false)
  for label in local_labels[old_count..] { is_shared[label] = label < old_count }
  var positions = List<Int>()
  for at, label in local_labels {
    if is_shared[label] { positions.push(at) }
  }

  split = positions.partition_point(at => at < old_count)
  shared_lines = positions.map(at => local_labels[at])
  whole = Change.whole(split, positions.size - split)
  var search = myers.Search.new(), steps = List<Change>()
  search.solve(shared_lines[..split], shared_lines[split..], whole, edit steps)

  // The lines that the search kept are put back in their places, and all between them is changed.
  steps.push(Change { ..whole, old_at: whole.old_end, new_at: whole.new_end })
  var found = List<Change>(), rest = gap, kept_from = 0
  for step in steps {
    for kept in kept_from..step.old_at {
      old_at = gap.old_at + positions[kept]
      new_at = gap.new_at + positions[split + kept + step.new_at - step.old_at] - old_count
      changes.append(edit found, Change { ..rest, old_end: old_at, new_end: new_at })
      (rest.old_at, rest.new_at) = (old_at + 1, new_at + 1)
    }

    kept_from = step.old_end
  }

  changes.append(edit found, rest)
  found
}
