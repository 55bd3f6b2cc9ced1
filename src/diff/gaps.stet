// Hands the gaps between anchors to threads, biggest first, along with the parts of any that
// gap_solver.stet divides.
//
// What happens to a gap depends only on its lines, and the answers are put in order at the end. So
// it doesn't matter how many threads there are, or which finishes first.
import parallel
import ./changes { Change }
import ./gap_solver { Solver, max_small_gap }

// Small gaps are too quick to hand out one by one, so a job has this many lines of them.
const bundle_lines = 1 << 14

// A job covers one stretch of the files, which no other job touches.
type Job = small(List<Change>) | large(gap: Change, divisions: Int)

type Outcome = solved(List<Change>) | divided(List<Job>)

// `waiting` has each job with the size of its biggest gap.
type Agenda { waiting: Heap<(Int, Job)> = Heap(), solved: List<List<Change>> = [] }

// Returns the changes within some gaps, which are in order and have a line between any two.
// `before` and `after` are the labels of each file's lines.
pub fn solve(before: [Int], after: [Int], all: [Change], seed: u64, threads: Int) -> List<Change> {
  solver = Solver { before, after, seed }
  var start = Agenda {}
  start.record(:divided(jobs_for(all, 0)))
  agenda = parallel.work_through(
    start,
    at_once: threads,
    next: (edit agenda) => agenda.take_biggest(),
    run: (take job) => job.run(solver),
    finish: (edit agenda, take outcome) => agenda.record(outcome),
  )

  agenda.changes()
}

fn Agenda.changes(take self) -> List<Change> {
  // An anchor lies between any two gaps, so no two jobs' changes start at the same old line.
  @solved.sort_by_int(found => found[0].old_at)
  @solved.flatten()
}

fn is_bigger(a: (Int, Job), b: (Int, Job)) -> Bool { a.0 > b.0 }

fn Agenda.take_biggest(edit self) -> Job? {
  (_, job) = try @waiting.pop(is_bigger)
  job
}

fn Agenda.record(edit self, take outcome: Outcome) {
  match take outcome {
    :solved(found) => if not found.is_empty() { @solved.push(found) }
    :divided(jobs) => for job in take jobs { @waiting.push((job.biggest_gap(), job), is_bigger) }
  }
}

fn Job.biggest_gap(self) -> Int {
  match self {
    :small(gaps) => gaps.max_by(gap => gap.size())?.size() else 0
    :large(gap, _) => gap.size()
  }
}

fn jobs_for(all: [Change], divisions: Int) -> List<Job> {
  var jobs = List<Job>(), bundle = List<Change>(), bundled_lines = 0
  for gap in all {
    is_large = gap.size() > max_small_gap
    if not bundle.is_empty() and (is_large or bundled_lines >= bundle_lines) {
      jobs.push(:small(bundle.take()))
      bundled_lines = 0
    }

    if is_large {
      jobs.push(:large(gap, divisions))
    } else if gap.size() > 0 {
      bundle.push(gap)
      bundled_lines += gap.size()
    }
  }

  if not bundle.is_empty() { jobs.push(:small(bundle)) }
  jobs
}

fn Job.run(self, solver: Solver) -> Outcome {
  match self {
    :small(gaps) => :solved(solver.solve_small(gaps))
    :large(gap, divisions) => match take solver.solve_or_divide(gap, divisions) {
      :solved(found) => :solved(found)
      :divided(parts) => :divided(jobs_for(parts, divisions + 1))
    }
  }
}
