// Goes through the new file's rows in order, with their partners in the old file at hand.
//
// If the rows have been shuffled, reading each partner when it's needed would be slow. So a round
// first reads the partners of many rows, in the old file's order, and holds them.
import cores
import io
import ../bits { Bits, Ranked }
import ../tuning { Tuning }
import ./exports { Export }

// The rows in `first..end`, and the memory that they need.
pub data Job { first: Int, end: Int, bytes: Int }

// A job is given a slice for each of its rows.
const slice_bytes = 16

// Cuts a file's rows into jobs that each need about `job_bytes`, or less.
pub fn jobs(export: Export, tuning: Tuning, bytes_for: concurrent fn(Int) -> Int) -> List<Job> {
  sections = List.filled_by(export.firsts.size - 1, k => (export.firsts[k], export.firsts[k + 1]))
  found = cores.map(sections, ((start, end)) => {
    var all = List<Job>(), first = start, bytes = 0
    for row in start..end {
      bytes += bytes_for(row)
      if bytes + slice_bytes * (row - first) >= tuning.job_bytes or row + 1 == end {
        all.push(Job { first, end: row + 1, bytes })
        (first, bytes) = (row + 1, 0)
      }
    }

    all
  })

  found.flatten()
}

// What it takes to hold an old row. A job's `bytes` has to include this for each of its partners.
pub fn held_size(before: Export, row: Int) -> Int { before.size_of(row) + 16 }

// A round holds at least as much as this many batches, and more if the old file has many rows.
const min_round_batches = 2
const round_bytes_per_row = 8

// Runs the jobs on all cores, and passes their results to `add` in order. `partner` says which old
// row a new one needs, if any. `work` gets text that starts with that row, for each row of its job.
pub fn fold<S: Owned, R: Copy + Owned>(
  before: Export,
  all: [Job],
  tuning: Tuning,
  partner: concurrent fn(Int) -> Int?,
  take output: S,
  work: concurrent fn(Job, [[u8]]) -> R fails io.Error,
  add: concurrent fn(edit S, take R) fails io.Error,
) -> S {
  round_bytes = max(min_round_batches * tuning.batch_bytes, round_bytes_per_row * before.count())
  var first = 0, bytes = 0
  for k, last in all {
    bytes += last.bytes
    if bytes < round_bytes and k + 1 < all.size { continue }
    var wanted = Bits.new(before.count())
    for row in all[first].first..last.end {
      if partner(row) is some(old_row) { wanted.add(old_row) }
    }

    held = Held.read(before, wanted, bytes / tuning.job_bytes + 1)
    output = cores.fold(
      all[first..k + 1],
      :in_order,
      output,
      job => work(job, held.texts(job, partner)),
      add,
    )
    (first, bytes) = (k + 1, 0)
  }

  output
}

// Some rows' bytes, in parts that each have `part_size` of them.
type Held { rows: Ranked, part_size: Int, parts: List<Part> }

type Part { text: List<u8> = [], starts: List<Int> = [] }

fn Held.read(export: Export, take wanted: Bits, part_count: Int) -> Held {
  rows = wanted.list()
  part_size = rows.size / part_count + 1
  parts = cores.map(rows.chunks(part_size).list(), some_rows => {
    var reader = export.reader(), part = Part {}
    part.text.reserve(some_rows.sum(row => export.size_of(row)))
    part.starts.reserve(some_rows.size)
    for row in some_rows {
      part.starts.push(part.text.size)
      part.text.extend(reader.text(row))
    }

    part
  })

  Held { rows: Ranked.new(wanted), part_size, parts }
}

// These are all over memory. Finding them in loops of their own lets many be fetched at once.
fn Held.texts(self, job: Job, partner: fn(Int) -> Int?) -> List<[u8]> {
  ranks = List.filled_by(job.end - job.first, k => {
    partner(job.first + k).map(row => @rows.count_before(row))
  })

  ranks.map(found => {
    rank = found else return []
    part = @parts[rank / @part_size]
    text = part.text[part.starts[rank % @part_size]..]
    text.prefetch(0)
    text.prefetch(64)
    text
  })
}
