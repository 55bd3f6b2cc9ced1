// Writes a comparison as a unified diff. It starts with lines of its own, which begin with # and
// which other programs pass over.
part proofs/report

import cores
import io
import ../checksum
import ../format { Progress }
import ../lines { end_from, line_count, line_of, start_of, text_of }
import ../newlines
import ../rereading { LineReader }
import ../sent { Sent, concatenated }
import ../tuning { Tuning }
import ./changes { Change, new_after, old_after }
import ./comparison { Comparison }
import ./runs { Run }
import ./sides { Sides }

// `context` is how many unchanged lines to show on each side of a change.
pub data Options { old_name: List<u8>, new_name: List<u8>, context: Size }

// Passes the report to `add` in pieces, which are made on all cores. Even files that are the same
// get their checksums, so that the empty output of a run that was killed can't pass for a report of
// no changes.
pub fn write<S: Owned>(
  compared: Comparison,
  options: Options,
  tuning: Tuning,
  take output: S,
  add: concurrent fn(edit S, [u8]) fails io.Error,
) -> (S, Sent) {
  spec files = Sides.of(compared.before.source, compared.after.source)

  // The report turns the old file into the new one, byte for byte.
  claim if succeeds and files.are_known {
    format.rebuilt(files.before, result.1.bytes()) == some(files.after)
  }

  sums = checksum_lines(compared)
  names = if compared.changes.is_empty() {
    List<u8>()
  } else {
    moves_and_names(compared.moved, options)
  }

  var sent = Sent.new()
  sent.pass(concat([sums, names]), piece => add(edit output, piece))

  hunks = Hunks { compared, all: compared.changes, context: options.context }
  jobs = hunks.jobs(tuning)
  written = hunks.write(jobs, tuning, (output, sent), add)
  spec texts = written.1.pieces[1..]
  proof if files.are_known {
    go_through(hunks.layout(), jobs, texts, RowAt { change: compared.changes.size, row: 0 })
    hunks_make_new_file(hunks.layout(), concatenated(texts))
    report_makes_new_file(files, names, Rest { bytes: concatenated(texts) })
    prove written.1.pieces == [sums + names] + texts
  }

  written
}

fn checksum_lines(compared: Comparison) -> List<u8> {
  concat([
    compared.before.checksum_line(checksum.old_prefix),
    compared.after.checksum_line(checksum.new_prefix),
  ])
}

fn moves_and_names(moved: [Run], options: Options) -> List<u8> {
  claim comes_before_hunks(result)

  var text = List<u8>()
  for block in moved {
    line = moved_line(block)
    proof pass_over_move(text, line)
    text.extend(line)
  }

  (old_name, new_name) = (name_line("--- ", options.old_name), name_line("+++ ", options.new_name))
  proof pass_over_names(text, old_name, new_name)
  text + old_name + new_name
}

fn moved_line(block: Run) -> Text {
  claim is_whole_line(result, format.moved_prefix)

  from_lines = "{block.old_at + 1}-{block.old_end()}"
  to_lines = "{block.new_at + 1}-{block.new_end()}"
  "{format.moved_prefix}{block.size} lines: old {from_lines} to new {to_lines}\n"
}

fn name_line(prefix: [u8], name: [u8]) -> List<u8> {
  proved require not prefix.has('\n')
  claim is_whole_line(result, prefix)

  concat([prefix, quoted(name), "\n"])
}

type Hunks { compared: read Comparison, all: [Change], context: Size }
  claim @all == @compared.changes

fn Hunks.write<S: Owned>(
  self,
  jobs: [(RowAt, RowAt)],
  tuning: Tuning,
  take output: (S, Sent),
  add: concurrent fn(edit S, [u8]) fails io.Error,
) -> (S, Sent) {
  spec earlier = (old output).1.pieces
  claim if succeeds { result.1.pieces.size == earlier.size + jobs.size }
  claim if succeeds {
    every k, piece in earlier { result.1.pieces[k] == piece }
  }

  claim if succeeds {
    every k, job in jobs {
      not @layout().is_job(job) or @layout().is_text_of(job, result.1.pieces[earlier.size + k])
    }
  }

  cores.fold(
    jobs,
    :in_order,
    output,
    job => @text(job.0, job.1, tuning),
    (edit to, take text) => to.1.pass(text, piece => add(edit to.0, piece)),
  )
}

// Changes share a hunk if their context would touch or overlap.
inline fn Hunks.joins_previous(self, k: Int) -> Bool {
  0 < k < @all.size and @all[k].old_at - @all[k - 1].old_end <= 2 * @context
}

// A change's rows are the unchanged lines above it, its removed lines, its added lines, and the
// unchanged lines below it if it ends a hunk.
type Rows { above: Int, below: Int, count: Int }

inline fn Hunks.rows(self, k: Int) -> Rows {
  claim if @layout().files.are_known {
    (result.above, result.below, result.count)
      == (@layout().above(k), @layout().below(k), @layout().row_count(k))
  }

  change = @all[k]
  above = if @joins_previous(k) {
    change.old_at - @all[k - 1].old_end
  } else {
    min(@context, change.old_at)
  }

  lines_left = @compared.before.count() - change.old_end
  below = if @joins_previous(k + 1) { 0 } else { min(@context, lines_left) }
  Rows { above, below, count: above + change.size() + below }
}

type RowAt { change: Int, row: Int }

// A job passes over at most this many unchanged lines for each row that it could have.
const skipped_per_row = 16

// Returns where each job starts and ends.
fn Hunks.jobs(self, tuning: Tuning) -> List<(RowAt, RowAt)> {
  claim @layout().are_jobs(result, RowAt { change: @all.size, row: 0 })

  // One file's lines may be far longer than the other's, so each row counts as one of its own file.
  most_old_rows = @compared.before.lines_in(tuning.job_bytes)
  old_size = tuning.job_bytes.ceil_div(most_old_rows)
  new_size = tuning.job_bytes.ceil_div(@compared.after.lines_in(tuning.job_bytes))
  var jobs = List<(RowAt, RowAt)>(), start = RowAt { change: 0, row: 0 }
  var room: Size = tuning.job_bytes
  spec layout = @layout()
  for k, change in @all {
    invariant layout.are_jobs(jobs, start) and (k > 0 or jobs.is_empty())
    invariant (not layout.files.are_known or layout.has(start))
      and (start.change < k or start == RowAt { change: 0, row: 0 })

    if change.old_at - @all[start.change].old_end > skipped_per_row * most_old_rows { room = 0 }
    rows = @rows(k)

    // There may be millions of changes, and most fit whole.
    bytes = (rows.count - change.added()) * old_size + change.added() * new_size
    if bytes <= room {
      room -= bytes
      continue
    }

    (added_row, below_row) = (rows.above + change.removed(), rows.count - rows.below)
    var row = 0
    while row < rows.count {
      invariant layout.are_jobs(jobs, start) and (not layout.files.are_known or layout.has(start))
      invariant row >= 0 and (start.change < k or (start.change == k and start.row <= row))

      (limit, size) = if row < added_row {
        (added_row, old_size)
      } else if row < below_row {
        (below_row, new_size)
      } else {
        (rows.count, old_size)
      }

      if room < size {
        end = RowAt { change: k, row }
        jobs.push((replace(edit start, end), end))
        room = tuning.job_bytes
      }

      taken = min(limit - row, room / size)
      (row, room) = (row + taken, room - taken * size)
    }
  }

  if not @all.is_empty() { jobs.push((start, RowAt { change: @all.size, row: 0 })) }
  jobs
}

simd fn Hunks.text(self, start: RowAt, end: RowAt, tuning: Tuning) -> List<u8> {
  spec layout = @layout()
  spec is_sure = layout.files.are_known and layout.is_job((start, end))
  claim if succeeds and layout.is_job((start, end)) { layout.is_text_of((start, end), result) }

  var text = List<u8>()
  var before = LineReader.new(@compared.before)
  var after = LineReader.new(@compared.after)
  text.reserve(tuning.job_bytes + tuning.job_bytes / 4)
  spec origin = layout.at(start.change, start.row)
  spec var now = start
  proof go_nowhere(layout.files, origin)
  for k in start.change..end.change + Int(end.row > 0) {
    invariant if is_sure {
      goes(layout.files, text, origin, layout.at(now.change, now.row))
        and now
          == if k == start.change {
            start
          } else if k > end.change {
            end
          } else {
            RowAt { change: k, row: 0 }
          }
    }

    rows = @rows(k)
    first = if k == start.change { start.row } else { 0 }
    last = if k == end.change { end.row } else { rows.count }
    proof if is_sure { rows_end(layout, k) }

    if first == 0 and not @joins_previous(k) {
      spec so_far = text
      @add_header(edit text, k, rows.above)
      proof if is_sure {
        go_by_header(layout, k)
        go_on(
          layout.files,
          so_far,
          origin,
          layout.at(k, 0),
          header_text(layout.inside(k, 0)),
          layout.inside(k, 0),
        )
      }
    }

    @add_rows(
      edit text,
      edit before,
      edit after,
      k,
      rows,
      first,
      last,
      proof_only(Trail { is_sure, files: layout.files, origin }),
    )
    spec now = if k == end.change { end } else { RowAt { change: k + 1, row: 0 } }
  }

  // Printing may wait for hours, so each job checks its own lines before they're passed on.
  before.check_unchanged()
  after.check_unchanged()
  proof if not layout.files.are_known {
    unfold goes(layout.files, text, origin, layout.at(end.change, end.row))
  }

  text
}

// For proofs, where a job's text takes its reader from. Nothing is claimed unless `is_sure`.
spec data Trail { is_sure: Bool, files: Sides, origin: Progress }

spec fn Trail.reaches(self, text: [u8], now: Progress) -> Bool {
  not @is_sure or goes(@files, text, @origin, now)
}

// Adds change k's rows from `first` up to `last`.
inline fn Hunks.add_rows(
  self,
  edit text: List<u8>,
  edit before: LineReader,
  edit after: LineReader,
  k: Int,
  rows: Rows,
  first: Int,
  last: Int,
  trail: ProofOnly<Trail>,
) {
  spec layout = @layout()
  proved require identical(before.file, @compared.before) and identical(after.file, @compared.after)
  proved require trail.reaches(text, layout.inside(k, first))
  proved require if trail.is_sure {
    layout.is_right()
      and trail.files == layout.files
      and 0 <= k < @all.size
      and 0 <= first <= last <= rows.count
      and (rows.above, rows.below, rows.count)
        == (layout.above(k), layout.below(k), layout.row_count(k))
  }

  claim identical(before.file, old before.file) and identical(after.file, old after.file)
  claim if succeeds { trail.reaches(text, layout.inside(k, last)) }

  // Each of these is the row where a kind of line begins, among those that this job has.
  change = @all[k]
  added_row = rows.above + change.removed()
  removed = rows.above.clamp(first, last)
  added = added_row.clamp(first, last)
  below = (rows.count - rows.below).clamp(first, last)
  proof if trail.is_sure {
    rows_fit(layout, k)
    rows_of_one_kind(layout, k, '-', removed, added)
    rows_of_one_kind(layout, k, '+', added, below)
    rows_of_one_kind(layout, k, ' ', below, last)
  }

  new_at = change.new_at + (first - added_row).clamp(0, change.added())
  old_at = change.old_at - rows.above + first - (new_at - change.new_at)
  prove if trail.is_sure {
    old_at == layout.inside(k, first).old_line
      and (added == below or new_at == layout.inside(k, added).new_line)
  }

  old_text = before.reaching(old_at, old_at + last - first - (below - added))
  new_text = after.reaching(new_at, new_at + below - added)
  var at = add_lines(
    edit text,
    ' ',
    old_text,
    0,
    removed - first,
    trail,
    proof_only(layout.inside(k, first)),
  )
  at = add_lines(
    edit text,
    '-',
    old_text,
    at,
    added - removed,
    trail,
    proof_only(layout.inside(k, removed)),
  )
  _ = add_lines(
    edit text,
    '+',
    new_text,
    0,
    below - added,
    trail,
    proof_only(layout.inside(k, added)),
  )
  _ = add_lines(
    edit text,
    ' ',
    old_text,
    at,
    last - below,
    trail,
    proof_only(layout.inside(k, below)),
  )
}

fn Hunks.add_header(self, edit text: List<u8>, k: Int, above: Int) {
  spec layout = @layout()
  claim if layout.is_right() and 0 <= k < @all.size and above == layout.above(k) {
    text == old text + header_text(layout.inside(k, 0))
  }

  var last = k
  while @joins_previous(last + 1) {
    invariant layout.last_with(last) == layout.last_with(k)

    last += 1
  }

  below = @rows(last).below
  proof if layout.is_right() and 0 <= k < @all.size { rows_fit(layout, k) }
  text.extend("@@ -")
  add_range(edit text, @all[k].old_at - above, @all[last].old_end + below)
  text.extend(" +")
  add_range(edit text, @all[k].new_at - above, @all[last].new_end + below)
  text.extend(" @@\n")
}

// The format counts lines from 1, leaves out a size of 1, and gives an empty range the number of
// the line before it.
fn add_range(edit buffer: List<u8>, at: Int, end: Int) {
  claim buffer == old buffer + range_text(at, end - at)

  buffer.extend_number(if at == end { at } else { at + 1 }, 10)
  if end - at != 1 {
    buffer.push(',')
    buffer.extend_number(end - at, 10)
  }
}

// Adds `count` of the lines in `loaded` from `start` on, and returns where they end.
inline fn add_lines(
  edit text: List<u8>,
  mark: u8,
  loaded: [u8],
  start: Size,
  count: Int,
  trail: ProofOnly<Trail>,
  now: ProofOnly<Progress>,
) -> Size {
  spec file = file_for(trail.files, mark)
  spec first = line_for(now, mark)
  spec offset = start_of(file, first) - start
  proved require trail.reaches(text, now)
  proved require if trail.is_sure {
    trail.files.are_known
      and can_add(trail.files, now, mark, count)
      and (count == 0 or has_bytes(loaded, file, offset, start_of(file, first + count)))
  }

  claim trail.reaches(text, after_rows(now, mark, count))
  claim if trail.is_sure { result == start_of(file, first + count) - offset }

  var at = start
  for done in 0..count {
    // Each line takes the report's reader one row further.
    invariant trail.reaches(text, after_rows(now, mark, done))
    invariant if trail.is_sure { at == start_of(file, first + done) - offset }

    spec so_far = text
    line = loaded[at..newlines.line_end(loaded, at)]
    text.push(mark)
    text.extend(line)
    if not line.ends_with("\n") { text.extend("\n{format.no_newline_mark}") }
    at += line.size
    proof if trail.is_sure {
      here = after_rows(now, mark, done)
      take_line(loaded, file, offset, first + done)
      go_by_row(trail.files, here, mark)
      go_on(trail.files, so_far, trail.origin, here, format.marked(mark, line), here.after(mark))
    }
  }

  at
}

// Quotes a name as C would, if it has to be. A name with an LF could otherwise pass for a hunk.
fn quoted(name: [u8]) -> List<u8> {
  claim not result.has('\n')

  if name.all(byte => byte != ' ' and not needs_escape(byte)) { return copy name }
  var text = copy "\"".bytes
  for byte in name {
    if needs_escape(byte) {
      text.extend(['\\', '0' + byte / 64, '0' + byte / 8 % 8, '0' + byte % 8])
    } else {
      text.push(byte)
    }
  }

  text.push('"')
  text
}

fn needs_escape(byte: u8) -> Bool { byte is 0..=31 | 127 | '"' | '\\' }
