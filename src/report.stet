// Writes a comparison as a unified diff. It starts with lines of its own, which begin with # and
// which other programs pass over.
import cores
import io
import ./anchors { Run }
import ./changes { Change }
import ./checksum
import ./comparison { Comparison }
import ./newlines
import ./tuning { Tuning }

// Follows a line that has no LF in its file, and is given one in the report.
pub const no_newline_mark = "\\ No newline at end of file\n"

pub const moved_prefix = "# moved "

// `context` is how many unchanged lines to show on each side of a change.
pub data Options { old_name: List<u8>, new_name: List<u8>, context: Size }

// Passes the report to `add` in pieces, which are made on all cores. Even files that are the same
// get their checksums, so that the empty output of a run that was killed can't pass for a report of
// no changes.
pub fn write<S: Owned>(
  compared: Comparison,
  options: Options,
  tuning: Tuning,
  take output: S,
  add: concurrent fn(edit S, [u8]) fails io.Error,
) -> S {
  add(edit output, heading(compared, options))
  hunks = Hunks { compared, all: compared.changes, context: options.context }
  cores.fold(
    hunks.jobs(tuning),
    :in_order,
    output,
    ((start, end)) => hunks.text(start, end, tuning),
    (edit to, take text) => add(edit to, text),
  )
}

fn heading(compared: Comparison, options: Options) -> List<u8> {
  var text = concat([
    compared.before.checksum_line(checksum.old_prefix),
    compared.after.checksum_line(checksum.new_prefix),
  ])
  if compared.changes.is_empty() { return text }
  for block in compared.moved { text.extend(moved_line(block)) }
  text + concat(["--- ", quoted(options.old_name), "\n+++ ", quoted(options.new_name), "\n"])
}

fn moved_line(block: Run) -> Text {
  from_lines = "{block.old_at + 1}-{block.old_end()}"
  to_lines = "{block.new_at + 1}-{block.new_end()}"
  "{moved_prefix}{block.size} lines: old {from_lines} to new {to_lines}\n"
}

type Hunks { compared: read Comparison, all: [Change], context: Size }

// Changes share a hunk if their context would touch or overlap.
inline fn Hunks.joins_previous(self, k: Int) -> Bool {
  0 < k < @all.size and @all[k].old_at - @all[k - 1].old_end <= 2 * @context
}

// A change's rows are the unchanged lines above it, its removed lines, its added lines, and the
// unchanged lines below it if it ends a hunk.
type Rows { above: Int, below: Int, count: Int }

inline fn Hunks.rows(self, k: Int) -> Rows {
  change = @all[k]
  above = if @joins_previous(k) {
    change.old_at - @all[k - 1].old_end
  } else {
    min(@context, change.old_at)
  }

  lines_left = @compared.before.count() - change.old_end
  below = if @joins_previous(k + 1) { 0 } else { min(@context, lines_left) }
  Rows { above, below, count: above + change.size() + below }
}

type Place { change: Int, row: Int }

// A job passes over at most this many unchanged lines for each row that it could have.
const skipped_per_row = 16

// Returns where each job starts and ends.
fn Hunks.jobs(self, tuning: Tuning) -> List<(Place, Place)> {
  most_rows =
    min(@compared.before.lines_in(tuning.job_bytes), @compared.after.lines_in(tuning.job_bytes))
  var jobs = List<(Place, Place)>(), start = Place { change: 0, row: 0 }, room = most_rows
  for k, change in @all {
    if change.old_at - @all[start.change].old_end > skipped_per_row * most_rows { room = 0 }
    count = @rows(k).count
    while room < count {
      end = Place { change: k, row: room }
      jobs.push((replace(edit start, end), end))
      room += most_rows
    }

    room -= count
  }

  if not @all.is_empty() { jobs.push((start, Place { change: @all.size, row: 0 })) }
  jobs
}

simd fn Hunks.text(self, start: Place, end: Place, tuning: Tuning) -> List<u8> {
  var text = List<u8>(), before = @compared.before.reader(), after = @compared.after.reader()
  text.reserve(tuning.job_bytes + tuning.job_bytes / 4)
  for k in start.change..end.change + Int(end.row > 0) {
    (change, rows) = (@all[k], @rows(k))
    first = if k == start.change { start.row } else { 0 }
    last = if k == end.change { end.row } else { rows.count }
    if first == 0 and not @joins_previous(k) { @add_header(edit text, k, rows.above) }

    // Each of these is the row where a kind of line begins, among those that this job has.
    added_row = rows.above + change.removed()
    removed = rows.above.clamp(first, last)
    added = added_row.clamp(first, last)
    below = (rows.count - rows.below).clamp(first, last)

    new_at = change.new_at + (first - added_row).clamp(0, change.added())
    old_at = change.old_at - rows.above + first - (new_at - change.new_at)
    old_text = before.reaching(old_at, old_at + last - first - (below - added))
    var at = add_lines(edit text, ' ', old_text, 0, removed - first)
    at = add_lines(edit text, '-', old_text, at, added - removed)
    _ = add_lines(edit text, '+', after.reaching(new_at, new_at + below - added), 0, below - added)
    _ = add_lines(edit text, ' ', old_text, at, last - below)
  }

  // Printing may wait for hours, so each job checks its own lines before they're passed on.
  before.check_unchanged()
  after.check_unchanged()
  text
}

fn Hunks.add_header(self, edit text: List<u8>, k: Int, above: Int) {
  var last = k
  while @joins_previous(last + 1) { last += 1 }
  below = @rows(last).below
  text.extend("@@ -")
  add_range(edit text, @all[k].old_at - above, @all[last].old_end + below)
  text.extend(" +")
  add_range(edit text, @all[k].new_at - above, @all[last].new_end + below)
  text.extend(" @@\n")
}

// The format counts lines from 1, leaves out a size of 1, and gives an empty range the number of
// the line before it.
fn add_range(edit buffer: List<u8>, at: Int, end: Int) {
  buffer.extend_number(if at == end { at } else { at + 1 }, 10)
  if end - at != 1 {
    buffer.push(',')
    buffer.extend_number(end - at, 10)
  }
}

// Adds `count` of the lines from `start` on, and returns where they end.
inline fn add_lines(edit text: List<u8>, mark: u8, lines: [u8], start: Size, count: Int) -> Size {
  var at = start
  for _ in 0..count {
    line = lines[at..newlines.line_end(lines, at)]
    text.push(mark)
    text.extend(line)
    if not line.ends_with("\n") { text.extend("\n{no_newline_mark}") }
    at += line.size
  }

  at
}

// Quotes a name as C would, if it has to be. A name with an LF could otherwise pass for a hunk.
fn quoted(name: [u8]) -> List<u8> {
  if name.all(byte => byte != ' ' and not needs_escape(byte)) { return copy name }
  var result = copy "\"".bytes
  for byte in name {
    if needs_escape(byte) { result.extend("\\{byte.to_radix(8, 3)}") } else { result.push(byte) }
  }

  result.push('"')
  result
}

fn needs_escape(byte: u8) -> Bool { byte is 0..=31 | 127 | '"' | '\\' }
