// Writes the columns and rows that differ, and then the counts.
import cores
import io
import ../tuning { Tuning }
import ./columns { Columns, Name }
import ./fields { Fields, show }
import ./partners { Matched }
import ./rounds { Job }

// Passes the text to `add` in pieces, which are made on all cores.
pub fn write<S: Owned>(
  matched: Matched,
  is_summary: Bool,
  tuning: Tuning,
  take output: S,
  add: concurrent fn(edit S, [u8]) fails io.Error,
) -> S {
  add(edit output, column_lines("removed", matched.columns.removed))
  add(edit output, column_lines("added", matched.columns.added))
  if not is_summary {
    output = write_removed(matched, tuning, output, add)
    output = write_new_rows(matched, tuning, output, add)
  }

  all = matched.outcome.counts()
  add(
    edit output,
    "# {all.removed} removed, {all.added} added, {all.changed} changed, {all.same} same\n",
  )
  output
}

fn column_lines(verb: Str, names: [Name]) -> List<u8> {
  var text = List<u8>()
  for name in names {
    text.extend("# column {verb}: ")
    show(edit text, name)
    text.push('\n')
  }

  text
}

// About what's printed for a row, apart from its names and values.
const row_overhead = 32

fn write_removed<S: Owned>(
  matched: Matched,
  tuning: Tuning,
  take output: S,
  add: concurrent fn(edit S, [u8]) fails io.Error,
) -> S {
  Matched { before, outcome, .. } = matched
  jobs = rounds.jobs(before, tuning, row => {
    if outcome.is_kept[row] { 0 } else { row_overhead + before.size_of(row) }
  })

  cores.fold(
    jobs,
    :in_order,
    output,
    job => removed_text(matched, job),
    (edit to, take text) => add(edit to, text),
  )
}

fn removed_text(matched: Matched, job: Job) -> List<u8> {
  var reader = matched.before.reader(), text = List<u8>()
  for row in job.first..job.end {
    if matched.outcome.is_kept[row] { continue }
    reader.read(row)
    add_whole_row(edit text, "- old ", matched.before.locate(row).line, reader.row)
  }

  text
}

// Writes the changed and added rows.
fn write_new_rows<S: Owned>(
  matched: Matched,
  tuning: Tuning,
  take output: S,
  add: concurrent fn(edit S, [u8]) fails io.Error,
) -> S {
  Matched { before, after, outcome, .. } = matched
  names_size = matched.columns.compared.sum(column => column.name.size)
  jobs = rounds.jobs(after, tuning, row => match outcome.fates[row] {
    :same => 0
    :added => row_overhead + after.size_of(row)
    :changed => row_overhead
      + after.size_of(row)
      + names_size
      + rounds.held_size(before, outcome.partners[row])
  })

  rounds.fold(
    before,
    jobs,
    tuning,
    row => if outcome.fates[row] is :changed { outcome.partners[row] } else { none },
    output,
    (job, held) => new_text(matched, job, held),
    (edit to, take text) => add(edit to, text),
  )
}

fn new_text(matched: Matched, job: Job, held: [[u8]]) -> List<u8> {
  Matched { before, after, outcome, .. } = matched
  var old_row = Fields.new(), reader = after.reader(), text = List<u8>()
  for row in job.first..job.end {
    if outcome.fates[row] is :same { continue }
    reader.read(row)
    if outcome.fates[row] is :added {
      add_whole_row(edit text, "+ new ", after.locate(row).line, reader.row)
      continue
    }

    before.split(held[row - job.first], edit old_row)
    text.extend("~ old ")
    text.extend_number(before.locate(outcome.partners[row]).line, 10)
    text.extend(" new ")
    text.extend_number(after.locate(row).line, 10)
    add_changes(edit text, matched.columns, old_row, reader.row)
  }

  text
}

fn add_whole_row(edit text: List<u8>, prefix: Str, line: Int, row: Fields) {
  text.extend(prefix)
  text.extend_number(line, 10)
  for column in 0..row.count() {
    text.extend(if column == 0 { ": " } else { "," })
    show(edit text, row.value(column))
  }

  text.push('\n')
}

// Adds a changed row's key, and then a line for each column that differs.
fn add_changes(edit text: List<u8>, by: Columns, old_row: Fields, new_row: Fields) {
  for k, key in by.keys {
    text.extend(if k == 0 { ": " } else { "," })
    show(edit text, key.name)
    text.push('=')
    show(edit text, new_row.value(key.new_at))
  }

  text.push('\n')
  for column in by.compared {
    if not column.differs(old_row, new_row) { continue }
    text.extend("  ")
    show(edit text, column.name)
    text.extend(": ")
    show(edit text, old_row.value(column.old_at))
    text.extend(" -> ")
    show(edit text, new_row.value(column.new_at))
    text.push('\n')
  }
}
