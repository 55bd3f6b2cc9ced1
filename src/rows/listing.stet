// Writes the columns and rows that differ, and then the counts.
import cores
import io
import ../tuning { Tuning }
import ./columns { Name }
import ./exports { RowReader }
import ./fields { show }
import ./partners { Matched }

// Passes the text to `add` in pieces, which are made on all cores.
pub fn write<S: Owned>(
  matched: Matched,
  is_summary: Bool,
  tuning: Tuning,
  take output: S,
  add: concurrent fn(edit S, [u8]) fails io.Error,
) -> S {
  add(edit output, column_lines("removed", matched.columns.removed))
  add(edit output, column_lines("added", matched.columns.added))
  if not is_summary {
    output = cores.fold(
      jobs(matched, tuning),
      :in_order,
      output,
      job => job.text(matched),
      (edit to, take text) => add(edit to, text),
    )
  }

  all = matched.outcome.counts()
  add(
    edit output,
    "# {all.removed} removed, {all.added} added, {all.changed} changed, {all.same} same\n",
  )
  output
}

fn column_lines(verb: Str, names: [Name]) -> List<u8> {
  var text = List<u8>()
  for name in names {
    text.extend("# column {verb}: ")
    show(edit text, name)
    text.push('\n')
  }

  text
}

// Lists those of one file's rows in `first..end` that aren't the same.
type Job { side: Side, first: Int, end: Int }

type Side = old_rows | new_rows

// About what's printed for a row, apart from its names and values.
const row_overhead = 32

fn jobs(matched: Matched, tuning: Tuning) -> List<Job> {
  Matched { before, after, outcome, .. } = matched
  names_size = matched.columns.compared.sum(column => column.name.size)
  removed = cut(:old_rows, before.count(), tuning, row => {
    if outcome.is_kept[row] { 0 } else { row_overhead + before.size_of(row) }
  })

  removed + cut(:new_rows, after.count(), tuning, row => match outcome.likenesses[row] {
    :same => 0
    :unrelated => row_overhead + after.size_of(row)
    :changed =>
      row_overhead + names_size + before.size_of(outcome.partners[row]) + after.size_of(row)
  })
}

// Cuts the rows into jobs that each print about `job_bytes`, or less.
fn cut(side: Side, count: Int, tuning: Tuning, printed_size: fn(Int) -> Int) -> List<Job> {
  var all = List<Job>(), first = 0, bytes = 0
  for row in 0..count {
    bytes += printed_size(row)
    if bytes >= tuning.job_bytes or row + 1 == count {
      all.push(Job { side, first, end: row + 1 })
      (first, bytes) = (row + 1, 0)
    }
  }

  all
}

fn Job.text(self, matched: Matched) -> List<u8> {
  var old_reader = matched.before.reader(), new_reader = matched.after.reader(), text = List<u8>()
  for row in @first..@end {
    if @side is :old_rows {
      if matched.outcome.is_kept[row] { continue }
      old_reader.read(row)
      add_whole_row(edit text, "- old ", old_reader)
      continue
    }

    match matched.outcome.likenesses[row] {
      :same => {}
      :unrelated => {
        new_reader.read(row)
        add_whole_row(edit text, "+ new ", new_reader)
      }
      :changed => {
        old_reader.read(matched.outcome.partners[row])
        new_reader.read(row)
        add_changed_row(edit text, matched.columns, old_reader, new_reader)
      }
    }
  }

  text
}

fn add_whole_row(edit text: List<u8>, prefix: Str, reader: RowReader) {
  text.extend(prefix)
  text.extend_number(reader.line, 10)
  for column in 0..reader.row.count() {
    text.extend(if column == 0 { ": " } else { "," })
    show(edit text, reader.row.value(column))
  }

  text.push('\n')
}

fn add_changed_row(edit text: List<u8>, by: columns.Columns, before: RowReader, after: RowReader) {
  text.extend("~ old ")
  text.extend_number(before.line, 10)
  text.extend(" new ")
  text.extend_number(after.line, 10)
  for k, key in by.keys {
    text.extend(if k == 0 { ": " } else { "," })
    show(edit text, key.name)
    text.push('=')
    show(edit text, after.row.value(key.new_at))
  }

  text.push('\n')
  for column in by.compared {
    if not column.differs(before.row, after.row) { continue }
    text.extend("  ")
    show(edit text, column.name)
    text.extend(": ")
    show(edit text, before.row.value(column.old_at))
    text.extend(" -> ")
    show(edit text, after.row.value(column.new_at))
    text.push('\n')
  }
}
