// Writes a comparison as a unified diff. It starts with lines of its own, which begin with # and
// which other programs pass over.
import ./anchors { Run }
import ./changes { Change }
import ./checksum
import ./comparison { Comparison }
import ./lines { Lines }

// Follows a line that has no LF in its file, and is given one in the report.
pub const no_newline_mark = "\\ No newline at end of file\n"

pub const moved_prefix = "# moved "

const buffer_size = 1 << 18

// `context` is how many unchanged lines to show on each side of a change.
pub data Options { old_name: List<u8>, new_name: List<u8>, context: Size }

// Passes the report to `output` in pieces. Even files that are the same get their checksums, so
// that the empty output of a run that was killed can't pass for a report of no changes.
pub fn write<E>(compared: Comparison, options: Options, output: fn([u8]) fails E) {
  output(checksum.line(checksum.old_prefix, compared.before.bytes))
  output(checksum.line(checksum.new_prefix, compared.after.bytes))
  if compared.changes.is_empty() { return }
  for block in compared.moved { output(moved_line(block)) }
  var buffer = concat(["--- ", quoted(options.old_name), "\n+++ ", quoted(options.new_name), "\n"])
  var rest = compared.changes[..]
  while not rest.is_empty() {
    hunk = first_hunk(rest, options.context)
    write_hunk(compared, hunk, options.context, edit buffer, output)
    rest = rest[hunk.size..]
  }

  output(buffer)
}

fn moved_line(block: Run) -> Text {
  from_lines = "{block.old_at + 1}-{block.old_end()}"
  to_lines = "{block.new_at + 1}-{block.new_end()}"
  "{moved_prefix}{block.size} lines: old {from_lines} to new {to_lines}\n"
}

// Changes share a hunk if their context would touch or overlap.
fn first_hunk(all: [Change], context: Size) -> [Change] {
  var size = 1
  while size < all.size and all[size].old_at - all[size - 1].old_end <= 2 * context { size += 1 }
  all[..size]
}

fn write_hunk<E>(
  compared: Comparison,
  hunk: [Change],
  context: Size,
  edit buffer: List<u8>,
  output: fn([u8]) fails E,
) {
  (first, last) = (hunk[0], hunk[hunk.size - 1])
  above = min(context, first.old_at)
  below = min(context, compared.before.count() - last.old_end)
  buffer.extend("@@ -")
  add_range(edit buffer, first.old_at - above, last.old_end + below)
  buffer.extend(" +")
  add_range(edit buffer, first.new_at - above, last.new_end + below)
  buffer.extend(" @@\n")

  var at = first.old_at - above
  for change in hunk {
    write_lines(' ', compared.before, at, change.old_at, edit buffer, output)
    write_lines('-', compared.before, change.old_at, change.old_end, edit buffer, output)
    write_lines('+', compared.after, change.new_at, change.new_end, edit buffer, output)
    at = change.old_end
  }

  write_lines(' ', compared.before, at, at + below, edit buffer, output)
}

// The format counts lines from 1, leaves out a size of 1, and gives an empty range the number of
// the line before it.
fn add_range(edit buffer: List<u8>, at: Int, end: Int) {
  buffer.extend_number(if at == end { at } else { at + 1 }, 10)
  if end - at != 1 {
    buffer.push(',')
    buffer.extend_number(end - at, 10)
  }
}

fn write_lines<E>(
  mark: u8,
  file: Lines,
  at: Int,
  end: Int,
  edit buffer: List<u8>,
  output: fn([u8]) fails E,
) {
  for index in at..end {
    line = file.line(index)
    buffer.push(mark)
    buffer.extend(line)
    if not line.ends_with("\n") { buffer.extend("\n{no_newline_mark}") }
    if buffer.size >= buffer_size {
      output(buffer)
      buffer.clear()
    }
  }
}

// Quotes a name as C would, if it has to be. A name with an LF could otherwise pass for a hunk.
fn quoted(name: [u8]) -> List<u8> {
  if name.all(byte => byte != ' ' and not needs_escape(byte)) { return copy name }
  var result = copy "\"".bytes
  for byte in name {
    if needs_escape(byte) { result.extend("\\{byte.to_radix(8, 3)}") } else { result.push(byte) }
  }

  result.push('"')
  result
}

fn needs_escape(byte: u8) -> Bool { byte is 0..=31 | 127 | '"' | '\\' }
