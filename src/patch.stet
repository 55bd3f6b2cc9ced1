// Applies a report to the old file. It's strict: every hunk has to fit exactly where it says.
import ./checksum
import ./report

pub table Problem | message: LogLine {
  not_a_report    | "this isn't a report from giantdiff"
  bad_header      | "expected the start of a hunk, such as @@ -1,2 +1,3 @@"
  bad_line        | "the hunk's lines don't agree with its header"
  cut_short       | "the report is cut short"
  misplaced       | "the hunk is out of order, or past the end of the old file"
  does_not_fit    | "the old file doesn't have this line here"
  wrong_old_file  | "the report was made from a different old file"
  wrong_result    | "the result doesn't have this checksum, so the report is damaged or cut short"
}

// `at` is the position in the report of the line that has the problem.
pub data Refusal { problem: Problem, at: Size }

// Returns the number of that line, counting from 1.
pub fn Refusal.line_number(self, report_bytes: [u8]) -> Int {
  report_bytes.first_items(@at).count(byte => byte == '\n') + 1
}

// Returns the new file.
pub fn apply(old_bytes: [u8], report_bytes: [u8]) -> List<u8> {
  claim never panics

  // The report begins with the checksums of this old file and of the result.
  claim if succeeds {
    old_line = checksum.line(checksum.old_prefix, old_bytes)
    new_line = checksum.line(checksum.new_prefix, result)
    report_bytes.starts_with(old_line) and report_bytes[old_line.size..].starts_with(new_line)
  }

  if not report_bytes.starts_with(checksum.old_prefix) {
    fail Refusal { problem: :not_a_report, at: 0 }
  }

  var reader = Reader { bytes: report_bytes }
  if reader.next_line() != checksum.line(checksum.old_prefix, old_bytes).bytes {
    fail reader.refusal(:wrong_old_file)
  }

  new_checksum = reader.next_line()
  wrong_result = reader.refusal(:wrong_result)
  new_bytes = apply_hunks(old_bytes, edit reader)
  if new_checksum != checksum.line(checksum.new_prefix, new_bytes).bytes { fail wrong_result }
  new_bytes
}

fn apply_hunks(old_bytes: [u8], edit reader: Reader) -> List<u8> {
  if reader.is_at_end() { return copy old_bytes }

  // The hunks have a moved block's lines, so the list of moves is only for people to read.
  while reader.next_starts_with(report.moved_prefix) { _ = reader.next_line() }
  for prefix in ["--- ", "+++ "] {
    if not reader.next_line().starts_with(prefix) { fail reader.refusal(:not_a_report) }
  }

  var files = Files { old_rest: old_bytes }
  while not reader.is_at_end() { files.apply_hunk(edit reader) }
  files.new_bytes.extend(files.old_rest)
  take files.new_bytes
}

// `line_at` is where the latest line starts, and `at` is where the next one does.
type Reader { bytes: [u8], line_at: Size = 0, at: Size = 0 } where at <= bytes.size

fn Reader.is_at_end(self) -> Bool { @at == @bytes.size }

fn Reader.next_starts_with(self, prefix: [u8]) -> Bool { @bytes[@at..].starts_with(prefix) }

fn Reader.refusal(self, problem: Problem) -> Refusal { Refusal { problem, at: @line_at } }

// Returns the next line, with its LF.
fn Reader.next_line(edit self) -> [u8] {
  @line_at = @at
  rest = @bytes[@at..]
  end = rest.find('\n') else fail @refusal(:cut_short)
  @at += end + 1
  rest[..end + 1]
}

// Returns the mark on a hunk's next line, and the line as it is in its file.
fn Reader.next_marked_line(edit self) -> (u8, [u8]) {
  line = @next_line()
  if line.size < 2 { fail @refusal(:bad_line) }
  if not @next_starts_with(report.no_newline_mark) { return (line[0], line[1..]) }
  @at += report.no_newline_mark.size
  (line[0], line[1..line.size - 1])
}

// `size` lines, the first of which has `at` lines before it.
pub data Range { at: Size, size: Size } where at + size <= 1 << 56

fn parse_range(text: [u8]) -> Range? {
  (first, size_digits) = text.cut(',')
  number = try first.parse_digits(10)
  size = if size_digits is some(digits) { try digits.parse_digits(10) } else { 1 }
  at = if size == 0 { number } else { number - 1 }
  if 0 <= at <= (1 << 56) - size { Range { at, size } } else { none }
}

pub fn parse_hunk_header(line: [u8]) -> (Range, Range)? {
  ranges = try (try line.strip_prefix("@@ -")).strip_suffix(" @@\n")
  (old_range, new_range) = ranges.cut_bytes(" +")
  (try parse_range(old_range), try parse_range(try new_range))
}

// What's left of the old file and what's been made of the new one, with the lines done in each.
type Files { old_rest: [u8], new_bytes: List<u8> = [], old_lines: Size = 0, new_lines: Size = 0 }

fn Files.apply_hunk(edit self, edit reader: Reader) {
  from constants

  (old_range, new_range) =
    parse_hunk_header(reader.next_line()) else fail reader.refusal(:bad_header)
  unchanged = old_range.at - @old_lines
  if unchanged < 0 or new_range.at - @new_lines != unchanged { fail reader.refusal(:misplaced) }
  kept = first_lines(@old_rest, unchanged) else fail reader.refusal(:misplaced)
  @new_bytes.extend(kept)
  @old_rest = @old_rest[kept.size..]
  @old_lines = old_range.at + old_range.size
  @new_lines = new_range.at + new_range.size

  var old_left = old_range.size, new_left = new_range.size
  while old_left > 0 or new_left > 0 {
    (mark, line) = reader.next_marked_line()
    if mark is not (' ' | '-' | '+') { fail reader.refusal(:bad_line) }
    if mark != '+' {
      if old_left == 0 { fail reader.refusal(:bad_line) }
      old_left -= 1
      @old_rest = after_line(@old_rest, line) else fail reader.refusal(:does_not_fit)
    }

    if mark != '-' {
      if new_left == 0 { fail reader.refusal(:bad_line) }
      new_left -= 1
      @new_bytes.extend(line)
    }
  }
}

// Returns none if fewer than `count` lines end in an LF.
fn first_lines(bytes: [u8], count: Int) -> [u8]? {
  var end: Size = 0
  for _ in 0..count { end += (try bytes[end..].find('\n')) + 1 }
  bytes[..end]
}

// Returns what follows the first line of `bytes`, or none if that isn't `line`.
fn after_line(bytes: [u8], line: [u8]) -> [u8]? {
  from bytes

  rest = try bytes.strip_prefix(line)
  if line.ends_with("\n") or rest.is_empty() { rest } else { none }
}
