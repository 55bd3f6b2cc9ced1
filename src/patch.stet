// Applies a report to the old file. It's strict: every hunk has to fit exactly where it says.
import ./checksum
import ./format { Progress, after_line, followed, made_by }
import ./lines { end_from, start_of }
import ./newlines
import ./report

pub table Problem | message: LogLine {
  not_a_report    | "this isn't a report from giantdiff"
  bad_header      | "expected the start of a hunk, such as @@ -1,2 +1,3 @@"
  bad_line        | "the hunk's lines don't agree with its header"
  cut_short       | "the report is cut short"
  misplaced       | "the hunk is out of order, or past the end of the old file"
  does_not_fit    | "the old file doesn't have this line here"
  wrong_old_file  | "the report was made from a different old file"
  wrong_result    | "the result doesn't have this checksum, so the report is damaged or cut short"
}

// `at` is the position in the report of the line that has the problem.
pub data Refusal { problem: Problem, at: Size }

// Returns the number of that line, counting from 1.
pub fn Refusal.line_number(self, report_bytes: [u8]) -> Int {
  report_bytes.first_items(@at).count(byte => byte == '\n') + 1
}

// Returns the new file.
pub fn apply(old_bytes: [u8], report_bytes: [u8]) -> List<u8> {
  claim never panics

  // It accepts just the reports that the format does, and gives what they mean.
  claim format.rebuilt(old_bytes, report_bytes) == if succeeds { some(result) } else { none }

  // The report begins with the checksums of this old file and of the result.
  claim if succeeds {
    old_line = checksum.line(checksum.old_prefix, old_bytes)
    new_line = checksum.line(checksum.new_prefix, result)
    report_bytes.starts_with(old_line) and report_bytes[old_line.size..].starts_with(new_line)
  }

  proof format.read_checksum(checksum.old_prefix, old_bytes, report_bytes)
  if not report_bytes.starts_with(checksum.old_prefix) {
    fail Refusal { problem: :not_a_report, at: 0 }
  }

  var reader = Reader { bytes: report_bytes }
  if reader.next_line() != checksum.line(checksum.old_prefix, old_bytes).bytes {
    fail reader.refusal(:wrong_old_file)
  }

  new_checksum = reader.next_line()
  wrong_result = reader.refusal(:wrong_result)
  new_bytes = apply_hunks(old_bytes, edit reader)
  proof format.read_checksums(report_bytes, old_bytes, new_bytes)
  if new_checksum != checksum.line(checksum.new_prefix, new_bytes).bytes { fail wrong_result }
  new_bytes
}

fn apply_hunks(old_bytes: [u8], edit reader: Reader) -> List<u8> {
  claim succeeds
    == (format.hunks_in((old reader).rest()) is some(hunks)
      and made_by(old_bytes, hunks, Progress {}) is not none)
  claim if succeeds and format.hunks_in((old reader).rest()) is some(hunks) {
    made_by(old_bytes, hunks, Progress {}) == some(result)
  }

  if reader.is_at_end() { return copy old_bytes }
  reader.skip_names()
  spec whole = made_by(old_bytes, reader.rest(), Progress {})
  var files = Files { before: proof_only(old_bytes), old_rest: old_bytes }
  while not reader.is_at_end() {
    invariant files.before == old_bytes
      and files.outcome(reader.rest(), files.between_hunks()) == whole

    files.apply_hunk(edit reader)
  }

  files.new_bytes.extend(files.old_rest)
  take files.new_bytes
}

// `line_at` is where the latest line starts, and `at` is where the next one does.
type Reader { bytes: [u8], line_at: Size = 0, at: Size = 0 } where at <= bytes.size

fn Reader.rest(self) -> [u8] { @bytes[@at..] }

fn Reader.is_at_end(self) -> Bool { @at == @bytes.size }

fn Reader.refusal(self, problem: Problem) -> Refusal { Refusal { problem, at: @line_at } }

// Returns the next line, with its LF.
fn Reader.next_line(edit self) -> [u8] {
  spec text = (old self).rest()
  claim succeeds == (after_line(text) is not none)
  claim if succeeds {
    result == text[..end_from(text, 0)] and @rest() == text[end_from(text, 0)..]
  }

  @line_at = @at
  rest = @bytes[@at..]
  end = rest.find('\n') else fail @refusal(:cut_short)
  @at += end + 1
  rest[..end + 1]
}

// The hunks have a moved block's lines, so the list of moves is only for people to read.
fn Reader.skip_names(edit self) {
  spec hunks = format.after_names((old self).rest())
  claim hunks == if succeeds { some(@rest()) } else { none }

  while @rest().starts_with(report.moved_prefix) {
    invariant format.after_names(@rest()) == hunks

    _ = @next_line()
  }

  if not @next_line().starts_with("--- ") { fail @refusal(:not_a_report) }
  if not @next_line().starts_with("+++ ") { fail @refusal(:not_a_report) }
}

// Returns the mark on a hunk's next line, and the line as it is in its file.
fn Reader.next_marked_line(edit self) -> (u8, [u8]) {
  spec text = (old self).rest()
  claim succeeds == (format.first_marked_line(text) is not none)
  claim if succeeds and format.first_marked_line(text) is some((line, size)) {
    result.0 == text[0] and result.1 == line and @rest() == text[size..]
  }

  claim if succeeds { result.1.is_empty() or lines.is_line(result.1) }

  line = @next_line()
  if line.size < 2 { fail @refusal(:bad_line) }
  if not @rest().starts_with(report.no_newline_mark) { return (line[0], line[1..]) }
  @at += report.no_newline_mark.size
  (line[0], line[1..line.size - 1])
}

// `size` lines, the first of which has `at` lines before it.
pub data Range { at: Size, size: Size } where at + size <= 1 << 56

fn parse_range(text: [u8]) -> Range? {
  claim format.range_of(text)
    == if result is some(range) { some((Int(range.at), Int(range.size))) } else { none }

  (first, size_digits) = text.cut(',')
  number = try first.parse_digits(10)
  size = if size_digits is some(digits) { try digits.parse_digits(10) } else { 1 }
  at = if size == 0 { number } else { number - 1 }
  if 0 <= at <= (1 << 56) - size { Range { at, size } } else { none }
}

pub fn parse_hunk_header(line: [u8]) -> (Range, Range)? {
  claim format.header_of(line)
    == if result is some((a, b)) { some(start_of_hunk(a, b)) } else { none }

  ranges = try (try line.strip_prefix("@@ -")).strip_suffix(" @@\n")
  (old_range, rest) = ranges.cut(' ')
  (try parse_range(old_range), try parse_range(try (try rest).strip_prefix("+")))
}

pub spec fn start_of_hunk(before: Range, after: Range) -> Progress {
  Progress { old_line: before.at, new_line: after.at, old_left: before.size, new_left: after.size }
}

// What's left of the old file and what's been made of the new one, with the lines done in each.
type Files {
  before: ProofOnly<List<u8>>,
  old_rest: [u8],
  new_bytes: List<u8> = [],
  old_lines: Size = 0,
  new_lines: Size = 0,
}
  claim @old_rest == @before[start_of(@before, @old_lines)..]

spec fn Files.between_hunks(self) -> Progress {
  Progress { old_line: @old_lines, new_line: @new_lines }
}

// The whole new file, if `hunks` is the rest of the report.
spec fn Files.outcome(self, hunks: [u8], now: Progress) -> [u8]? {
  followed(@new_bytes, made_by(@before, hunks, now))
}

spec fn Files.in_hunk(self, old_end: Int, new_end: Int) -> Progress {
  Progress { ..@between_hunks(), old_left: old_end - @old_lines, new_left: new_end - @new_lines }
}

fn Files.apply_hunk(edit self, edit reader: Reader) {
  from constants
  spec whole = (old self).outcome((old reader).rest(), (old self).between_hunks())
  proved require not reader.is_at_end()
  claim @before == old @before
  claim whole == if succeeds { @outcome(reader.rest(), @between_hunks()) } else { none }

  proof format.read_header(@before, reader.rest(), @between_hunks())
  (old_range, new_range) =
    parse_hunk_header(reader.next_line()) else fail reader.refusal(:bad_header)
  unchanged = old_range.at - @old_lines
  if unchanged < 0 or new_range.at - @new_lines != unchanged { fail reader.refusal(:misplaced) }
  proof lines.skip_lines(@before, @old_lines, @before.size, unchanged)
  size = newlines.size_of(@old_rest, unchanged) else fail reader.refusal(:misplaced)
  @new_bytes.extend(@old_rest[..size])
  (@old_rest, @old_lines, @new_lines) = (@old_rest[size..], old_range.at, new_range.at)

  (old_end, new_end) = (old_range.at + old_range.size, new_range.at + new_range.size)
  while @old_lines < old_end or @new_lines < new_end {
    invariant @before == old @before and @old_lines <= old_end and @new_lines <= new_end
    invariant @outcome(reader.rest(), @in_hunk(old_end, new_end)) == whole

    @apply_line(edit reader, old_end, new_end)
  }
}

// The hunk ends at these lines.
fn Files.apply_line(edit self, edit reader: Reader, old_end: Size, new_end: Size) {
  from constants
  spec whole = (old self).outcome((old reader).rest(), (old self).in_hunk(old_end, new_end))
  proved require @old_lines <= old_end
    and @new_lines <= new_end
    and @in_hunk(old_end, new_end).is_in_hunk()
  claim @before == old @before and @old_lines <= old_end and @new_lines <= new_end
  claim whole == if succeeds { @outcome(reader.rest(), @in_hunk(old_end, new_end)) } else { none }

  proof format.read_line(@before, reader.rest(), @in_hunk(old_end, new_end))
  (mark, line) = reader.next_marked_line()
  if mark is not (' ' | '-' | '+') { fail reader.refusal(:bad_line) }
  if mark != '+' {
    if @old_lines == old_end { fail reader.refusal(:bad_line) }
    proof lines.line_shape(@before, @old_lines)
    rest = without_line(@old_rest, line) else fail reader.refusal(:does_not_fit)
    proof lines.line_is(@before, @old_lines, line)
    (@old_rest, @old_lines) = (rest, @old_lines + 1)
  }

  if mark != '-' {
    if @new_lines == new_end { fail reader.refusal(:bad_line) }
    @new_lines += 1
    @new_bytes.extend(line)
  }
}

// Returns what follows the first line of `bytes`, or none if that isn't `line`.
fn without_line(bytes: [u8], line: [u8]) -> [u8]? {
  from bytes

  rest = try bytes.strip_prefix(line)
  if line.ends_with("\n") or rest.is_empty() { rest } else { none }
}
