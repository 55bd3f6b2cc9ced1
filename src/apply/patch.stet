// Applies a report to the old file, from start to end, or says what's wrong with it. It's strict:
// every hunk has to fit exactly where it says.
//
// Damage can make a line of any length, so this works with lines' positions, and doesn't hold them.
import ../checksum { Sums }
import ../format { Progress, after_line, followed, made_by }
import ../lines { end_from, start_of }
import ../scanning
import ../source { Source, Window }
import ../tuning { Tuning }
import ./streaming

pub table Problem | message: LogLine {
  not_a_report    | "this isn't a report from giantdiff"
  bad_header      | "expected the start of a hunk, such as @@ -1,2 +1,3 @@"
  bad_line        | "the hunk's lines don't agree with its header"
  cut_short       | "the report is cut short"
  misplaced       | "the hunk is out of order, or past the end of the old file"
  does_not_fit    | "the old file doesn't have this line here"
  wrong_old_file  | "the report was made from a different old file"
  wrong_result    | "the result doesn't have this checksum, so the report is damaged or cut short"
}

// `line` is the report's line that has the problem, counting from 1.
pub data Refusal { problem: Problem, line: Int }

// Fails as `apply` would, without holding either input or the new file.
pub fn check(old_file: Source, report_file: Source, tuning: Tuning) {
  claim never panics

  // It never stands in the way of a report that means something.
  claim if fails Refusal and old_file.is_held() and report_file.is_held() {
    format.rebuilt(old_file.bytes(), report_file.bytes()) is none
  }

  // And it passes no other, unless the two have as many bytes as any file can.
  claim if succeeds and old_file.is_held() and report_file.is_held() {
    format.rebuilt(old_file.bytes(), report_file.bytes()) is not none
      or old_file.size() + report_file.size() >= Size.largest()
  }

  check_start(report_file)
  old_checksum = scanning.scan_all(old_file, tuning).checksum_line(checksum.old_prefix)
  _ = go_through(old_file, old_checksum, report_file, tuning, keeps: false)
}

// Returns the new file.
pub fn apply(take old_bytes: List<u8>, take report_bytes: List<u8>) -> List<u8> {
  claim never panics

  // It accepts just the reports that the format does, and gives what they mean.
  claim format.rebuilt(old_bytes, report_bytes) == if succeeds { some(result) } else { none }

  // The report begins with the checksums of this old file and of the result.
  claim if succeeds {
    old_line = checksum.line(checksum.old_prefix, old_bytes)
    new_line = checksum.line(checksum.new_prefix, result)
    report_bytes.starts_with(old_line) and report_bytes[old_line.size..].starts_with(new_line)
  }

  old_checksum = checksum.line(checksum.old_prefix, old_bytes)
  (old_file, report_file) = (Source.held(old_bytes), Source.held(report_bytes))
  check_start(report_file)
  go_through(old_file, old_checksum, report_file, Tuning {}, keeps: true)
}

fn check_start(report_file: Source) {
  claim if report_file.is_held() {
    succeeds == report_file.bytes().starts_with(checksum.old_prefix)
  }

  var window = Window.new(report_file)
  if not streaming.has_at(edit window, 0, checksum.old_prefix) {
    fail Refusal { problem: :not_a_report, line: 1 }
  }
}

// Returns the new file if it `keeps` it, and otherwise nothing.
fn go_through(
  old_file: Source,
  old_checksum: [u8],
  report_file: Source,
  tuning: Tuning,
  keeps: Bool,
) -> List<u8> {
  spec before = old_file.bytes()
  spec text = report_file.bytes()
  spec are_known = old_file.is_held()
    and report_file.is_held()
    and old_checksum == checksum.line_for(checksum.old_prefix, before)
  claim never panics
  claim if are_known and fails { format.rebuilt(before, text) is none }
  claim if are_known and succeeds and keeps { format.rebuilt(before, text) == some(result) }
  claim if are_known and succeeds and before.size + text.size < Size.largest() {
    format.rebuilt(before, text) is not none
  }

  proof format.read_checksum(checksum.old_prefix, before, text)
  var reader = Reader { window: Window.new(report_file, tuning.chunk_bytes) }
  reader.next_line()
  if not reader.line_starts_with(old_checksum) { fail reader.refusal(:wrong_old_file) }
  reader.next_line()
  (new_checksum_at, wrong_result) = (reader.line_at, reader.refusal(:wrong_result))

  var patcher = Patcher {
    are_known: proof_only(old_file.is_held() and report_file.is_held()),
    window: Window.new(old_file, tuning.chunk_bytes),
    made: if keeps { Made {} } else { Made { sums: Sums.of_whole_file() } },
  }

  spec body = reader.rest()
  patcher.apply_hunks(edit reader)
  proof format.makes_little(before, format.hunks_in(body) else [], Progress {})

  // A checksum's line has just one LF, so a line that starts with it is that line.
  proof format.read_checksums(text, before, patcher.made.bytes)
  if patcher.made.checksum_line() is some(line)
      and not streaming.has_at(edit reader.window, new_checksum_at, line) {
    fail wrong_result
  }

  take patcher.made.kept
}

// What's been made of the new file. It's only `kept` if there are no `sums`.
type Made { bytes: ProofOnly<List<u8>> = proof_only([]), sums: Sums? = none, kept: List<u8> = [] }
  claim if @sums is some(sums) {
    sums.has_seen(@bytes) and sums.at <= @bytes.size and sums.end == Size.largest()
  } else {
    @kept == @bytes
  }

spec fn Made.is_kept(self) -> Bool { @sums is none }

inline fn Made.add(edit self, text: [u8]) {
  claim @bytes == old @bytes + text and @is_kept() == (old self).is_kept()

  if edit @sums is some(sums) { sums.add(text) } else { @kept.extend(text) }
  @bytes = proof_only(@bytes + text)
}

// Adds an input's bytes in `at..end`.
fn Made.add_stretch(edit self, edit window: Window, at: Size, end: Size) {
  spec input = old window.source
  require at <= end <= window.source.size()
  claim never panics
  claim identical(window.source, input) and @is_kept() == (old self).is_kept()
  claim if input.is_held() { succeeds and @bytes == old @bytes + input.bytes()[at..end] }

  var next = at
  while next < end {
    text = streaming.start_of_stretch(edit window, next, end)
    @add(text)
    next += text.size
  }
}

// Returns none if more was made than sums can count, which is more than any file can have.
fn Made.checksum_line(self) -> Text? {
  claim if result is some(line) {
    line == checksum.line_for(checksum.new_prefix, @bytes)
  } else {
    not @is_kept() and @bytes.size >= Size.largest()
  }

  sums = @sums else return checksum.line(checksum.new_prefix, @kept)
  if sums.at == sums.end { return none }
  checksum.line_of_sums(checksum.new_prefix, sums.at, sums.finish())
}

// `line_at` is where the latest line starts, and `at` is where the next one does. `lines` counts
// those before `at`.
type Reader { window: Window, line_at: Size = 0, at: Size = 0, lines: Size = 0 }
  claim max(@line_at, @lines) <= @at <= @window.source.size()

spec fn Reader.is_known(self) -> Bool { @window.source.is_held() }

spec fn Reader.rest(self) -> [u8] {
  if @is_known() { @window.source.bytes()[@at..] } else { [] }
}

spec fn Reader.is_of_same(self, other: Reader) -> Bool {
  identical(@window.source, other.window.source)
}

fn Reader.is_at_end(self) -> Bool { @at == @window.source.size() }

// For a problem with the latest line.
fn Reader.refusal(self, problem: Problem) -> Refusal { Refusal { problem, line: @lines } }

inline fn Reader.next_line(edit self) {
  spec text = (old self).rest()
  claim @is_of_same(old self)
  claim if succeeds { old @at == @line_at < @at }
  claim if @is_known() { succeeds == (after_line(text) is not none) }
  claim if @is_known() and succeeds { @at == @line_at + end_from(text, 0) }

  end = streaming.after_line(edit @window, @at)
    else fail Refusal { problem: :cut_short, line: @lines + 1 }
  (@line_at, @at, @lines) = (@at, end, @lines + 1)
}

inline fn Reader.line_starts_with(edit self, text: [u8]) -> Bool {
  streaming.has_at(edit @window, @line_at, text)
}

// The hunks have a moved block's lines, so the list of moves is only for people to read.
fn Reader.skip_names(edit self) {
  spec hunks = format.after_names((old self).rest())
  claim never panics
  claim @is_of_same(old self)
  claim if @is_known() {
    hunks == if succeeds { some(@rest()) } else { none }
  }

  while streaming.has_at(edit @window, @at, format.moved_prefix) {
    invariant @is_of_same(old self)
    invariant if @is_known() { format.after_names(@rest()) == hunks }

    @next_line()
  }

  @next_line()
  if not @line_starts_with("--- ") { fail @refusal(:not_a_report) }
  @next_line()
  if not @line_starts_with("+++ ") { fail @refusal(:not_a_report) }
}

// Returns where the first hunk starts, if the checksums end at `at`.
pub fn after_names(file: Source, at: Size) -> Size {
  require 2 <= at <= file.size()
  claim never panics
  claim if succeeds { result <= file.size() }
  claim if succeeds and file.is_held() {
    format.after_names(file.bytes()[at..]) == some(file.bytes()[result..])
  }

  var reader = Reader { window: Window.new(file, 1 << 12), at, lines: 2 }
  reader.skip_names()
  reader.at
}

// A hunk's line, whose `number` is its place in the report. As it is in its file, it's the report's
// bytes in `at..end`.
type Marked { mark: u8, number: Size, at: Size, end: Size, has_lf: Bool }

fn Marked.refusal(self, problem: Problem) -> Refusal { Refusal { problem, line: @number } }

fn Reader.next_marked_line(edit self) -> Marked {
  spec text = (old self).rest()
  claim never panics
  claim @is_of_same(old self)
  claim if succeeds { result.at <= result.end <= @at }
  claim if @is_known() { succeeds == (format.first_marked_line(text) is not none) }
  claim if @is_known() and succeeds and format.first_marked_line(text) is some((line, size)) {
    result.mark == text[0]
      and @window.source.bytes()[result.at..result.end] == line
      and result.has_lf == line.ends_with("\n")
      and (line.is_empty() or lines.is_line(line))
      and @rest() == text[size..]
  }

  proof lines.end_is_first(text, 0)
  @next_line()
  if @at - @line_at < 2 { fail @refusal(:bad_line) }
  mark = @window.read(@line_at, @line_at + 1)[0]
  line = Marked { mark, number: @lines, at: @line_at + 1, end: @at, has_lf: true }
  if not streaming.has_at(edit @window, @at, format.no_newline_mark) { return line }
  (@at, @lines) = (@at + format.no_newline_mark.size, @lines + 1)
  Marked { ..line, end: line.end - 1, has_lf: false }
}

// Reads a hunk's header. It drops the zeros that make no difference, and gives up as soon as
// there's too much else, so it never holds a long line.
fn Reader.next_header(edit self) -> (Range, Range) {
  spec text = (old self).rest()
  spec line = text[..end_from(text, 0)]
  claim never panics
  claim @is_of_same(old self)
  claim if @is_known() and succeeds { @rest() == text[line.size..] }
  claim if @is_known() {
    format.header_of(line) == if succeeds { some(start_of_hunk(result.0, result.1)) } else { none }
  }

  @next_line()
  var header = List<u8>(), signs: Size = 0
  proof format.header_has_few_signs(line)
  for at in @line_at..@at {
    invariant if @is_known() {
      signs == format.signs_in(line[..at - @line_at])
        and format.header_of(header + line[at - @line_at..]) == format.header_of(line)
    }

    byte = @window.read(at, at + 1)[0]
    spec rest = line.last_items(@at - at - 1)
    if byte != '0' or not header.ends_with(format.many_zeros) {
      header.push(byte)
    } else {
      proof format.padding_keeps_header(header + rest, header.size)
    }

    signs += Int(byte != '0')
    if signs > format.max_header_signs { fail @refusal(:bad_header) }
  }

  parse_hunk_header(header) else fail @refusal(:bad_header)
}

// `size` lines, the first of which has `at` lines before it.
pub data Range { at: Size, size: Size } where at + size <= Size.largest()

fn parse_range(text: [u8]) -> Range? {
  claim format.range_of(text)
    == if result is some(range) { some((Int(range.at), Int(range.size))) } else { none }

  (first, size_digits) = text.cut(',')
  number = try first.parse_digits(10)
  size = if size_digits is some(digits) { try digits.parse_digits(10) } else { 1 }
  at = if size == 0 { number } else { number - 1 }
  if 0 <= at <= Size.largest() - size { Range { at, size } } else { none }
}

pub fn parse_hunk_header(line: [u8]) -> (Range, Range)? {
  claim format.header_of(line)
    == if result is some((a, b)) { some(start_of_hunk(a, b)) } else { none }

  ranges = try (try line.strip_prefix("@@ -")).strip_suffix(" @@\n")
  (old_range, rest) = ranges.cut(' ')
  (try parse_range(old_range), try parse_range(try (try rest).strip_prefix("+")))
}

pub spec fn start_of_hunk(before: Range, after: Range) -> Progress {
  Progress { old_line: before.at, new_line: after.at, old_left: before.size, new_left: after.size }
}

// How far the old file has been used and what's been made of the new one, with the lines done in
// each. Nothing is claimed of their contents unless both inputs are held, and so `are_known`.
type Patcher {
  are_known: ProofOnly<Bool>,
  window: Window,
  made: Made,
  old_at: Size = 0,
  old_lines: Size = 0,
  new_lines: Size = 0,
}
  claim @old_at <= @window.source.size()
  claim if @are_known {
    @window.source.is_held() and @old_at == start_of(@window.source.bytes(), @old_lines)
  }

spec fn Patcher.before(self) -> [u8] { @window.source.bytes() }

spec fn Patcher.are_of_same(self, other: Patcher) -> Bool {
  @are_known == other.are_known
    and identical(@window.source, other.window.source)
    and @made.is_kept() == other.made.is_kept()
}

spec fn Patcher.between_hunks(self) -> Progress {
  Progress { old_line: @old_lines, new_line: @new_lines }
}

// The whole new file, if `hunks` is the rest of the report.
spec fn Patcher.outcome(self, hunks: [u8], now: Progress) -> [u8]? {
  followed(@made.bytes, made_by(@before(), hunks, now))
}

spec fn Patcher.in_hunk(self, old_end: Int, new_end: Int) -> Progress {
  Progress { ..@between_hunks(), old_left: old_end - @old_lines, new_left: new_end - @new_lines }
}

// Goes through all that follows the checksums.
fn Patcher.apply_hunks(edit self, edit reader: Reader) {
  from constants
  spec hunks = format.hunks_in((old reader).rest())
  spec whole = if hunks is some(text) {
    made_by((old self).before(), text, Progress {})
  } else {
    none
  }

  proved require if @are_known { reader.is_known() }
  proved require @made.bytes.is_empty() and @between_hunks() == Progress {}
  claim never panics
  claim @are_of_same(old self) and reader.is_of_same(old reader)
  claim if @are_known {
    whole == if succeeds { some(@made.bytes) } else { none }
  }

  if not reader.is_at_end() { reader.skip_names() }
  while not reader.is_at_end() {
    invariant if @are_known { @outcome(reader.rest(), @between_hunks()) == whole }

    @apply_hunk(edit reader)
  }

  @made.add_stretch(edit @window, @old_at, @window.source.size())
}

fn Patcher.apply_hunk(edit self, edit reader: Reader) {
  from constants
  spec whole = (old self).outcome((old reader).rest(), (old self).between_hunks())
  proved require if @are_known { reader.is_known() }
  proved require not reader.is_at_end()
  claim never panics
  claim @are_of_same(old self) and reader.is_of_same(old reader)
  claim if @are_known {
    whole == if succeeds { @outcome(reader.rest(), @between_hunks()) } else { none }
  }

  proof if reader.is_known() {
    format.read_header(@before(), reader.rest(), @between_hunks())
  }

  (old_range, new_range) = reader.next_header()
  unchanged = old_range.at - @old_lines
  if unchanged < 0 or new_range.at - @new_lines != unchanged { fail reader.refusal(:misplaced) }
  if unchanged > 0 {
    proof lines.start_is_after_ends(@before(), @old_lines)
    end = streaming.after_lines(edit @window, @old_at, unchanged)
      else fail reader.refusal(:misplaced)
    @made.add_stretch(edit @window, @old_at, end)
    (@old_at, @old_lines, @new_lines) = (end, old_range.at, new_range.at)
  }

  (old_end, new_end) = (old_range.at + old_range.size, new_range.at + new_range.size)
  while @old_lines < old_end or @new_lines < new_end {
    invariant if @are_known { @outcome(reader.rest(), @in_hunk(old_end, new_end)) == whole }

    @apply_line(edit reader, old_end, new_end)
  }
}

// The hunk ends at these lines.
fn Patcher.apply_line(edit self, edit reader: Reader, old_end: Size, new_end: Size) {
  from constants
  spec whole = (old self).outcome((old reader).rest(), (old self).in_hunk(old_end, new_end))
  proved require if @are_known { reader.is_known() }
  proved require @old_lines <= old_end
    and @new_lines <= new_end
    and @in_hunk(old_end, new_end).is_in_hunk()
  claim never panics
  claim @are_of_same(old self) and reader.is_of_same(old reader)
  claim @old_lines <= old_end and @new_lines <= new_end
  claim if @are_known {
    whole == if succeeds { @outcome(reader.rest(), @in_hunk(old_end, new_end)) } else { none }
  }

  proof format.read_line(@before(), reader.rest(), @in_hunk(old_end, new_end))
  line = reader.next_marked_line()
  if line.mark is not (' ' | '-' | '+') { fail line.refusal(:bad_line) }
  if line.mark != '+' {
    if @old_lines == old_end { fail line.refusal(:bad_line) }
    if not @pass_old_line(edit reader.window, line) { fail line.refusal(:does_not_fit) }
  }

  if line.mark != '-' {
    if @new_lines == new_end { fail line.refusal(:bad_line) }
    @new_lines += 1
    @made.add_stretch(edit reader.window, line.at, line.end)
  }
}

// Moves past the old file's next line, or returns false if that isn't this line of the report.
fn Patcher.pass_old_line(edit self, edit text: Window, line: Marked) -> Bool {
  from constants
  spec wanted = (old text).source.bytes().slice(line.at, line.end) else []
  proved require line.at <= line.end <= text.source.size() and @old_lines < Size.largest()
  proved require if @are_known {
    text.source.is_held()
      and line.has_lf == wanted.ends_with("\n")
      and (wanted.is_empty() or lines.is_line(wanted))
  }

  claim never panics
  claim @are_of_same(old self) and identical(text.source, old text.source)
  claim identical(@made, old @made) and @new_lines == old @new_lines
  claim @old_lines == old @old_lines + Int(succeeds and result)
  claim if @are_known {
    succeeds and result == (wanted == lines.line_of(@before(), old @old_lines))
  }

  proof lines.line_shape(@before(), @old_lines)
  (size, left) = (line.end - line.at, @window.source.size() - @old_at)
  if size > left or (size < left and not line.has_lf) { return false }
  if not streaming.agree(edit text, line.at, edit @window, @old_at, size) { return false }
  (@old_at, @old_lines) = (@old_at + size, @old_lines + 1)
  true
}
