// Cuts a report and the old file into parts that can be applied on separate cores.
//
// It only skims the report, so a cut is a guess. Applying a part checks that it leads exactly from
// its first cut to its second.
import cores
import ../format { Progress }
import ../newlines
import ../scanning
import ../source { Source, Window }
import ./patch

// The report is damaged or isn't for this old file, or at least it isn't as diff would write it.
pub data Unfit {}

// How far applying has got. In a hunk, `old_left` and `new_left` count the lines still to come.
pub data Cut {
  report_at: Size,
  old_line: Size,
  new_line: Size,
  old_left: Size = 0,
  new_left: Size = 0,
} where old_line + old_left <= Size.largest() and new_line + new_left <= Size.largest()

pub spec fn Cut.progress(self) -> Progress {
  Progress { old_line: @old_line, new_line: @new_line, old_left: @old_left, new_left: @new_left }
}

pub data Part { start: Cut, end: Cut }

// Whether the parts follow one another, from one cut to the other.
pub spec fn are_chained(parts: [Part], start: Cut, end: Cut) -> Bool {
  (parts.first()?.start else end) == start
    and every k, part in parts { part.end == (parts.get(k + 1)?.start else end) }
}

// A place where we may cut. The old lines from `kept_from` up to it are in no hunk, so we may also
// cut between any of those.
type Stop { cut: Cut, kept_from: Size }

// `skimmed` is where the report has been read to, and `taken` is where the last part ended.
pub type Cutter {
  report: read Source,
  part_bytes: Size where it > 0,
  skimmed: Cut,
  stops: Deque<Stop> = Deque(),
  pub readonly taken: Cut,
}
  claim @skimmed.report_at <= @report.size()

// The first hunk starts at `report_at`.
pub fn Cutter.new(report: Source, report_at: Size, part_bytes: Size) -> Cutter {
  require report_at <= report.size(), part_bytes > 0

  start = Cut { report_at, old_line: 0, new_line: 0 }
  Cutter { report, part_bytes, skimmed: start, taken: start }
}

pub fn Cutter.has_skimmed_all(self) -> Bool { @skimmed.report_at == @report.size() }

// Skims about `bytes` more of the report, on all cores. A part should have about `part_lines` old
// lines.
pub fn Cutter.skim(edit self, bytes: Size, part_lines: Size) {
  claim never panics
  claim @taken == old @taken

  at = @skimmed.report_at
  count = min(bytes, @report.size() - at).ceil_div(@part_bytes)
  outlines = cores.map(List.filled_by(count, k => at + k * @part_bytes), start => {
    outline(@report, start, min(start + @part_bytes, @report.size()), part_lines)
  })

  prove every found in outlines {
    found is none or (found is some(stretch) and stretch.end <= @report.size())
  }

  for found in outlines {
    invariant @taken == old @taken and identical(@report, old @report)

    if found is some(stretch) { @add(stretch) }
  }
}

// What skimming some whole lines of the report found. `old_lines` and `new_lines` count those after
// the last header, or all of them if there's none.
type Outline {
  end: Size,
  can_cut_before: Bool,
  stops: List<Stop>,
  last_header: Cut?,
  old_lines: Size,
  new_lines: Size,
}

fn Cutter.add(edit self, stretch: Outline) {
  require stretch.end <= @report.size()
  claim @taken == old @taken and identical(@report, old @report)

  if stretch.can_cut_before {
    @stops.push_back(Stop { cut: @skimmed, kept_from: @skimmed.old_line })
  }

  hunk_end = @skimmed.old_line + @skimmed.old_left
  for stop in stretch.stops {
    @stops.push_back(Stop { ..stop, kept_from: max(stop.kept_from, hunk_end) })
  }

  base = stretch.last_header else @skimmed
  if stretch.old_lines > base.old_left or stretch.new_lines > base.new_left { fail Unfit {} }
  @skimmed = Cut {
    report_at: stretch.end,
    old_line: base.old_line + stretch.old_lines,
    new_line: base.new_line + stretch.new_lines,
    old_left: base.old_left - stretch.old_lines,
    new_left: base.new_left - stretch.new_lines,
  }
}

// Skims the lines that start in `from_byte..limit`, or returns none if there aren't any.
fn outline(report: Source, from_byte: Size, limit: Size, part_lines: Size) -> Outline? {
  require limit <= report.size()
  claim never panics
  claim if succeeds and result is some(found) { found.end <= report.size() }

  var window = Window.new(report)
  start = scanning.first_line_start(edit window, from_byte, limit)
  if start == limit { return none }
  end = scanning.first_line_start(edit window, limit, report.size())
  outline_text(report.read(start, end), start, part_lines)
}

simd fn outline_text(text: [u8], start: Size, part_lines: Size) -> Outline {
  require 0 < text.size <= Size.largest() - start
  claim never panics
  claim if succeeds { result.end == start + text.size }

  var stops = List<Stop>(), last_header: Cut? = none, kept_from: Size = 0, next_stop = 0
  var body_at: Size = 0, carry = u64(1)
  for at in 0..text.size by 64 {
    signs = newlines.mask_of(text, at, '@')
    var headers = line_starts(text, at, edit carry) & signs
    while headers != 0 {
      invariant headers & ~signs == 0

      header_at = at + headers.trailing_zeros()
      body_at = newlines.line_end(text, header_at)
      hunk = parse_header(text[header_at..body_at], start + header_at)
      if hunk.old_line >= next_stop {
        stops.push(Stop { cut: Cut { ..hunk, old_left: 0, new_left: 0 }, kept_from })
        next_stop = hunk.old_line + part_lines / 8
      }

      (last_header, kept_from) = (hunk, hunk.old_line + hunk.old_left)
      headers &= headers - 1
    }
  }

  var old_lines = 0, new_lines = 0
  carry = 1
  for at in body_at..text.size by 64 {
    invariant 0 <= old_lines <= at - body_at and 0 <= new_lines <= at - body_at

    starts = line_starts(text, at, edit carry)
    kept = newlines.mask_of(text, at, ' ')
    old_lines += (starts & (kept | newlines.mask_of(text, at, '-'))).count_ones()
    new_lines += (starts & (kept | newlines.mask_of(text, at, '+'))).count_ones()
  }

  // The mark for a missing LF has to stay with the line before it.
  can_cut_before = text[0] != '\\'
  Outline { end: start + text.size, can_cut_before, stops, last_header, old_lines, new_lines }
}

// Returns a mask of the bytes that follow an LF. `carry` is 1 if the one at `at` does.
inline fn line_starts(text: [u8], at: Size, edit carry: u64) -> u64 {
  ends = newlines.mask_of(text, at, '\n')
  (ends <<% 1) | replace(edit carry, ends >> 63)
}

// Returns the state that a hunk's header leads to.
pub fn parse_header(line: [u8], report_at: Size) -> Cut {
  claim if succeeds { format.header_of(line) == some(result.progress()) }

  (before, after) = patch.parse_hunk_header(line) else fail Unfit {}
  Cut {
    report_at,
    old_line: before.at,
    new_line: after.at,
    old_left: before.size,
    new_left: after.size,
  }
}

// Returns the next parts that need no more than the old file's first `known_lines`. One that
// starts at an old line should have about `part_lines(line)` of them.
pub fn Cutter.take_parts(
  edit self,
  known_lines: Size,
  part_lines: pure fn(Size) -> Size,
) -> List<Part> {
  claim if succeeds { are_chained(result, old @taken, @taken) }
  claim never panics

  var parts = List<Part>()
  while @stops.first() is some(first) {
    stop = first
    @cut_kept_lines(stop, known_lines, part_lines, edit parts)
    if stop.cut.old_line > known_lines { return parts }
    if stop.cut.old_line - @taken.old_line >= part_lines(@taken.old_line)
        or 2 * (stop.cut.report_at - @taken.report_at) >= @part_bytes {
      @cut_at(stop.cut, edit parts)
    }

    _ = @stops.pop_front()
  }

  if @has_skimmed_all() and @skimmed.old_line <= known_lines {
    end = Stop { cut: @skimmed.moved_to(known_lines), kept_from: @skimmed.old_line }
    @cut_kept_lines(end, known_lines, part_lines, edit parts)
    @cut_at(end.cut, edit parts)
  }

  parts
}

// Returns the cut at another line between the same two hunks.
fn Cut.moved_to(self, old_line: Size) -> Cut {
  new_line = @new_line + old_line - @old_line
  if new_line < 0 or max(old_line + @old_left, new_line + @new_left) > Size.largest() {
    fail Unfit {}
  }

  Cut { ..self, old_line, new_line }
}

fn Cutter.cut_kept_lines(
  edit self,
  stop: Stop,
  known_lines: Size,
  part_lines: pure fn(Size) -> Size,
  edit parts: List<Part>,
) {
  spec start = (old parts).first()?.start else old @taken
  proved require are_chained(parts, start, @taken)
  claim are_chained(parts, start, @taken)

  var line = max(@taken.old_line + part_lines(@taken.old_line), stop.kept_from)
  while line < min(stop.cut.old_line, known_lines) {
    @cut_at(stop.cut.moved_to(line), edit parts)
    line += part_lines(line)
  }
}

fn Cutter.cut_at(edit self, end: Cut, edit parts: List<Part>) {
  if end.old_line < @taken.old_line or end.report_at < @taken.report_at { fail Unfit {} }
  parts.push(Part { start: replace(edit @taken, end), end })
}
