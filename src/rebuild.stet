// Applies a report on all cores, without holding any of the files.
//
// What this accepts, `patch.apply` accepts too, with the same result. It fails with `Unfit` for
// anything else, and leaves `patch.apply` to say what's wrong.
import cores
import io
import parallel
import xxh
import ./checksum
import ./cuts { Cutter, Part, Unfit }
import ./parts
import ./report
import ./scanning { Excerpt, Scanned }
import ./source { Source, Window }
import ./tuning { Tuning }

// The first round reads this share of each input, and each later round twice as much as the last.
// So the disk soon has something to write, and stays busy while the next round is read.
const max_doublings = 6
const first_round_share = 1 << max_doublings

// How many parts a draft reads between its writes.
const group_parts = 16

// Passes the new file to `add` as it's made. It's only right if this then returns, so a caller has
// to be able to throw it away.
//
// A save only sends bytes to the disk early if it's written to outside `cores.map` and its kin. So
// reading takes turns with writing, and the rest of the work goes on beside the writing.
//
// The prover can't show that a function never panics if it writes beside other work, as this does.
// So it has no index or arithmetic of its own, and the work is in functions that make that claim.
pub fn draft(
  old_file: Source,
  report_file: Source,
  tuning: Tuning,
  add: nonblocking fn([u8]) fails io.Error,
) {
  claim if succeeds { Inputs.check_sums returned _ }

  var inputs = Inputs.new(old_file, report_file, tuning), sums = checksum.Sums.of_whole_file()
  while inputs.next_round() is some(round) {
    var made = List<List<u8>>()
    for group in round.chunks(group_parts) {
      made = apply_while_writing(inputs.read_all(group), made, edit sums, add)
    }

    _ = apply_while_writing([], made, edit sums, add)
  }

  inputs.check_sums(sums)
}

// Returns what the parts make. Meanwhile, what the earlier ones made is hashed and passed on.
fn apply_while_writing(
  texts: [PartText],
  earlier: [List<u8>],
  edit sums: checksum.Sums,
  add: nonblocking fn([u8]) fails io.Error,
) -> List<List<u8>> {
  parallel.both_complete(
    () => {
      for piece in earlier { add(piece) }
    },
    () => apply_while_hashing(texts, earlier, edit sums),
  ).1
}

fn apply_while_hashing(
  texts: [PartText],
  earlier: [List<u8>],
  edit sums: checksum.Sums,
) -> List<List<u8>> {
  claim never panics

  parallel.both_complete(
    () => parallel.map(texts, text => text.apply()),
    () => {
      for piece in earlier { sums.add(piece) }
    },
  ).0
}

// A report that's known to give the right file. `sums` has the hash of what each part made.
pub type Checked { inputs: Inputs, sums: List<(Part, u64)> }

// Makes the new file without keeping any of it, to see that it has the report's checksum.
pub fn check(old_file: Source, report_file: Source, tuning: Tuning) -> Checked {
  from old_file, report_file
  claim never panics
  claim if succeeds { Inputs.check_sums returned _ }

  var inputs = Inputs.new(old_file, report_file, tuning)
  var sums = (checksum.Sums.of_whole_file(), List<(Part, u64)>())
  while inputs.next_round() is some(round) {
    sums = cores.fold(
      round,
      :in_order,
      sums,
      part => {
        made = inputs.read(part).apply()
        ((part, xxh.xxh64(made)), made)
      },
      (edit so_far, take (part_sum, made)) => {
        so_far.0.add(made)
        so_far.1.push(part_sum)
      },
    )
  }

  inputs.check_sums(sums.0)
  Checked { inputs, sums: sums.1 }
}

// Makes the new file again. A part that comes out differently isn't passed on.
pub fn Checked.write<S: Owned>(
  self,
  take output: S,
  add: concurrent fn(edit S, [u8]) fails io.Error,
) -> S {
  claim never panics

  cores.fold(
    @sums,
    :in_order,
    output,
    ((part, sum)) => @remake(part, sum),
    (edit to, take made) => { add(edit to, made) },
  )
}

// The same, for an `add` that has to stay on this thread.
pub fn Checked.write_here(self, add: fn([u8]) fails io.Error) {
  claim never panics

  for group in @sums.chunks(32) {
    for made in cores.map(group, ((part, sum)) => @remake(part, sum)) { add(made) }
  }
}

fn Checked.remake(self, part: Part, sum: u64) -> List<u8> {
  made = @inputs.read(part).apply()
  if xxh.xxh64(made) != sum { fail Unfit {} }
  made
}

type Inputs {
  old_lines: Scanned,
  report_file: read Source,
  heading: Heading,
  cutter: Cutter,
  tuning: Tuning,
  rounds: Size = 0,
}

fn Inputs.new(old_file: Source, report_file: Source, tuning: Tuning) -> Inputs {
  from old_file, report_file
  claim never panics

  heading = read_heading(report_file)
  if not heading.old_line.starts_with("{checksum.old_prefix}{old_file.size()} ") { fail Unfit {} }
  cutter = Cutter.new(report_file, heading.size, tuning.job_bytes)
  Inputs { old_lines: Scanned.new(old_file), report_file, heading, cutter, tuning }
}

// Looks through more of both files, and returns the parts that can now be applied.
fn Inputs.next_round(edit self) -> List<Part>? {
  claim never panics

  if @rounds > 0 and @cutter.has_skimmed_all() and @old_lines.is_complete() { return none }

  // By now it has asked for all of both, so the report has been changing.
  if @rounds > max_doublings { fail Unfit {} }

  batches = @round_bytes(@old_lines.source).ceil_div(@tuning.batch_bytes)
  @old_lines.read_more(batches.round_up(cores.count()), @tuning)
  part_lines = @old_lines.lines_in(@tuning.job_bytes)
  @cutter.skim(@round_bytes(@report_file), part_lines)
  @rounds += 1
  @cutter.take_parts(@old_lines.count(), part_lines)
}

fn Inputs.round_bytes(self, file: Source) -> Size {
  require @rounds <= max_doublings

  max(file.size().ceil_div(first_round_share) << @rounds, @tuning.batch_bytes)
}

// Fails unless the parts covered both files, and the checksums are the report's.
fn Inputs.check_sums(self, made: checksum.Sums) {
  claim never panics

  new_line = checksum.line_of_sums(checksum.new_prefix, made.at, made.finish())
  end = @cutter.taken
  if (end.report_at, end.old_line) != (@report_file.size(), @old_lines.count())
      or (end.old_left, end.new_left) != (0, 0)
      or @heading.old_line != @old_lines.checksum_line(checksum.old_prefix).bytes
      or @heading.new_line != new_line.bytes {
    fail Unfit {}
  }
}

type PartText { part: Part, old_text: Excerpt, hunks: List<u8>, ends_report: Bool }

fn Inputs.read_all(self, group: [Part]) -> List<PartText> {
  claim never panics

  cores.map(group, part => @read(part))
}

fn Inputs.read(self, part: Part) -> PartText {
  claim never panics

  (start, end) = (part.start, part.end)
  if not start.old_line <= end.old_line <= @old_lines.count() { fail Unfit {} }
  if not start.report_at <= end.report_at <= @report_file.size() { fail Unfit {} }
  PartText {
    part,
    old_text: @old_lines.excerpt(start.old_line, end.old_line) else fail Unfit {},
    hunks: @report_file.read(start.report_at, end.report_at),
    ends_report: end.report_at == @report_file.size(),
  }
}

fn PartText.apply(self) -> List<u8> { parts.apply(@part, @old_text.text(), @hunks, @ends_report) }

// The lines before a report's first hunk, which take up `size` bytes.
type Heading { old_line: List<u8>, new_line: List<u8>, size: Size }

fn read_heading(file: Source) -> Heading {
  claim never panics
  claim if succeeds { result.size <= file.size() }

  var window = Window.new(file), at: Size = 0
  old_line = next_line(edit window, edit at)
  new_line = next_line(edit window, edit at)
  if at < file.size() {
    var line = next_line(edit window, edit at)
    while line.starts_with(report.moved_prefix) {
      invariant identical(window.source, file) and at <= file.size()

      line = next_line(edit window, edit at)
    }

    if not line.starts_with("--- ") { fail Unfit {} }
    if not next_line(edit window, edit at).starts_with("+++ ") { fail Unfit {} }
  }

  Heading { old_line, new_line, size: at }
}

fn next_line(edit window: Window, edit at: Size) -> List<u8> {
  require at <= window.source.size()
  claim never panics
  claim identical(window.source, old window.source) and at <= window.source.size()

  end = scanning.first_line_start(edit window, at + 1, window.source.size())
  line = copy window.read(replace(edit at, end), end)
  if not line.ends_with("\n") { fail Unfit {} }
  line
}
