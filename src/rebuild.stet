// Applies a report on all cores, without holding any of the files.
//
// What this accepts, `patch.apply` accepts too, with the same result. It fails with `Unfit` for
// anything else, and leaves `patch.apply` to say what's wrong.
import cores
import io
import xxh
import ./checksum
import ./cuts { Cutter, Part, Unfit }
import ./parts
import ./report
import ./scanning { Scanned }
import ./source { Source, Window }
import ./tuning { Tuning }

// The first round reads this share of each input, and each later round twice as much as the last.
// So the disk soon has something to write, and stays busy while the next round is read.
const first_round_share = 64

// Passes the new file to `add` as it's made. It's only right if this then returns, so a caller has
// to be able to throw it away.
pub fn draft<S: Owned>(
  old_file: Source,
  report_file: Source,
  tuning: Tuning,
  take output: S,
  add: concurrent fn(edit S, [u8]) fails io.Error,
) -> S {
  run(old_file, report_file, tuning, output, add).1
}

// A report that's known to give the right file. `sums` has the hash of what each part made.
pub type Checked { old_lines: Scanned, report_file: read Source, sums: List<(Part, u64)> }

// Makes the new file without keeping any of it, to see that it has the report's checksum.
pub fn check(old_file: Source, report_file: Source, tuning: Tuning) -> Checked {
  run(old_file, report_file, tuning, false, (edit _, _) => {}).0
}

// Makes the new file again. A part that comes out differently isn't passed on.
pub fn Checked.write<S: Owned>(
  self,
  take output: S,
  add: concurrent fn(edit S, [u8]) fails io.Error,
) -> S {
  cores.fold(
    @sums,
    :in_order,
    output,
    ((part, sum)) => @remake(part, sum),
    (edit to, take made) => { add(edit to, made) },
  )
}

// The same, for an `add` that has to stay on this thread.
pub fn Checked.write_here(self, add: fn([u8]) fails io.Error) {
  for group in @sums.chunks(32) {
    for made in cores.map(group, ((part, sum)) => @remake(part, sum)) { add(made) }
  }
}

fn Checked.remake(self, part: Part, sum: u64) -> List<u8> {
  made = make(@old_lines, @report_file, part)
  if xxh.xxh64(made) != sum { fail Unfit {} }
  made
}

fn make(old_lines: Scanned, report_file: Source, part: Part) -> List<u8> {
  (start, end) = (part.start, part.end)
  var window = Window.new(report_file), reader = old_lines.reader()
  hunks = window.read(start.report_at, end.report_at)
  ends_report = end.report_at == report_file.size()
  parts.apply(part, reader.text(start.old_line, end.old_line), hunks, ends_report)
}

type Progress<S> { output: S, new_sums: checksum.Sums, part_sums: List<(Part, u64)> = [] }

fn run<S: Owned>(
  old_file: Source,
  report_file: Source,
  tuning: Tuning,
  take output: S,
  add: concurrent fn(edit S, [u8]) fails io.Error,
) -> (Checked, S) {
  heading = read_heading(report_file)
  var old_lines = Scanned.new(old_file)
  var cutter = Cutter.new(report_file, heading.size, tuning.job_bytes)
  var progress = Progress { output, new_sums: checksum.Sums.of_whole_file() }
  var shares = 1, is_done = false
  while not is_done {
    old_bytes = round_bytes(old_file, shares, tuning)
    old_lines.read_more(old_bytes.ceil_div(tuning.batch_bytes).round_up(cores.count()), tuning)
    part_lines = old_lines.lines_in(tuning.job_bytes)
    cutter.skim(round_bytes(report_file, shares, tuning), part_lines)
    progress = cores.fold(
      cutter.take_parts(old_lines.count(), part_lines),
      :in_order,
      progress,
      part => {
        made = make(old_lines, report_file, part)
        ((part, xxh.xxh64(made)), made)
      },
      (edit so_far, take (part_sum, made)) => {
        so_far.part_sums.push(part_sum)
        so_far.new_sums.add(made)
        add(edit so_far.output, made)
      },
    )
    is_done = cutter.has_skimmed_all() and old_lines.unread(tuning).is_empty()
    shares *= 2
  }

  new_size = progress.new_sums.at
  new_line = checksum.line_of_sums(checksum.new_prefix, new_size, progress.new_sums.finish())
  if (cutter.taken.report_at, cutter.taken.old_line) != (report_file.size(), old_lines.count())
      or (cutter.taken.old_left, cutter.taken.new_left) != (0, 0)
      or heading.old_line != old_lines.checksum_line(checksum.old_prefix).bytes
      or heading.new_line != new_line.bytes {
    fail Unfit {}
  }

  (Checked { old_lines, report_file, sums: take progress.part_sums }, take progress.output)
}

fn round_bytes(file: Source, shares: Int, tuning: Tuning) -> Size {
  max(file.size().ceil_div(first_round_share) * shares, tuning.batch_bytes)
}

// The lines before a report's first hunk, which take up `size` bytes.
type Heading { old_line: List<u8>, new_line: List<u8>, size: Int }

fn read_heading(file: Source) -> Heading {
  var window = Window.new(file), at = 0
  old_line = next_line(edit window, edit at, file.size())
  new_line = next_line(edit window, edit at, file.size())
  if at < file.size() {
    var line = next_line(edit window, edit at, file.size())
    while line.starts_with(report.moved_prefix) {
      line = next_line(edit window, edit at, file.size())
    }

    if not line.starts_with("--- ") { fail Unfit {} }
    if not next_line(edit window, edit at, file.size()).starts_with("+++ ") { fail Unfit {} }
  }

  Heading { old_line, new_line, size: at }
}

fn next_line(edit window: Window, edit at: Int, size: Int) -> List<u8> {
  end = scanning.first_line_start(edit window, at + 1, size)
  line = copy window.read(replace(edit at, end), end)
  if not line.ends_with("\n") { fail Unfit {} }
  line
}
