// giantdiff diff OLD NEW
// giantdiff apply OLD REPORT
// giantdiff rows OLD NEW
//
// Reads the command line, and prints or saves the result. No other module writes.
import cli
import cores
import file_changes
import io
import system
import ./apply/cuts { Unfit }
import ./apply/patch
import ./apply/rebuild
import ./apply/target { OldFile, Target }
import ./diff/comparison { Comparison }
import ./diff/report
import ./rows/columns { Choices }
import ./rows/fields
import ./rows/refusals
import ./rows/rows
import ./source { Source }
import ./stdout { print }
import ./trouble { Trouble }
import ./tuning { Tuning }

// Compares very large files. Exits with 1 if they differ, and with 2 for any trouble.
data Options {
  threads: Threads?,  // use at most N threads, in place of one for each core
  command: Command,
}

type Command =
  | diff(old: Input, new: Input, DiffOptions)  // print the changes from OLD to NEW
  | apply(old: Input, report: Input, ApplyOptions)  // make NEW from OLD and what diff printed
  | rows(old: Input, new: Input, RowsOptions)  // compare two CSV files row by row, in any order

type Input = cli.FileOrDash

data DiffOptions {
  context: Size = 3,  // show N unchanged lines around each change
}

data ApplyOptions {
  out: cli.File?,  // save NEW to this file, which may be OLD, and don't print it
}

data RowsOptions {
  keys: List<Text>,       // match rows by this column, and any others that are given
  allow_repeats: Bool,    // let a key occur more than once, and pair off its rows
  ignored: List<Text>,    // don't compare this column
  delimiter: Text = ",",  // what separates fields: tab, or one character
  summary: Bool,          // print only the lines that start with #
}

type Threads = Int where it >= 1

Options is cli.Cli { threads as "-j --threads N", command as "COMMAND" }
DiffOptions is cli.Cli { context as "-U --context N" }
ApplyOptions is cli.Cli { out as "-o --out FILE" }

RowsOptions is cli.Cli {
  keys as "--key NAME", ignored as "--ignore NAME", delimiter as "--delimiter C"
}

const exit_ok: u8 = 0
const exit_different: u8 = 1
const exit_trouble: u8 = 2

// For smaller files, huge pages would only take time to clear.
const min_huge_file = 1 << 26

fn tuning_for(old_file: Source) -> Tuning {
  if old_file.size() >= min_huge_file { cores.use_huge_pages() }
  Tuning { threads: cores.count(), seed: u64(Random.below(Int.max_value())) | 1 }
}

fn diff(old_name: Input, new_name: Input, options: DiffOptions) -> u8 {
  (old_file, new_file) = source.open_both(old_name.path(), new_name.path())
  tuning = tuning_for(old_file)
  compared = Comparison.new(old_file, new_file, tuning)
  layout = report.Options {
    old_name: system.raw_name_bytes(old_name.text()),
    new_name: system.raw_name_bytes(new_name.text()),
    context: options.context,
  }

  _ = report.write(compared, layout, tuning, false, (edit _, text) => print(text))
  compared.before.check_unchanged()
  compared.after.check_unchanged()
  if compared.changes.is_empty() { exit_ok } else { exit_different }
}

fn compare_rows(old_name: Input, new_name: Input, options: RowsOptions) -> u8 {
  given = system.raw_name_bytes(options.delimiter)
  delimiter = fields.parse_delimiter(given) else {
    rule = "tab, or one ASCII character other than a quote, CR or LF"
    fail Trouble { message: "--delimiter {fields.shown(given)} isn't {rule}" }
  }

  if options.allow_repeats and options.keys.is_empty() {
    fail Trouble { message: "--allow-repeats needs --key" }
  }

  (old_file, new_file) = source.open_both(old_name.path(), new_name.path())
  wanted = rows.Options {
    old_name: old_name.text(),
    new_name: new_name.text(),
    delimiter,
    choices: Choices {
      keys: options.keys.map(name => system.raw_name_bytes(name)),
      ignored: options.ignored.map(name => system.raw_name_bytes(name)),
    },
    allows_repeats: options.allow_repeats,
    is_summary: options.summary,
  }

  tuning = tuning_for(old_file)
  (_, differ) =
    rows.compare(old_file, new_file, wanted, tuning, false, (edit _, text) => print(text))
  if differ { exit_different } else { exit_ok }
}

fn apply(old_name: Input, report_name: Input, out: Path?) -> u8 {
  // Nothing is printed, or replaces a file, until the report has been accepted.
  claim before print(_) { rebuild.check returned _ }
  claim before save_or_print(_, _) { rebuild.check returned _ or patch.apply returned _ }

  // A file is only written by an all-or-nothing save. A function that's listed here is let off with
  // all that it does, so none of ours may be.
  claim never uses files except [
    files.read,
    io.save_or_print,
    file_changes.save_by_writer,
    file_changes.Writer.add,
    file_changes.Writer.sync,
  ]
  claim never uses Stdout except [print, io.save_or_print]
  claim never uses io.save_or_print except [save_or_print]
  claim never uses file_changes.save_by_writer except [save_or_print, try_saving]

  // A report is only refused if nothing has been written.
  claim before refused(_, _) {
    try_printing returned false and try_saving never returned true and try_saving never failed _
  }

  claim before apply_in_memory(_, _, _) {
    try_printing returned false and try_saving never returned true and try_saving never failed _
  }

  // The files are never read into memory for a report that's damaged.
  claim before Source.into_bytes(_) { patch.check returned _ }

  (old_file, report_file, to) = target.open(old_name.path(), report_name.path(), out)
  is_done = try_saving(old_file, report_file, to) or try_printing(old_file, report_file, to)
  if is_done { return exit_ok }
  {
    patch.check(old_file, report_file, Tuning {})

    // The report is sound, but it isn't as diff would write it.
    apply_in_memory(old_file.into_bytes(), report_file.into_bytes(), to)
  } catch patch.Refusal(refusal) {
    // If the old file has changed, the report may only seem to be at fault.
    if to is :in_place(replaced) and replaced.was_touched() { fail replaced.has_changed() }
    fail refused(report_name.text(), refusal)
  }

  exit_ok
}

fn refused(report_name: Str, refusal: patch.Refusal) -> Trouble {
  Trouble { message: "{report_name}:{refusal.line}: {refusal.problem.message}" }
}

// Fills a temporary file while the report is checked. Returns false if that was thrown away.
fn try_saving(old_file: Source, report_file: Source, to: Target) -> Bool {
  claim not file_changes.save_by_writer returned _ or rebuild.draft returned _
  claim not file_changes.save_by_writer returned _ or make_last_check(to: to) returned _
  claim never uses files except [
    files.read,
    file_changes.save_by_writer,
    file_changes.Writer.add,
    file_changes.Writer.sync,
  ]
  claim if succeeds { result == file_changes.save_by_writer returned _ }

  path = to.path() else return false
  var is_accepted = false
  {
    if io.stat(path) is some(stat) and stat.kind is not :file { return false }
    file_changes.save_by_writer(path, (edit writer) => {
      // The save only replaces the file if this succeeds.
      claim if succeeds {
        rebuild.draft returned _ and make_last_check(to: to) returned _
      }

      _ = rebuild.draft(old_file, report_file, Tuning {}, made => {
        claim if succeeds {
          file_changes.Writer.add(data: made) returned _ and file_changes.Writer.add.calls.size == 1
        }

        writer.add(made)
      })

      is_accepted = true
      make_last_check(to, edit writer)
    })
  } catch e {
    if is_accepted and e is io.Error(error) { fail error }
    return false
  }

  true
}

// Ends the filling of a save. The sync may take seconds, so it mustn't be left until after the
// check.
fn make_last_check(to: Target, edit writer: file_changes.Writer) {
  claim before OldFile.check_replaceable(_) { file_changes.Writer.sync returned _ }
  claim if succeeds and to is :in_place(old_file) { OldFile.check_replaceable(old_file) returned _ }

  :in_place(old_file) = to else return
  writer.sync()
  old_file.check_replaceable()
}

// The old file is only replaced after the last check.
fn save_or_print<E>(to: Target, fill: fn(fn([u8]) fails io.Error) fails E | io.Error) {
  claim before io.save_or_print(out, _) { out == to.path() and to is not :in_place(_) }
  claim not file_changes.save_by_writer returned _ or make_last_check(to: to) returned _

  :in_place(old_file) = to else return io.save_or_print(to.path(), fill)
  if not source.is_file(old_file.path) { fail old_file.has_changed() }
  file_changes.save_by_writer(old_file.path, (edit writer) => {
    claim if succeeds { make_last_check(to: to) returned _ }

    fill(bytes => writer.add(bytes))
    make_last_check(to, edit writer)
  })
}

// What's printed can't be taken back, so the report is checked first. Returns false if it's unfit.
fn try_printing(old_file: Source, report_file: Source, to: Target) -> Bool {
  claim if succeeds and not result { print never called and save_or_print never called }
  claim never panics

  checked = rebuild.check(old_file, report_file, Tuning {}) catch Unfit(_) { return false }
  {
    if to is :printed {
      _ = checked.write(false, (edit _, made) => print(made))
    } else {
      save_or_print(to, write => { _ = checked.write_here(write) })
    }
  } catch Unfit(_) {
    fail Trouble { message: "an input changed while it was being read" }
  }

  true
}

fn apply_in_memory(take old_bytes: List<u8>, take report_bytes: List<u8>, to: Target) {
  claim never panics

  // A refused report writes nothing, and an accepted one writes just its result.
  claim before save_or_print(_, _) { patch.apply returned _ }
  claim before write_whole(bytes, given) {
    given == to and any patch.apply(_, _) returned made { made == bytes }
  }

  claim never uses files except [files.read, save_or_print]
  claim never uses Stdout except [save_or_print]
  claim never uses save_or_print except [write_whole]

  write_whole(patch.apply(old_bytes, report_bytes), to)
}

fn write_whole(bytes: [u8], to: Target) { save_or_print(to, write => write(bytes)) }

fn run(command: Command) -> u8 {
  match command {
    :diff(old_file, new_file, options) => diff(old_file, new_file, options)
    :apply(old_file, report_file, options) => apply(old_file, report_file, options.out?.path())
    :rows(old_file, new_file, options) => compare_rows(old_file, new_file, options)
  }
}

fn main() -> u8 {
  options = cli.read<Options>("giantdiff") catch e { return cli.report(e) }
  if options.threads is some(threads) { cores.at_most(threads) }
  run(options.command) catch e {
    match e {
      io.Error(error) => io.report(exit_trouble, "giantdiff: {error}")
      Trouble { message } | refusals.Refusal { message } =>
        io.report(exit_trouble, "giantdiff: {system.unquoted_line(message)}")
    }
  }
}
