// giantdiff diff OLD NEW
// giantdiff apply OLD REPORT
// giantdiff rows OLD NEW
//
// Reads the command line, runs the command, and chooses the exit code.
import cli
import cores
import io
import system
import ./apply/apply
import ./apply/patch
import ./diff/comparison { Comparison }
import ./diff/report
import ./rows/columns { Choices }
import ./rows/fields
import ./rows/refusals
import ./rows/rows
import ./source { Source }
import ./stdout { print }
import ./trouble { Trouble }
import ./tuning { Tuning }

// Compares very large files. Exits with 1 if they differ, and with 2 for any trouble.
data Options {
  threads: Threads?,  // use at most N threads, in place of one for each core
  command: Command,
}

type Command =
  | diff(old: Input, new: Input, DiffOptions)  // print the changes from OLD to NEW
  | apply(old: Input, report: Input, ApplyOptions)  // make NEW from OLD and what diff printed
  | rows(old: Input, new: Input, RowsOptions)  // compare two CSV files row by row, in any order

type Input = cli.FileOrDash

data DiffOptions {
  context: Size = 3,  // show N unchanged lines around each change
}

data ApplyOptions {
  out: cli.File?,  // save NEW to this file, which may be OLD, and don't print it
}

data RowsOptions {
  keys: List<Text>,       // match rows by this column, and any others that are given
  allow_repeats: Bool,    // let a key occur more than once, and pair off its rows
  ignored: List<Text>,    // don't compare this column
  delimiter: Text = ",",  // what separates fields: tab, or one character
  summary: Bool,          // print only the lines that start with #
}

type Threads = Int where it >= 1

Options is cli.Cli { threads as "-j --threads N", command as "COMMAND" }
DiffOptions is cli.Cli { context as "-U --context N" }
ApplyOptions is cli.Cli { out as "-o --out FILE" }

RowsOptions is cli.Cli {
  keys as "--key NAME", ignored as "--ignore NAME", delimiter as "--delimiter C"
}

const exit_ok: u8 = 0
const exit_different: u8 = 1
const exit_trouble: u8 = 2

// For smaller files, huge pages would only take time to clear.
const min_huge_file = 1 << 26

fn tuning_for(old_file: Source) -> Tuning {
  if old_file.size() >= min_huge_file { cores.use_huge_pages() }
  Tuning { threads: cores.count(), seed: u64(Random.below(Int.max_value())) | 1 }
}

fn diff(old_name: Input, new_name: Input, options: DiffOptions) -> u8 {
  (old_file, new_file) = source.open_both(old_name.path(), new_name.path())
  tuning = tuning_for(old_file)
  compared = Comparison.new(old_file, new_file, tuning)
  layout = report.Options {
    old_name: system.raw_name_bytes(old_name.text()),
    new_name: system.raw_name_bytes(new_name.text()),
    context: options.context,
  }

  _ = report.write(compared, layout, tuning, false, (edit _, text) => print(text))
  compared.before.check_unchanged()
  compared.after.check_unchanged()
  if compared.changes.is_empty() { exit_ok } else { exit_different }
}

fn compare_rows(old_name: Input, new_name: Input, options: RowsOptions) -> u8 {
  given = system.raw_name_bytes(options.delimiter)
  delimiter = fields.parse_delimiter(given) else {
    rule = "tab, or one ASCII character other than a quote, CR or LF"
    fail Trouble { message: "--delimiter {fields.shown(given)} isn't {rule}" }
  }

  if options.allow_repeats and options.keys.is_empty() {
    fail Trouble { message: "--allow-repeats needs --key" }
  }

  (old_file, new_file) = source.open_both(old_name.path(), new_name.path())
  wanted = rows.Options {
    old_name: old_name.text(),
    new_name: new_name.text(),
    delimiter,
    choices: Choices {
      keys: options.keys.map(name => system.raw_name_bytes(name)),
      ignored: options.ignored.map(name => system.raw_name_bytes(name)),
    },
    allows_repeats: options.allow_repeats,
    is_summary: options.summary,
  }

  tuning = tuning_for(old_file)
  (_, differ) =
    rows.compare(old_file, new_file, wanted, tuning, false, (edit _, text) => print(text))
  if differ { exit_different } else { exit_ok }
}

fn apply_report(old_name: Input, report_name: Input, options: ApplyOptions) -> u8 {
  apply.run(old_name.path(), report_name.path(), options.out?.path()) catch patch.Refusal(refusal) {
    fail Trouble { message: "{report_name.text()}:{refusal.line}: {refusal.problem.message}" }
  }

  exit_ok
}

fn run(command: Command) -> u8 {
  match command {
    :diff(old_file, new_file, options) => diff(old_file, new_file, options)
    :apply(old_file, report_file, options) => apply_report(old_file, report_file, options)
    :rows(old_file, new_file, options) => compare_rows(old_file, new_file, options)
  }
}

fn main() -> u8 {
  options = cli.read<Options>("giantdiff") catch e { return cli.report(e) }
  if options.threads is some(threads) { cores.at_most(threads) }
  run(options.command) catch e {
    match e {
      io.Error(error) => io.report(exit_trouble, "giantdiff: {error}")
      Trouble { message } | refusals.Refusal { message } =>
        io.report(exit_trouble, "giantdiff: {system.unquoted_line(message)}")
    }
  }
}
