// giantdiff diff OLD NEW
// giantdiff apply OLD REPORT
//
// Reads the command line and the files, and prints the result. No other module reads or writes.
import cli
import cores
import io
import system
import ./comparison { Comparison }
import ./patch
import ./report

// Compares very large files. Exits with 1 if they differ, and with 2 for any trouble.
data Options {
  threads: Threads?,  // use at most N threads, in place of one for each core
  command: Command,
}

type Command =
  | diff(old: Input, new: Input, DiffOptions)       // print the changes from OLD to NEW
  | apply(old: Input, report: Input, ApplyOptions)  // make NEW from OLD and what diff printed

type Input = cli.FileOrDash

data DiffOptions {
  context: Size = 3,  // show N unchanged lines around each change
}

data ApplyOptions {
  out: cli.File?,  // save NEW to this file, which may be OLD, and don't print it
}

type Threads = Int where it >= 1

Options is cli.Cli { threads as "-j --threads N", command as "COMMAND" }
DiffOptions is cli.Cli { context as "-U --context N" }
ApplyOptions is cli.Cli { out as "-o --out FILE" }

const exit_ok: u8 = 0
const exit_different: u8 = 1
const exit_trouble: u8 = 2

type Trouble { message: Text }

// Reads two files at once, and returns their contents in order.
fn read_both(first: Input, second: Input) -> List<List<u8>> {
  match (first.path(), second.path()) {
    (some(a), some(b)) => cores.map([a, b], path => io.read(path))
    (some(a), none) => [io.read(a), io.read_stdin()]
    (none, some(b)) => [io.read_stdin(), io.read(b)]
    (none, none) => fail Trouble { message: "only one file can be standard input" }
  }
}

fn diff(old_file: Input, new_file: Input, options: DiffOptions) -> u8 {
  contents = read_both(old_file, new_file)
  seed = u64(Random.below(Int.max_value()))
  compared = Comparison.new(contents[0], contents[1], seed, cores.count())
  layout = report.Options {
    old_name: system.raw_name_bytes(old_file.text()),
    new_name: system.raw_name_bytes(new_file.text()),
    context: options.context,
  }

  io.with_stdout(print => report.write(compared, layout, print))
  if compared.changes.is_empty() { exit_ok } else { exit_different }
}

fn apply(old_file: Input, report_file: Input, out: Path?) -> u8 {
  // A refused report writes nothing.
  claim before io.save_or_print(_, _) { patch.apply returned _ }
  claim never uses files except [files.read, io.save_or_print]
  claim never uses Stdout except [io.save_or_print]

  if out is some(to) and report_file.path() is some(from) and io.is_same_file(from, to) {
    fail Trouble { message: "--out would overwrite the report" }
  }

  contents = read_both(old_file, report_file)
  new_bytes = patch.apply(contents[0], contents[1]) catch refusal {
    line = refusal.line_number(contents[1])
    fail Trouble { message: "{report_file.text()}:{line}: {refusal.problem.message}" }
  }

  io.save_or_print(out, write => write(new_bytes))
  exit_ok
}

fn run(command: Command) -> u8 {
  match command {
    :diff(old_file, new_file, options) => diff(old_file, new_file, options)
    :apply(old_file, report_file, options) => apply(old_file, report_file, options.out?.path())
  }
}

fn main() -> u8 {
  options = cli.read<Options>("giantdiff") catch e { return cli.report(e) }
  if options.threads is some(threads) { cores.at_most(threads) }
  run(options.command) catch e {
    match e {
      io.Error(error) => io.report(exit_trouble, "giantdiff: {error}")
      Trouble(trouble) =>
        io.report(exit_trouble, "giantdiff: {system.unquoted_line(trouble.message)}")
    }
  }
}
