import io
import system { Disk, FakeDisk, Fs, OpenFile }
import tasks
import unix { FileControl, FileInfo }
import ./diff/plain_diff
import ./diff/real_diff
import ./meddling { Meddling, export }
import ./rows/columns { Choices }
import ./rows/plain_rows
import ./rows/refusals { Refusal }
import ./rows/rows
import ./tuning { Tuning }

with Fs, Disk, FileInfo, FileControl = FakeDisk.new()

// What another program does, and how many of our reads come before it.
type Step = (Int, Meddling)

shared port Reads = Counter { next }

type Counter { count: Int = 0 }

fn Counter.next(edit self) -> Int { replace(edit @count, @count + 1) }

// The reads that are made on several cores all go through this one operation.
type Meddler { path: Path, steps: [Step] }

Meddler is Disk {
  fn read_at_yielding(self, file: OpenFile, at: Int, edit into: [u8]) -> Disk.read_at_yielding {
    number = Reads.next()
    for (before, change) in @steps {
      if before == number { change.do_to(@path) }
    }

    Disk.read_at_yielding(file, at, edit into)
  }

  forward open, open_like, open_to_change, open_above, save_target, draft, draft_in_turn, draft_like
  forward create_to_replace, publish, copy_range, read_at, write_at, sync, sync_yielding
  forward resize, reserve, truncate_and_reopen, size, stat_file, lock, is_locked, sync_parent
  forward unlink, keep_open, free_space, close, real_path
}

fn file_in(state: Str) -> Text { export(60, state, row => row == 7) }

type Command = diff | rows(allows_repeats: Bool)

const by_id = Choices { keys: [copy "id".bytes] }

// Returns what the command prints, or its refusal.
fn Command.output(self, old_file: Source, new_file: Source, tuning: Tuning) -> List<u8> {
  match self {
    :diff => real_diff.of_sources(old_file, new_file, 3, tuning)
    :rows(allows_repeats) => listing(old_file, new_file, allows_repeats, tuning)
  }
}

fn listing(old_file: Source, new_file: Source, allows_repeats: Bool, tuning: Tuning) -> List<u8> {
  options = rows.Options {
    old_name: "a",
    new_name: "b",
    delimiter: ',',
    choices: by_id,
    allows_repeats,
    is_summary: false,
  }

  rows.compare(
    old_file,
    new_file,
    options,
    tuning,
    List<u8>(),
    (edit all, text) => all.extend(text),
  ).0 catch Refusal(refusal) {
    copy refusal.message.bytes
  }
}

// The same from the plain versions, for files in these states.
fn Command.right_output(self, before: Str, after: Str) -> List<u8> {
  if self is :diff { return plain_diff.report(file_in(before), file_in(after)) }
  if [before, after].has("\"bad") {
    return concat([if before == "\"bad" { "a" } else { "b" }, ":9: a quote is never closed"])
  }

  lines = plain_rows.compare(file_in(before), file_in(after), by_id.keys, []).0
  concat([lines.join("\n"), "\n"])
}

// Compares a, which is late, with b, which is paid, while the steps are done to the named one.
// Returns the output, or none if it says that a file has changed. Also returns how often it read.
fn Command.run_during(self, name: Str, steps: [Step], tuning: Tuning) -> (List<u8>?, Int) {
  Fs.write_file("a", file_in("late"))
  Fs.write_file("b", file_in("paid"))
  (old_file, new_file) = (on_disk("a"), on_disk("b"))
  _ = tasks.sleep(1s)
  with Reads = Counter {} {
    with Disk = Meddler { path: "./{name}", steps } {
      text: List<u8>? = @output(
        old_file, new_file, tuning,
      ) catch io.Error { reason: :changed, .. } {
        none
      }

      (text, Reads.next())
    }
  }
}

fn Command.reads(self, tuning: Tuning) -> Int { @run_during("a", [], tuning).1 }

test "an old file that's rewritten for a moment doesn't give a wrong report" {
  command = Command.diff
  for first in 0..command.reads(Tuning {}) {
    steps: List<Step> = [(first, :rewrite(file_in("paid"))), (first + 1, :rewrite(file_in("late")))]
    text = command.run_during("a", steps, Tuning {}).0
    expect text is none or text == command.right_output("late", "paid")
  }
}

// Gives either file the `other` state at each read in turn, and may undo that at any later one.
fn expect_one_version(command: Command, other: Str, tuning: Tuning) {
  (name, state, before, after) = each(("a", "late", other, "paid"), ("b", "paid", "late", other))
  right = [command.right_output("late", "paid"), command.right_output(before, after)]
  (rewrite, undo) = (Meddling.rewrite(file_in(other)), Meddling.rewrite(file_in(state)))
  reads = command.reads(tuning)
  for first in 0..reads {
    var all: List<List<Step>> = [
      [(first, rewrite)],
      [(first, :rewrite_keeping_time(file_in(other)))],
    ]
    for later in first + 1..reads { all.push([(first, rewrite), (later, undo)]) }
    for steps in all {
      if command.run_during(name, steps, tuning).0 is some(text) { expect right.has(text) }
    }
  }
}

// Each file has several batches, and the report several jobs.
const small_sizes = Tuning { batch_bytes: 2000, chunk_bytes: 700, job_bytes: 300 }

test "a report is of one version of a file, whenever it's rewritten, or that's undone" {
  expect_one_version(:diff, each("late", "paid", "\n\n\n\n"), small_sizes)
}

test "what rows prints or refuses is of one version of a file, whenever it's rewritten" {
  set_time_limit(120s)
  sizes = Tuning { batch_bytes: 4000, chunk_bytes: 4000, job_bytes: 4000 }
  expect_one_version(:rows(each(false, true)), each("late", "paid", "\n\n\n\n", "\"bad"), sizes)
}

fn expect_to_go_on(command: Command) {
  (name, change) = (each("a", "b"), each(Meddling.append, Meddling.set_mode))
  for first in 0..command.reads(small_sizes) {
    expect command.run_during(name, [(first, change)], small_sizes).0
      == command.right_output("late", "paid")
  }
}

test "diff goes on if a file is only appended to, or its details change" { expect_to_go_on(:diff) }

test "rows goes on if a file is only appended to, or its details change" {
  expect_to_go_on(:rows(each(false, true)))
}
