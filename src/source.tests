import file_details
import io
import system { Disk, FakeDisk, Fs, OpenFile }
import tasks
import unix { FileControl, FileInfo }
import ./diff/plain_diff
import ./diff/real_diff
import ./rows/columns { Choices }
import ./rows/plain_rows
import ./rows/refusals { Refusal }
import ./rows/rows as by_row
import ./tuning { Tuning }

with Fs, Disk, FileInfo, FileControl = FakeDisk.new()

// What another program does to a file. A write gives one of its rows a new state.
type Action = write(Text) | write_keeping_time(Text) | append | set_mode

// An action, and how many of our reads come before it.
type Step = (Int, Action)

shared port Reads = Counter { next }

type Counter { count: Int = 0 }

fn Counter.next(edit self) -> Int { replace(edit @count, @count + 1) }

// The reads that are made on several cores all go through this one operation.
type Meddler { target: read io.File, steps: [Step] }

Meddler is Disk {
  fn read_at_yielding(self, file: OpenFile, at: Int, edit into: [u8]) -> Disk.read_at_yielding {
    number = Reads.next()
    for (before, action) in @steps {
      if before == number {
        action.run(@target) catch _ { panic("the disk is sound") }
      }
    }

    Disk.read_at_yielding(file, at, edit into)
  }

  forward open, open_like, open_to_change, open_above, save_target, draft, draft_in_turn, draft_like
  forward create_to_replace, publish, copy_range, read_at, write_at, sync, sync_yielding
  forward resize, reserve, truncate_and_reopen, size, stat_file, lock, is_locked, sync_parent
  forward unlink, keep_open, free_space, close, real_path
}

fn Action.run(self, file: io.File) {
  match self {
    :write(state) => file.write_at(0, rows(state))
    :write_keeping_time(state) => {
      modified = file.stat().modified
      file.write_at(0, rows(state))
      file_details.set_metadata(file, modified: modified)
    }
    :append => file.add("one more\n")
    :set_mode => file_details.set_metadata(file, mode: 0o600)
  }
}

fn rows(state: Str) -> Text {
  List.filled_by(60, i => "{i},{"x".repeat(90)},{if i == 7 { state } else { "open" }}\n").join("")
}

// The first line is the header, so the first column's name is 0.
const by_number = Choices { keys: [['0']] }

// Returns what the rows command prints, or its refusal.
fn listing(old_file: Source, new_file: Source, allows_repeats: Bool, tuning: Tuning) -> List<u8> {
  options = by_row.Options {
    old_name: "a",
    new_name: "b",
    delimiter: ',',
    choices: by_number,
    allows_repeats,
    is_summary: false,
  }

  by_row.compare(
    old_file,
    new_file,
    options,
    tuning,
    List<u8>(),
    (edit all, text) => all.extend(text),
  ).0 catch Refusal(refusal) {
    copy refusal.message.bytes
  }
}

// Returns the report, or none if diff says that a file has changed. Also returns how often it read.
fn diff_during(
  name: Path,
  steps: [Step],
  tuning: Tuning,
  by_rows: Bool = false,
  allows_repeats: Bool = false,
) -> (List<u8>?, Int) {
  Fs.write_file("a", rows("late"))
  Fs.write_file("b", rows("paid"))
  (old_file, new_file, target) = (on_disk("a"), on_disk("b"), io.open_to_write(name))
  _ = tasks.sleep(1s)
  with Reads = Counter {} {
    with Disk = Meddler { target, steps } {
      text: List<u8>? = {
        if by_rows {
          listing(old_file, new_file, allows_repeats, tuning)
        } else {
          real_diff.of_sources(old_file, new_file, 3, tuning)
        }
      } catch io.Error { reason: :changed, .. } {
        none
      }

      (text, Reads.next())
    }
  }
}

test "an old file that's rewritten for a moment doesn't give a wrong report" {
  for first in 0..diff_during("a", [], Tuning {}).1 {
    steps = [(first, Action.write("paid")), (first + 1, Action.write("late"))]
    text = diff_during("a", steps, Tuning {}).0
    expect text is none or text == plain_diff.report(rows("late"), rows("paid"))
  }
}

// Each file has several batches, and the report several jobs.
const small_sizes = Tuning { batch_bytes: 2000, chunk_bytes: 700, job_bytes: 300 }

// Returns the reports of the named file's contents, in its first state or the other one.
fn right_reports(name: Str, other: Str) -> List<List<u8>> {
  (before, after) = if name == "a" { (other, "paid") } else { ("late", other) }
  [plain_diff.report(rows("late"), rows("paid")), plain_diff.report(rows(before), rows(after))]
}

test "a report is of one version of a file, whenever it's rewritten, or that's undone" {
  (name, state) = each(("a", "late"), ("b", "paid"))
  other = each("late", "paid", "\n\n\n\n")
  right = right_reports(name, other)
  reads = diff_during("./{name}", [], small_sizes).1
  for first in 0..reads {
    var all: List<List<Step>> = [[(first, :write(other))], [(first, :write_keeping_time(other))]]
    for later in first + 1..reads { all.push([(first, :write(other)), (later, :write(state))]) }
    for steps in all {
      if diff_during("./{name}", steps, small_sizes).0 is some(text) { expect right.has(text) }
    }
  }
}

test "a file that's only appended to, or whose details change, still gets its report" {
  (name, action) = (each("a", "b"), each(Action.append, Action.set_mode))
  for first in 0..diff_during("./{name}", [], small_sizes).1 {
    expect diff_during("./{name}", [(first, action)], small_sizes).0
      == plain_diff.report(rows("late"), rows("paid"))
  }
}

fn rows_during(
  name: Path,
  steps: [Step],
  tuning: Tuning,
  allows_repeats: Bool,
) -> (List<u8>?, Int) {
  diff_during(name, steps, tuning, by_rows: true, allows_repeats: allows_repeats)
}

fn right_listing(before: Str, after: Str) -> List<u8> {
  if [before, after].has("\"bad") {
    return concat([if before == "\"bad" { "a" } else { "b" }, ":8: a quote is never closed"])
  }

  lines = plain_rows.compare(rows(before), rows(after), by_number.keys, []).0
  concat([lines.join("\n"), "\n"])
}

test "what rows prints or refuses is of one version too" {
  set_time_limit(120s)
  (name, state) = each(("a", "late"), ("b", "paid"))
  other = each("late", "paid", "\n\n\n\n", "\"bad")
  (before, after) = if name == "a" { (other, "paid") } else { ("late", other) }
  right = [right_listing("late", "paid"), right_listing(before, after)]
  allows_repeats = each(false, true)
  sizes = Tuning { batch_bytes: 4000, chunk_bytes: 4000, job_bytes: 4000 }
  reads = rows_during("./{name}", [], sizes, allows_repeats).1
  for first in 0..reads {
    var all: List<List<Step>> = [[(first, :write(other))], [(first, :write_keeping_time(other))]]
    for later in first + 1..reads { all.push([(first, :write(other)), (later, :write(state))]) }
    for steps in all {
      if rows_during("./{name}", steps, sizes, allows_repeats).0 is some(text) {
        expect right.has(text)
      }
    }
  }
}

test "and rows goes on too, if a file is only appended to or its details change" {
  (name, action) = (each("a", "b"), each(Action.append, Action.set_mode))
  allows_repeats = each(false, true)
  for first in 0..rows_during("./{name}", [], small_sizes, allows_repeats).1 {
    expect rows_during("./{name}", [(first, action)], small_sizes, allows_repeats).0
      == right_listing("late", "paid")
  }
}
