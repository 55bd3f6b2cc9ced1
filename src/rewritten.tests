// Changes an input at each of a command's file operations in turn.
import io
import sim
import server/scenarios { CommandResult, read_file, run_command, write_file }
import ./format
import ./meddling { Meddling, export }
import ./real_tool { trouble, with_tool }

// Enough to be read from the disk more than once, and not held.
fn large_export(every_tenth: Str) -> Text { export(700, every_tenth, row => row % 10 == 0) }

// Chooses each way to change a file that has this text. It may grow, shrink, or get more lines.
fn each_rewrite(text: Str) -> Meddling {
  edited = text.replace("paid", "void").replace("late", "lost")
  each(
    Meddling.append,
    Meddling.rewrite(edited),
    Meddling.rewrite(edited + "one more\n"),
    Meddling.rewrite(edited.first_bytes(text.size / 2)),
    Meddling.rewrite(text.replace("x", "\n") + "one more\n"),
  )
}

// Runs a command on large files, and rewrites one of them at each of its file operations in turn.
// `judge` gets the rewrite, the result, and what the command gives on just the first or second
// contents.
fn with_rewrites(command: Str, name: Str, judge: fn(Meddling, CommandResult, [CommandResult])) {
  write_file("old", large_export("late"))
  write_file("new", large_export("paid"))

  // With this much context, the report is large too.
  write_file("report", run_command("diff old new -U5").stdout)
  text = read_file(name) else panic("it was just written")
  (rewrite, first) = (each_rewrite(text), run_command(command))
  rewrite.do_to("./{name}")
  second = run_command(command)
  for operation in 1..1000 {
    write_file(name, text)
    write_file("out", "as it was")
    (result, some(_)) = sim.pause_at_file_operation(
      operation,
      1m,
      () => run_command(command),
      _ => {
        scenarios.wait(1s)
        rewrite.do_to("./{name}")
      },
    ) else return
    judge(rewrite, result, [first, second])
  }

  panic("the command never ends")
}

test "diff gives a right report or trouble, whenever an input is rewritten" with scenarios {
  set_time_limit(120s)
  name = each("old", "new")
  with_tool(() => with_rewrites("diff old new", name, (rewrite, result, right) => {
    if result.exit_code == 2 and rewrite is not :append {
      expect result.stderr == "giantdiff: \"{name}\": it has changed since it was read\n"
      expect right.any(report => report.stdout.starts_with(result.stdout))
    } else {
      expect right.has(result)
    }
  }))
}

test "rows gives one version's output or trouble, whenever an input is rewritten" with scenarios {
  set_time_limit(120s)
  name = each("old", "new")
  with_tool(() => with_rewrites("rows old new --key id", name, (rewrite, result, right) => {
    expect right[0].stdout.ends_with("# 0 removed, 0 added, 70 changed, 630 same\n")
    if not right.has(result) {
      expect rewrite is not :append and result.exit_code == 2
      expect result.stderr == "giantdiff: \"{name}\": it has changed since it was read\n"
      expect right.any(listing => listing.stdout.starts_with(result.stdout))
    }
  }))
}

test "apply gives the new file or trouble, whenever an input is rewritten" with scenarios {
  set_time_limit(120s)
  name = each("old", "report")
  with_tool(() => with_rewrites("apply old report", name, (rewrite, result, right) => {
    expect right[0] == CommandResult { stdout: large_export("paid") }
    expect rewrite is not :append or right.has(result)
    expect result == right[0]
      or (result.exit_code == 2 and right[0].stdout.starts_with(result.stdout))
  }))
}

test "apply --out saves the new file or nothing, whenever an input is rewritten" with scenarios {
  set_time_limit(120s)
  name = each("old", "report")
  with_tool(() => with_rewrites("apply old report -o out", name, (_, result, _) => {
    expect result.exit_code is 0 | 2 and result.stdout == ""
    expect read_file("out")
      == if result.exit_code == 0 { large_export("paid") } else { "as it was" }
  }))
}

// How apply ends, for a write that comes before it opens t, after that, or after its last check.
type Ending = refused_as_before | changed | write_lost

// Applies the report to t in place, and meddles at one of its file operations. Returns none if t
// had been replaced by then.
fn apply_meddled(text: Str, change: Meddling, operation: Int) -> Ending? {
  command = "apply t report --out t"
  write_file("t", text)
  (result, some((is_replaced, left))) = sim.pause_at_file_operation(
    operation,
    1m,
    () => run_command(command),
    _ => {
      if read_file("t") != text { return (true, read_file("t")) }
      scenarios.wait(1s)
      change.do_to("t")
      (false, read_file("t"))
    },
  ) else panic("the file is never replaced")
  expect io.list_names(".").all(name => not name.starts_with("."))
  if result.exit_code == 0 {
    expect read_file("t") == read_file("new")
    return if is_replaced { none } else { Ending.write_lost }
  }

  expect result.exit_code == 2 and read_file("t") == left
  if result == trouble("\"t\": it has changed since it was read") { return Ending.changed }
  expect result == run_command(command)
  Ending.refused_as_before
}

// A save ends with a sync and a rename of its own, which no check of ours can follow.
const operations_after_check = 2

test "applying in place loses no write, unless that comes after its last check" with scenarios {
  set_time_limit(120s)
  size = each(500, 100_000)
  text = "{large_export("late").first_bytes(size).cut_last('\n').0}\n"
  edited = text.replace("open", "void")
  change = each(
    Meddling.append,
    Meddling.rewrite(edited),
    Meddling.rewrite_keeping_time(edited),
    Meddling.replace(edited),
    Meddling.remove,
  )
  with_tool(() => {
    write_file("t", text)
    write_file("new", "{text}last\n")
    made = run_command("diff t new").stdout

    // One that adds an empty line with no LF is only applied in memory.
    by_hand = "{made.replace(",4 @@", ",5 @@")}+\n{format.no_newline_mark}"
    write_file("report", each(made, by_hand))
    var endings = List<Ending>()
    while apply_meddled(text, change, endings.size + 1) is some(ending) { endings.push(ending) }
    expect endings.count(ending => ending is :write_lost) <= operations_after_check
    expect endings.has(:changed) and endings.map(ending => Int(ending)).is_sorted()
  })
}
