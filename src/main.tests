// These tests run the real main on a simulated machine.
import file_details
import io
import sim
import server/scenarios {
  CommandResult, check_all_or_nothing, read_file, run_command, start_command, write_file,
}
import ./format

fn with_tool(scene: fn()) {
  files = [("old", "a\nb\nc\n"), ("new", "a\nx\nc\n")]
  scenarios.run(main, autostart: false, files: files.map(x => (x.0, x.1.bytes)), scene)
}

fn trouble(message: Str) -> CommandResult {
  CommandResult { exit_code: 2, stderr: "giantdiff: {message}\n" }
}

test "diff exits with 1 for a difference, and with 0 for none" with scenarios {
  with_tool(() => {
    (old_sum, new_sum) =
      ("6 bytes, checksum b846b6ecc8b5b125\n", "6 bytes, checksum c0b942e5e4a02650\n")
    changes = "--- old\n+++ new\n@@ -1,3 +1,3 @@\n a\n-b\n+x\n c\n"
    expect run_command("diff old new") == CommandResult {
      exit_code: 1,
      stdout: "# old file: {old_sum}# new file: {new_sum}{changes}",
    }

    expect run_command("diff old old")
      == CommandResult { stdout: "# old file: {old_sum}# new file: {old_sum}" }
  })
}

test "rows that repeat get the same kind of report as any others" with scenarios {
  with_tool(() => {
    three = "north,1\nsouth,2\neast,3\n"
    write_file("old", three.repeat(3))
    write_file("new", "{three}{three.replace("2", "9")}{three}")
    start = "# old file: 69 bytes, checksum 9acafe819428cfd1\n# new file: 69 bytes, checksum"
    expect run_command("diff old old") == CommandResult { stdout: "{start} 9acafe819428cfd1\n" }

    changes = "--- old\n+++ new\n@@ -4,3 +4,3 @@\n north,1\n-south,2\n+south,9\n east,3\n"
    expect run_command("diff old new -U 1")
      == CommandResult { exit_code: 1, stdout: "{start} c394d2f1e8037fdc\n{changes}" }
  })
}

test "a lone unique line is an anchor, even if that makes the report long" with scenarios {
  with_tool(() => {
    write_file("old", "U\nx\nx\nx\nx\n")
    write_file("new", "x\nx\nx\nx\nU\n")
    lines = [
      "# old file: 10 bytes, checksum 6fcafab27300a96f\n",
      "# new file: 10 bytes, checksum 6a8aff369a3b0570\n",
      "# moved 4 lines: old 2-5 to new 1-4\n",
      "--- old\n+++ new\n@@ -1,5 +1,5 @@\n+x\n+x\n+x\n+x\n U\n-x\n-x\n-x\n-x\n",
    ]
    expect run_command("diff old new") == CommandResult { exit_code: 1, stdout: lines.join("") }
  })
}

test "one copy of a repeated line can move without making the report long" with scenarios {
  with_tool(() => {
    rest = List.filled_by(99, i => "{i + 2}\n{i + 2}\n").join("")
    write_file("old", "X\n1\n1\nX\n{rest}")
    write_file("new", "X\n1\n1\n{rest}X\n")
    lines = [
      "# old file: 588 bytes, checksum ffc36da698e19a68\n",
      "# new file: 588 bytes, checksum 5f276b45b82b2398\n",
      "--- old\n+++ new\n@@ -3,3 +3,2 @@\n 1\n-X\n 2\n@@ -202 +201,2 @@\n 100\n+X\n",
    ]
    expect run_command("diff old new -U 1")
      == CommandResult { exit_code: 1, stdout: lines.join("") }
  })
}

test "a block that's edited as it moves is listed as its unchanged parts" with scenarios {
  with_tool(() => {
    numbers = "1\n2\n3\n4\n5\n6\n7\n8\n"
    write_file("old", "a\nb\nc\nd\ne\nf\ng\n{numbers}")
    write_file("new", "{numbers}a\nb\nc\nD\ne\nf\ng\n")
    lines = [
      "# old file: 30 bytes, checksum 742a8e1b938cb512\n",
      "# new file: 30 bytes, checksum 62bc5c117711d71c\n",
      "# moved 3 lines: old 1-3 to new 9-11\n",
      "# moved 3 lines: old 5-7 to new 13-15\n",
      "--- old\n+++ new\n@@ -1,8 +1 @@\n-a\n-b\n-c\n-d\n-e\n-f\n-g\n 1\n",
      "@@ -15 +8,8 @@\n 8\n+a\n+b\n+c\n+D\n+e\n+f\n+g\n",
    ]
    expect run_command("diff old new --context 1 --threads 1")
      == CommandResult { exit_code: 1, stdout: lines.join("") }
  })
}

test "either file can be standard input, but not both" with scenarios {
  with_tool(() => {
    expect run_command("diff - new -U0 -j2", input: "a\nc\n").stdout
      .ends_with("--- -\n+++ new\n@@ -1,0 +2 @@\n+x\n")
    expect run_command("diff old - -U0", input: "a\nc\n").stdout.ends_with("@@ -2 +1,0 @@\n-b\n")
    expect run_command("diff - -") == trouble("only one file can be standard input")
  })
}

test "a missing file or a wrong option is trouble" with scenarios {
  with_tool(() => {
    expect run_command("diff old x") == trouble("\"x\": no such file or folder")
    for arguments in ["", "diff old", "diff old new -j 0", "diff old new -U -1"] {
      result = run_command(arguments)
      expect result.exit_code == 2 and result.stdout == ""
    }
  })
}

test "a reader that goes away ends the tool with 141" with scenarios {
  with_tool(() => {
    process = start_command("diff old new")
    process.close_output()
    expect process.wait_for_exit(1m) == 141
  })
}

fn save_report() { write_file("report", run_command("diff old new").stdout) }

test "apply prints the new file, or saves it" with scenarios {
  with_tool(() => {
    save_report()
    expect run_command("apply old report") == CommandResult { stdout: "a\nx\nc\n" }
    expect run_command("apply old -", input: run_command("diff old new").stdout).stdout
      == "a\nx\nc\n"
    expect run_command("apply old report -o old") == CommandResult {}
    expect read_file("old") == "a\nx\nc\n"
  })
}

test "it saves over an old file that nobody has changed, under another name" with scenarios {
  with_tool(() => {
    write_file("new", "a\nB\nc\nd\n")
    save_report()
    expect run_command("apply old report --out ./old") == CommandResult {}
    sum = "8 bytes, checksum 26323c0a3be2cc9f\n"
    expect run_command("diff old new")
      == CommandResult { stdout: "# old file: {sum}# new file: {sum}" }
  })
}

test "a CR, a missing last LF and a name with a space survive the round trip" with scenarios {
  with_tool(() => {
    write_file("last night", "a\r\nb\nc\nd\n")
    lines = [
      "# old file: 9 bytes, checksum 54b83155a2012752\n",
      "# new file: 7 bytes, checksum 75cadfdf1f26001b\n",
      "--- \"last night\"\n+++ -\n@@ -1 +1 @@\n-a\r\n+a\n",
      "@@ -4 +4 @@\n-d\n+d\n\\ No newline at end of file\n",
    ]
    expect run_command("diff 'last night' - -U 0", input: "a\nb\nc\nd")
      == CommandResult { exit_code: 1, stdout: lines.join("") }
    expect run_command("apply 'last night' -", input: lines.join(""))
      == CommandResult { stdout: "a\nb\nc\nd" }
  })
}

test "a hand-made report is applied in place once, and is refused after that" with scenarios {
  new_sum = "6 bytes, checksum 7048a1dcd9d42bad\n"
  by_hand = "# old file: 6 bytes, checksum b846b6ecc8b5b125\n# new file: {new_sum}"
    + "--- t\n+++ new\n@@ -2,2 +2,3 @@\n-b\n+B\n c\n+\n\\ No newline at end of file\n"
  with_tool(() => {
    write_file("t", "a\nb\nc\n")
    write_file("new", "a\nB\nc\n")
    write_file("report", by_hand)
    for (out, right) in [
      ("t", CommandResult {}),
      ("t", trouble("report:1: the report was made from a different old file")),
      ("./report", trouble("--out would overwrite the report")),
    ] {
      expect run_command("apply t report --out {out}") == right
      expect read_file("t") == "a\nB\nc\n" and read_file("report") == by_hand
    }

    expect run_command("diff t new")
      == CommandResult { stdout: "# old file: {new_sum}# new file: {new_sum}" }
  })
}

test "a refused report writes nothing" with scenarios {
  with_tool(() => {
    save_report()
    refused = trouble("report:1: the report was made from a different old file")
    expect run_command("apply new report") == refused
    expect run_command("apply new report -o old") == refused
    expect read_file("old") == "a\nb\nc\n"
    expect run_command("apply old report -o ./report")
      == trouble("--out would overwrite the report")
  })
}

test "a damaged report is refused at its line" with scenarios {
  (ending, message) = each(
    ("-c\n+X\n d\n e\n", "bad:2: {patch.Problem.wrong_result.message}"),
    ("-x\n+C\n d\n e\n", "bad:8: {patch.Problem.does_not_fit.message}"),
    ("-c\n", "bad:9: {patch.Problem.cut_short.message}"),
  )
  start = [
    "# old file: 10 bytes, checksum ec8d041a66d25949\n",
    "# new file: 10 bytes, checksum 64c660f846b23911\n",
    "--- old\n+++ new\n@@ -1,5 +1,5 @@\n a\n b\n",
  ]
  with_tool(() => {
    write_file("old", "a\nb\nc\nd\ne\n")
    write_file("bad", start.join("") + ending)
    write_file("good", start.join("") + "-c\n+C\n d\n e\n")
    expect run_command("apply old bad") == trouble(message)
    expect run_command("apply old bad --out old") == trouble(message)
    expect run_command("apply old good") == CommandResult { stdout: "a\nb\nC\nd\ne\n" }
  })
}

test "whatever fails, applying in place leaves the old file or the new one" with scenarios {
  with_tool(() => {
    save_report()
    check_all_or_nothing("apply old report -o old")
  })
}

// Runs rows on the files old and new, with these contents.
fn expect_rows(before: Str, after: Str, options: Str, right: CommandResult) {
  with_tool(() => {
    write_file("old", before)
    write_file("new", after)
    expect run_command("rows old new {options}") == right
    expect run_command("rows - new {options} -j1", input: before).stdout == right.stdout
  })
}

fn differences(lines: [Str]) -> CommandResult {
  CommandResult { exit_code: 1, stdout: "{lines.join("\n")}\n" }
}

test "rows lists the columns and rows that differ" with scenarios {
  expect_rows(
    "id,name,status,fax\n1,Ann,open,111\n2,Bob,open,555\n3,Cy,open,333\n4,Di,paid,444\n",
    "id,name,status,phone\n3,Cy,on hold,30\n4,Di,paid,40\n1,Ann,open,10\n9,Zed,open,\n",
    "--key id",
    differences([
      "# column removed: fax",
      "# column added: phone",
      "- old 3: 2,Bob,open,555",
      "~ old 4 new 2: id=3",
      `  status: open -> "on hold"`,
      `+ new 5: 9,Zed,open,""`,
      "# 1 removed, 1 added, 1 changed, 2 same",
    ]),
  )
}

test "order, quoting, line ends and ignored columns are no difference" with scenarios {
  expect_rows(
    "id,qty,exported\n1,7,2027-01-05\n2,8,2027-01-05\n",
    "\u{feff}'qty','exported','id','batch'\r\n'8','2027-01-06','2','b1'\r\n\r\n'7','2027-01-06','1','b1'".replace(
      "'",
      "\"",
    ),
    "--key id --ignore exported --ignore batch",
    CommandResult { stdout: "# 0 removed, 0 added, 0 changed, 2 same\n" },
  )
}

test "a key may have several columns, and a value several lines" with scenarios {
  expect_rows(
    "region,id,note,unit price\n1,12,\"two\nlines\",7\n11,2,5\" disk,3\nnorth,2,\"a,b\",4\n",
    "region,id,unit price,note\n11,2,3,\"5\"\" disk\"\nsouth,2,1,c:\\tmp\n"
      + "1,12,7.0,\"two\r\nlines\"\nnorth,2,4,\"say \"\"a=b\"\"\"\n",
    "--key id --key region",
    differences([
      `+ new 3: south,2,1,"c:\\tmp"`,
      "~ old 2 new 4: id=12,region=1",
      `  "unit price": 7 -> 7.0`,
      `  note: "two\nlines" -> "two\r\nlines"`,
      "~ old 5 new 6: id=2,region=north",
      `  note: "a,b" -> "say \"a=b\""`,
      "# 0 removed, 1 added, 2 changed, 1 same",
    ]),
  )
}

test "without a key, copies pair off first with first" with scenarios {
  expect_rows(
    "item\tqty\tday\nnut\t1\tmon\nbolt\t2,5\tmon\nnut\t1\tmon\nnut\t1\tmon\n",
    "item\tqty\tday\nbolt\t2,5\ttue\nnut\t1\ttue\nbolt\t2,5\ttue\nnut\t1\ttue\n",
    "--delimiter tab --ignore day",
    differences([
      "- old 5: nut,1,mon",
      `+ new 4: bolt,"2,5",tue`,
      "# 1 removed, 1 added, 0 changed, 3 same",
    ]),
  )
}

test "a summary has only the columns and the counts" with scenarios {
  expect_rows(
    "id;qty\n1;5\n2;6\n3;7\n",
    "id;qty;vat rate\n3;7;0\n2;9;0\n4;1;0\n5;1;0\n",
    "--key id --delimiter ; --summary",
    differences([`# column added: "vat rate"`, "# 1 removed, 2 added, 1 changed, 1 same"]),
  )
}

test "a row that's written twice is the same once, and added once" with scenarios {
  expect_rows(
    "id,name,status\n1,Ann,open\n2,Bob,open\n3,Cy,open\n",
    "id,name,status\n2,Bob,open\n1,Ann,paid\n3,Cy,open\n2,Bob,open\n",
    "--key id --allow-repeats",
    differences([
      "~ old 2 new 3: id=1",
      "  status: open -> paid",
      "+ new 5: 2,Bob,open",
      "# 0 removed, 1 added, 1 changed, 2 same",
    ]),
  )
}

test "of rows that serve equally well, the earlier is paired" with scenarios {
  expect_rows(
    "id,qty\n7,5\n8,1\n7,5\n7,5\n",
    "id,qty\n8,1\n7,6\n",
    "--key id --allow-repeats",
    differences([
      "- old 4: 7,5",
      "- old 5: 7,5",
      "~ old 2 new 3: id=7",
      "  qty: 5 -> 6",
      "# 2 removed, 0 added, 1 changed, 1 same",
    ]),
  )
}

test "a row that's the same serves better than an earlier one that isn't" with scenarios {
  expect_rows(
    "id,qty\n7,1\n7,2\n7,3\n7,4\n",
    "id,qty\n7,9\n7,3\n7,1\n",
    "--key id --allow-repeats",
    differences([
      "- old 5: 7,4",
      "~ old 3 new 2: id=7",
      "  qty: 2 -> 9",
      "# 1 removed, 0 added, 1 changed, 2 same",
    ]),
  )
}

test "a repeated key's rows pair off across reordered columns" with scenarios {
  expect_rows(
    "id,note\n7,a\n7,b\n7,c\n",
    "note,id\n\"x\ty\u{1b}\",7\na,7\n",
    "--key id --allow-repeats",
    differences([
      "- old 4: 7,c",
      "~ old 3 new 2: id=7",
      `  note: b -> "x\ty\033"`,
      "# 1 removed, 0 added, 1 changed, 1 same",
    ]),
  )
}

test "an empty value is a key like any other" with scenarios {
  expect_rows(
    "region,id,name\nn,,Ann\ns,1,Bob\nn,,Cy\n",
    "id,region,name\n1,s,Bob\n,s,Di\n\"\",s,Ed\n",
    "--key region --key id --allow-repeats",
    differences([
      `- old 2: n,"",Ann`,
      `- old 4: n,"",Cy`,
      `+ new 3: "",s,Di`,
      `+ new 4: "",s,Ed`,
      "# 2 removed, 2 added, 0 changed, 1 same",
    ]),
  )
}

test "repeats are no difference, if both files have them" with scenarios {
  expect_rows(
    "id,qty,day\n1,5,mon\n1,5,tue\n2,6,mon\n",
    "id,qty,day\n2,6,wed\n1,5,wed\n\"1\",5,wed\n",
    "--key id --ignore day --allow-repeats",
    CommandResult { stdout: "# 0 removed, 0 added, 0 changed, 3 same\n" },
  )
}

test "a summary counts each of a key's rows" with scenarios {
  expect_rows(
    "id;qty\n1;5\n1;5\n2;6\n2;6\n",
    "id;qty;vat\n1;9;0\n1;9;0\n1;9;0\n2;6;0\n",
    "--key id --delimiter ; --summary --allow-repeats",
    differences(["# column added: vat", "# 1 removed, 1 added, 2 changed, 1 same"]),
  )
}

test "that --allow-repeats has a key is checked just after the delimiter" with scenarios {
  with_tool(() => {
    expect run_command("rows old new --allow-repeats --delimiter ::").stderr
      .starts_with("giantdiff: --delimiter ::")
    for inputs in ["old missing", "- -"] {
      expect run_command("rows {inputs} --allow-repeats") == trouble("--allow-repeats needs --key")
    }
  })
}

test "the help has --allow-repeats" with scenarios {
  with_tool(() => {
    expect run_command("rows --help").stdout.contains("--allow-repeats")
  })
}

test "rows names what it refuses, and prints nothing else" with scenarios {
  (before, after, options, message) = each(
    (
      "id,qty\n1,5\n2,6\n",
      "id,qty\n1,9\n2,6\n\"1\",5\n",
      "--key id",
      "new:4: the row has the same key as the one at line 2 (--allow-repeats accepts that)",
    ),
    (
      "id,qty\n1,5\n2,6\n",
      "id,qty\n1,5\n2,6\n2,6\n",
      "--key id",
      "new:4: the row has the same key as the one at line 3 (--allow-repeats accepts that)",
    ),
    ("id,qty\n1,5\n", "id,qty\n1,5\n1,5\n", "--allow-repeats", "--allow-repeats needs --key"),
    (
      "id,qty\n1,5\n1,5\n2\n",
      "id,qty\n1,5\n",
      "--key id --allow-repeats",
      "old:4: the row has 1 field, but the header has 2",
    ),
    ("a\n", "a\n", "--key b --allow-repeats", "--key b isn't a column of old"),
    (
      "id,note\n1,\"a\nb\"\n2,\"open\n3,c\n",
      "id,note\n1,a\n",
      "--key id",
      "old:4: a quote is never closed",
    ),
    (
      "id,exported\n1,mon\n",
      "id,exported\n1,tue\n",
      "--key id --ignore exproted",
      "--ignore exproted isn't a column of either file",
    ),
    ("a\n", "", "", "new has no header"),
    (
      "a\n",
      "a\n",
      "--delimiter ::",
      "--delimiter :: isn't tab, or one ASCII character other than a quote, CR or LF",
    ),
  )
  expect_rows(before, after, options, trouble(message))
}

test "rows refuses a file whose lines end in CR alone" with scenarios {
  problem = "the header has a CR that no LF follows, but lines have to end in LF or CRLF"
  (before, after, options, message) = each(
    ("id,pay,x\r1,10,a\r2,99,b\r", "id,pay,x\r1,99,a\r2,10,b\r", "--key id", "old:1: {problem}"),
    ("id,pay,x\n1,5,a\n2,5,b\n", "\nid,pay,x\r1,5,a\r2,5,b\r", "", "new:2: {problem}"),
    ("id\n1,2\n", "\u{feff}\r\n\"i\nd\"\r\"1\"\r", "--key b", "new:2: {problem}"),
    ("a,a\n", "a\r1\r", "", "old:1: the header repeats the name a"),
  )
  expect_rows(before, after, options, trouble(message))
}

test "any other CR is part of a name or a value" with scenarios {
  expect_rows(
    "id,\"a\rb\",pay\r\r\n1,x\ry,5\r\r\n2,z,7\r\r\n",
    "id,\"a\rb\",pay\r\r\n2,z,7\r\r\n1,x\rw,5\r\r\n",
    "--key id",
    differences([
      "~ old 2 new 3: id=1",
      `  "a\rb": "x\ry" -> "x\rw"`,
      "# 0 removed, 0 added, 1 changed, 1 same",
    ]),
  )
}

test "rows refuses files that leave it nothing to compare" with scenarios {
  nothing = "there's no column to compare, since the files share none that isn't ignored"
  (before, after, options, message) = each(
    ("ID,Name\n1,a\n", "id,name\n2,b\n", "", nothing),
    ("day,a\nmon,1\ntue\n", "day,b\nwed,2\n", "--ignore day", nothing),
    ("a\n", "b\n", "--key a", "--key a isn't a column of new"),
    ("a\n", "b\n", "--ignore c", "--ignore c isn't a column of either file"),
  )
  expect_rows(before, after, options, trouble(message))
}

test "what rows prints isn't a report" with scenarios {
  with_tool(() => {
    write_file("listing", run_command("rows old {each("old", "new")}").stdout)
    expect run_command("apply old listing")
      == trouble("listing:1: this isn't a report from giantdiff")
  })
}

// Enough to be read from the disk more than once, and not held.
fn rows(every_tenth: Str) -> Text {
  "id,filler,state\n"
    + List
      .filled_by(
        700,
        i => "{i},{"x".repeat(90)},{if i % 10 == 0 { every_tenth } else { "open" }}\n",
      )
      .join("")
}

type Rewrite = appended | edited | longer | shorter | more_lines

fn Rewrite.of(self, text: Str) -> Text {
  edited = text.replace("paid", "void").replace("late", "lost")
  match self {
    :appended => text + "one more\n"
    :edited => edited
    :longer => edited + "one more\n"
    :shorter => edited.first_bytes(text.size / 2)
    :more_lines => text.replace("x", "\n") + "one more\n"
  }
}

// Runs a command on large files, and rewrites one of them in place at each of its file operations
// in turn. `judge` gets the result, and what the command gives on just the first or second
// contents.
fn with_rewrite(
  command: Str,
  name: Str,
  rewrite: Rewrite,
  judge: fn(CommandResult, [CommandResult]),
) {
  write_file("old", rows("late"))
  write_file("new", rows("paid"))

  // With this much context, the report is large too.
  write_file("report", run_command("diff old new -U5").stdout)
  text = read_file(name) else panic("it was just written")
  first = run_command(command)
  write_file(name, rewrite.of(text))
  second = run_command(command)
  for operation in 1..1000 {
    write_file(name, text)
    write_file("out", "as it was")
    (result, some(_)) = sim.pause_at_file_operation(
      operation,
      1m,
      () => run_command(command),
      _ => {
        scenarios.wait(1s)
        write_file(name, rewrite.of(text))
      },
    ) else return
    judge(result, [first, second])
  }

  panic("the command never ends")
}

test "diff gives a right report or trouble, whenever an input is rewritten" with scenarios {
  set_time_limit(120s)
  (name, rewrite) = (each("old", "new"), each(Rewrite.all))
  with_tool(() => with_rewrite("diff old new", name, rewrite, (result, right) => {
    if result.exit_code == 2 and rewrite is not :appended {
      expect result.stderr == "giantdiff: \"{name}\": it has changed since it was read\n"
      expect right.any(report => report.stdout.starts_with(result.stdout))
    } else {
      expect right.has(result)
    }
  }))
}

test "so does rows, and it only refuses what one version has" with scenarios {
  set_time_limit(120s)
  (name, rewrite) = (each("old", "new"), each(Rewrite.all))
  with_tool(() => with_rewrite("rows old new --key id", name, rewrite, (result, right) => {
    expect right[0].stdout.ends_with("# 0 removed, 0 added, 70 changed, 630 same\n")
    if not right.has(result) {
      expect rewrite is not :appended and result.exit_code == 2
      expect result.stderr == "giantdiff: \"{name}\": it has changed since it was read\n"
      expect right.any(listing => listing.stdout.starts_with(result.stdout))
    }
  }))
}

test "apply gives the new file or trouble, whenever an input is rewritten" with scenarios {
  set_time_limit(120s)
  (name, rewrite) = (each("old", "report"), each(Rewrite.all))
  with_tool(() => with_rewrite("apply old report", name, rewrite, (result, right) => {
    expect right[0] == CommandResult { stdout: rows("paid") }
    expect rewrite is not :appended or right.has(result)
    expect result == right[0]
      or (result.exit_code == 2 and right[0].stdout.starts_with(result.stdout))
  }))
}

test "so does apply --out, which then leaves the file as it was" with scenarios {
  set_time_limit(120s)
  (name, rewrite) = (each("old", "report"), each(Rewrite.all))
  with_tool(() => with_rewrite("apply old report -o out", name, rewrite, (result, _) => {
    expect result.exit_code is 0 | 2 and result.stdout == ""
    expect read_file("out") == if result.exit_code == 0 { rows("paid") } else { "as it was" }
  }))
}

// What another program does to the file t.
type Meddling = append | edit_row | edit_keeping_time | replace | remove

fn Meddling.run(self, text: Str) {
  edited = text.replace("open", "void")
  match self {
    :append => io.append_lines("t", "one more\n")
    :edit_row => io.open_to_write("t").write_at(0, edited)
    :edit_keeping_time => {
      file = io.open_to_write("t")
      modified = file.stat().modified
      file.write_at(0, edited)
      file_details.set_metadata(file, modified: modified)
    }
    :replace => io.save("t", edited)
    :remove => io.remove("t")
  }
}

// How apply ends, for a write that comes before it opens t, after that, or after its last check.
type Ending = refused_as_before | changed | write_lost

// Applies the report to t in place, and meddles at one of its file operations. Returns none if t
// had been replaced by then.
fn apply_meddled(text: Str, meddling: Meddling, operation: Int) -> Ending? {
  command = "apply t report --out t"
  write_file("t", text)
  (result, some((is_replaced, left))) = sim.pause_at_file_operation(
    operation,
    1m,
    () => run_command(command),
    _ => {
      if read_file("t") != text { return (true, read_file("t")) }
      scenarios.wait(1s)
      meddling.run(text) catch _ { panic("the disk is sound") }
      (false, read_file("t"))
    },
  ) else panic("the file is never replaced")
  expect io.list_names(".").all(name => not name.starts_with("."))
  if result.exit_code == 0 {
    expect read_file("t") == read_file("new")
    return if is_replaced { none } else { Ending.write_lost }
  }

  expect result.exit_code == 2 and read_file("t") == left
  if result == trouble("\"t\": it has changed since it was read") { return Ending.changed }
  expect result == run_command(command)
  Ending.refused_as_before
}

// A save ends with a sync and a rename of its own, which no check of ours can follow.
const operations_after_check = 2

test "applying in place loses no write, unless that comes after its last check" with scenarios {
  set_time_limit(120s)
  (meddling, size) = (each(Meddling.all), each(500, 100_000))
  text = "{rows("late").first_bytes(size).cut_last('\n').0}\n"
  with_tool(() => {
    write_file("t", text)
    write_file("new", "{text}last\n")
    made = run_command("diff t new").stdout

    // One that adds an empty line with no LF is only applied in memory.
    by_hand = "{made.replace(",4 @@", ",5 @@")}+\n{format.no_newline_mark}"
    write_file("report", each(made, by_hand))
    var endings = List<Ending>()
    while apply_meddled(text, meddling, endings.size + 1) is some(ending) { endings.push(ending) }
    expect endings.count(ending => ending is :write_lost) <= operations_after_check
    expect endings.has(:changed) and endings.map(ending => Int(ending)).is_sorted()
  })
}
