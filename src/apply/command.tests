// Runs apply from the command line.
import server/scenarios { CommandResult, check_all_or_nothing, read_file, run_command, write_file }
import ../real_tool { trouble, with_tool }
import ./patch

fn save_report() { write_file("report", run_command("diff old new").stdout) }

test "apply prints the new file, or saves it" with scenarios {
  with_tool(() => {
    save_report()
    expect run_command("apply old report") == CommandResult { stdout: "a\nx\nc\n" }
    expect run_command("apply old -", input: run_command("diff old new").stdout).stdout
      == "a\nx\nc\n"
    expect run_command("apply old report -o old") == CommandResult {}
    expect read_file("old") == "a\nx\nc\n"
  })
}

test "apply saves over an old file that nobody has changed, under another name" with scenarios {
  with_tool(() => {
    write_file("new", "a\nB\nc\nd\n")
    save_report()
    expect run_command("apply old report --out ./old") == CommandResult {}
    sum = "8 bytes, checksum 26323c0a3be2cc9f\n"
    expect run_command("diff old new")
      == CommandResult { stdout: "# old file: {sum}# new file: {sum}" }
  })
}

test "a CR, a missing last LF and a name with a space survive the round trip" with scenarios {
  with_tool(() => {
    write_file("last night", "a\r\nb\nc\nd\n")
    lines = [
      "# old file: 9 bytes, checksum 54b83155a2012752\n",
      "# new file: 7 bytes, checksum 75cadfdf1f26001b\n",
      "--- \"last night\"\n+++ -\n@@ -1 +1 @@\n-a\r\n+a\n",
      "@@ -4 +4 @@\n-d\n+d\n\\ No newline at end of file\n",
    ]
    expect run_command("diff 'last night' - -U 0", input: "a\nb\nc\nd")
      == CommandResult { exit_code: 1, stdout: lines.join("") }
    expect run_command("apply 'last night' -", input: lines.join(""))
      == CommandResult { stdout: "a\nb\nc\nd" }
  })
}

test "a hand-made report is applied in place once, and is refused after that" with scenarios {
  new_sum = "6 bytes, checksum 7048a1dcd9d42bad\n"
  by_hand = "# old file: 6 bytes, checksum b846b6ecc8b5b125\n# new file: {new_sum}"
    + "--- t\n+++ new\n@@ -2,2 +2,3 @@\n-b\n+B\n c\n+\n\\ No newline at end of file\n"
  with_tool(() => {
    write_file("t", "a\nb\nc\n")
    write_file("new", "a\nB\nc\n")
    write_file("report", by_hand)
    for (out, right) in [
      ("t", CommandResult {}),
      ("t", trouble("report:1: the report was made from a different old file")),
      ("./report", trouble("--out would overwrite the report")),
    ] {
      expect run_command("apply t report --out {out}") == right
      expect read_file("t") == "a\nB\nc\n" and read_file("report") == by_hand
    }

    expect run_command("diff t new")
      == CommandResult { stdout: "# old file: {new_sum}# new file: {new_sum}" }
  })
}

test "a refused report writes nothing" with scenarios {
  with_tool(() => {
    save_report()
    refused = trouble("report:1: the report was made from a different old file")
    expect run_command("apply new report") == refused
    expect run_command("apply new report -o old") == refused
    expect read_file("old") == "a\nb\nc\n"
    expect run_command("apply old report -o ./report")
      == trouble("--out would overwrite the report")
  })
}

test "a damaged report is refused at its line" with scenarios {
  (ending, message) = each(
    ("-c\n+X\n d\n e\n", "bad:2: {patch.Problem.wrong_result.message}"),
    ("-x\n+C\n d\n e\n", "bad:8: {patch.Problem.does_not_fit.message}"),
    ("-c\n", "bad:9: {patch.Problem.cut_short.message}"),
  )
  start = [
    "# old file: 10 bytes, checksum ec8d041a66d25949\n",
    "# new file: 10 bytes, checksum 64c660f846b23911\n",
    "--- old\n+++ new\n@@ -1,5 +1,5 @@\n a\n b\n",
  ]
  with_tool(() => {
    write_file("old", "a\nb\nc\nd\ne\n")
    write_file("bad", start.join("") + ending)
    write_file("good", start.join("") + "-c\n+C\n d\n e\n")
    expect run_command("apply old bad") == trouble(message)
    expect run_command("apply old bad --out old") == trouble(message)
    expect run_command("apply old good") == CommandResult { stdout: "a\nb\nC\nd\ne\n" }
  })
}

test "whatever fails, applying in place leaves the old file or the new one" with scenarios {
  with_tool(() => {
    save_report()
    check_all_or_nothing("apply old report -o old")
  })
}
