// Runs diff from the command line.
import server/scenarios { CommandResult, run_command, write_file }
import ../real_tool { with_tool }

test "diff exits with 1 for a difference, and with 0 for none" with scenarios {
  with_tool(() => {
    (old_sum, new_sum) =
      ("6 bytes, checksum b846b6ecc8b5b125\n", "6 bytes, checksum c0b942e5e4a02650\n")
    changes = "--- old\n+++ new\n@@ -1,3 +1,3 @@\n a\n-b\n+x\n c\n"
    expect run_command("diff old new") == CommandResult {
      exit_code: 1,
      stdout: "# old file: {old_sum}# new file: {new_sum}{changes}",
    }

    expect run_command("diff old old")
      == CommandResult { stdout: "# old file: {old_sum}# new file: {old_sum}" }
  })
}

test "rows that repeat get the same kind of report as any others" with scenarios {
  with_tool(() => {
    three = "north,1\nsouth,2\neast,3\n"
    write_file("old", three.repeat(3))
    write_file("new", "{three}{three.replace("2", "9")}{three}")
    start = "# old file: 69 bytes, checksum 9acafe819428cfd1\n# new file: 69 bytes, checksum"
    expect run_command("diff old old") == CommandResult { stdout: "{start} 9acafe819428cfd1\n" }

    changes = "--- old\n+++ new\n@@ -4,3 +4,3 @@\n north,1\n-south,2\n+south,9\n east,3\n"
    expect run_command("diff old new -U 1")
      == CommandResult { exit_code: 1, stdout: "{start} c394d2f1e8037fdc\n{changes}" }
  })
}

test "a lone unique line is an anchor, even if that makes the report long" with scenarios {
  with_tool(() => {
    write_file("old", "U\nx\nx\nx\nx\n")
    write_file("new", "x\nx\nx\nx\nU\n")
    lines = [
      "# old file: 10 bytes, checksum 6fcafab27300a96f\n",
      "# new file: 10 bytes, checksum 6a8aff369a3b0570\n",
      "# moved 4 lines: old 2-5 to new 1-4\n",
      "--- old\n+++ new\n@@ -1,5 +1,5 @@\n+x\n+x\n+x\n+x\n U\n-x\n-x\n-x\n-x\n",
    ]
    expect run_command("diff old new") == CommandResult { exit_code: 1, stdout: lines.join("") }
  })
}

test "one copy of a repeated line can move without making the report long" with scenarios {
  with_tool(() => {
    rest = List.filled_by(99, i => "{i + 2}\n{i + 2}\n").join("")
    write_file("old", "X\n1\n1\nX\n{rest}")
    write_file("new", "X\n1\n1\n{rest}X\n")
    lines = [
      "# old file: 588 bytes, checksum ffc36da698e19a68\n",
      "# new file: 588 bytes, checksum 5f276b45b82b2398\n",
      "--- old\n+++ new\n@@ -3,3 +3,2 @@\n 1\n-X\n 2\n@@ -202 +201,2 @@\n 100\n+X\n",
    ]
    expect run_command("diff old new -U 1")
      == CommandResult { exit_code: 1, stdout: lines.join("") }
  })
}

test "a block that's edited as it moves is listed as its unchanged parts" with scenarios {
  with_tool(() => {
    numbers = "1\n2\n3\n4\n5\n6\n7\n8\n"
    write_file("old", "a\nb\nc\nd\ne\nf\ng\n{numbers}")
    write_file("new", "{numbers}a\nb\nc\nD\ne\nf\ng\n")
    lines = [
      "# old file: 30 bytes, checksum 742a8e1b938cb512\n",
      "# new file: 30 bytes, checksum 62bc5c117711d71c\n",
      "# moved 3 lines: old 1-3 to new 9-11\n",
      "# moved 3 lines: old 5-7 to new 13-15\n",
      "--- old\n+++ new\n@@ -1,8 +1 @@\n-a\n-b\n-c\n-d\n-e\n-f\n-g\n 1\n",
      "@@ -15 +8,8 @@\n 8\n+a\n+b\n+c\n+D\n+e\n+f\n+g\n",
    ]
    expect run_command("diff old new --context 1 --threads 1")
      == CommandResult { exit_code: 1, stdout: lines.join("") }
  })
}
