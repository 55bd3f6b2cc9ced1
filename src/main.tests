// These tests run the real main on a simulated machine. Each command has its own in its folder.
import server/scenarios { CommandResult, run_command, start_command }
import ./real_tool { trouble, with_tool }

test "either file can be standard input, but not both" with scenarios {
  with_tool(() => {
    expect run_command("diff - new -U0 -j2", input: "a\nc\n").stdout
      .ends_with("--- -\n+++ new\n@@ -1,0 +2 @@\n+x\n")
    expect run_command("diff old - -U0", input: "a\nc\n").stdout.ends_with("@@ -2 +1,0 @@\n-b\n")
    expect run_command("diff - -") == trouble("only one file can be standard input")
  })
}

test "a missing file or a wrong option is trouble" with scenarios {
  with_tool(() => {
    expect run_command("diff old x") == trouble("\"x\": no such file or folder")
    for arguments in ["", "diff old", "diff old new -j 0", "diff old new -U -1"] {
      result = run_command(arguments)
      expect result.exit_code == 2 and result.stdout == ""
    }
  })
}

test "a reader that goes away ends the tool with 141" with scenarios {
  with_tool(() => {
    process = start_command("diff old new")
    process.close_output()
    expect process.wait_for_exit(1m) == 141
  })
}
