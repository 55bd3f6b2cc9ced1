// These tests run the real main on a simulated machine.
import server/scenarios { CommandResult, run_command, start_command }

fn with_tool(scene: fn()) {
  files = [("old", "a\nb\nc\n"), ("new", "a\nx\nc\n")]
  scenarios.run(main, autostart: false, files: files.map(x => (x.0, x.1.bytes)), scene)
}

fn trouble(message: Str) -> CommandResult {
  CommandResult { exit_code: 2, stderr: "giantdiff: {message}\n" }
}

test "diff exits with 1 for a difference, and with 0 for none" with scenarios {
  with_tool(() => {
    expect run_command("diff old new") == CommandResult {
      exit_code: 1,
      stdout: "--- old\n+++ new\n@@ -1,3 +1,3 @@\n a\n-b\n+x\n c\n",
    }

    expect run_command("diff old old") == CommandResult {}
  })
}

test "either file can be standard input, but not both" with scenarios {
  with_tool(() => {
    expect run_command("diff - new -U0 -j2", input: "a\nc\n").stdout
      .ends_with("--- -\n+++ new\n@@ -1,0 +2 @@\n+x\n")
    expect run_command("diff old - -U0", input: "a\nc\n").stdout.ends_with("@@ -2 +1,0 @@\n-b\n")
    expect run_command("diff - -") == trouble("only one file can be standard input")
  })
}

test "a missing file or a wrong option is trouble" with scenarios {
  with_tool(() => {
    expect run_command("diff old x") == trouble("\"x\": no such file or folder")
    for arguments in ["", "diff old", "diff old new -j 0", "diff old new -U -1"] {
      result = run_command(arguments)
      expect result.exit_code == 2 and result.stdout == ""
    }
  })
}

test "a reader that goes away ends the tool with 141" with scenarios {
  with_tool(() => {
    process = start_command("diff old new")
    process.close_output()
    expect process.wait_for_exit(1m) == 141
  })
}
