// Runs the real main on a simulated machine, for the tests.
import server/scenarios { CommandResult }
import ./main

pub fn with_tool(scene: fn()) {
  files = [("old", "a\nb\nc\n"), ("new", "a\nx\nc\n")]
  scenarios.run(main.main, autostart: false, files: files.map(x => (x.0, x.1.bytes)), scene)
}

pub fn trouble(message: Str) -> CommandResult {
  CommandResult { exit_code: 2, stderr: "giantdiff: {message}\n" }
}
