// These tests run the real main on a simulated machine.
import server/scenarios { CommandResult, run_command }

fn with_tool(scene: fn()) {
  scenarios.run(main, autostart: false, files: [("in", "aazzma")], scene)
}

test "lists the edges of a file or of standard input" with scenarios {
  with_tool(() => {
    listed = CommandResult { stdout: "1 2 active\n3 5 idle\n" }
    expect run_command("in --low 100 --high 120") == listed
    expect run_command("- --low 100 --high 120", input: "aazzma") == listed
  })
}

test "refuses a missing file and thresholds that overlap" with scenarios {
  with_tool(() => {
    expect run_command("x")
      == CommandResult { exit_code: 2, stderr: "portjudge: \"x\": no such file or folder\n" }
    expect run_command("in --low 160").stderr.contains("--low must be below --high")
  })
}
