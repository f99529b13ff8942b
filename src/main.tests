// These tests run the real main on a simulated computer.
import server/scenarios { CommandResult, run_command, start_command }

const two_shots = "-400 1100 top:40 1.5  # backhand\n400 500 back-left:30 2\n"

fn with_tool(scene: fn()) {
  scenarios.run(main, autostart: false, files: [("drill", two_shots)], scene)
}

fn refusal(message: Str) -> CommandResult {
  CommandResult { exit_code: 2, stderr: "drill-robot: {message}\n" }
}

test "a drill comes from a file or from standard input" with scenarios {
  with_tool(() => {
    from_file = run_command("drill")
    expect from_file.exit_code == 0 and from_file.stdout.contains("2 shots")
    expect run_command("", input: two_shots) == from_file
  })
}

test "nothing runs if the drill is missing, empty or has a mistake" with scenarios {
  with_tool(() => {
    expect run_command("x") == refusal("\"x\": no such file or folder")
    expect run_command("", input: "# to do\n") == refusal("the drill has no shots")
    expect run_command("", input: "0 900 none 1\n0 1400 none 1\n")
      == refusal("line 2: DEPTH must be a whole number of millimeters from 0 to 1370")
  })
}

test "lost output ends the tool with 3" with scenarios {
  with_tool(() => {
    process = start_command("drill")
    process.close_output()
    expect process.wait_for_exit(1m) == 3
  })
}
