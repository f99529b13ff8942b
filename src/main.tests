// These tests run the real main on a simulated computer.
import server/scenarios { CommandResult, run_command, start_command }

const two_shots = "-400 1100 top:40 1.5  # backhand\n400 500 back-left:30 2\n"

fn with_tool(scene: fn()) {
  scenarios.run(main, autostart: false, files: [("drill", two_shots)], scene)
}

fn refusal(message: Str) -> CommandResult {
  CommandResult { exit_code: 2, stderr: "drill-robot: {message}\n" }
}

test "a drill comes from a file or from standard input" with scenarios {
  with_tool(() => {
    from_file = run_command("drill")
    expect from_file.exit_code == 0 and from_file.stdout.contains("2 shots")
    expect run_command("", input: two_shots) == from_file
  })
}

test "nothing runs if the drill is missing, empty or has a mistake" with scenarios {
  with_tool(() => {
    expect run_command("x") == refusal("\"x\": no such file or folder")
    expect run_command("", input: "# to do\n") == refusal("the drill has no shots")
    expect run_command("", input: "0 900 none 1\n0 1400 none 1\n")
      == refusal("line 2: DEPTH must be a whole number of millimeters from 0 to 1370")
  })
}

test "lost output ends the tool with 3" with scenarios {
  with_tool(() => {
    process = start_command("drill")
    process.close_output()
    expect process.wait_for_exit(1m) == 3
  })
}

const sample: [u8] = embed "../drills/mixed.txt"
const sample_output: [u8] = embed "../drills/mixed.out"

test "the sample drill, which has waits and a shot with no setting" with scenarios {
  with_tool(() => {
    expect run_command("", input: sample.utf8_lossy())
      == CommandResult { exit_code: 1, stdout: sample_output.utf8_lossy() }
  })
}

test "--plan prints the same plan and exit code, and stops before the drill" with scenarios {
  with_tool(() => {
    input = each(two_shots, "0 0 none 1\n0 900 none 1\n")
    whole = run_command("", input: input)
    (plan, some(_)) = whole.stdout.cut_text("\nDrill\n") else panic("no drill")
    expect run_command("--plan", input: input) == CommandResult { ..whole, stdout: plan }
  })
}

// The depth is how a test recognizes the shot in a row of the output.
table Sample | line: Str            | depth_mm: Int? {
  drive      | "-400 1100 top:40 1" | 1100
  push       | "300 400 back:30 1"  | 400
  hurried    | "0 800 left:20 0"    | 800
  at_the_net | "0 5 none 1"         | none
}

type Samples = List<Sample> where 1 <= it.size <= 12

test "each shot has its row in order, and only those reported first are skipped" (samples: Samples)
    with scenarios {
  with_tool(() => {
    ran = run_command("", input: samples.map(shot => shot.line).join("\n"))
    expect ran.exit_code == if samples.has(:at_the_net) { 1 } else { 0 }

    (plan, some(drill_part)) = ran.stdout.cut_text("\nDrill\n\n") else panic("no drill")
    rows = drill_part.lines()
    for i, shot in samples {
      row = rows[i + 2]
      cells = row.words().list()
      expect cells[0] == "{i + 1}"
      expect plan.contains("No setting for shot {i + 1}:") == (shot.depth_mm is none)
      expect row.contains("skipped") == (shot.depth_mm is none)
      if shot.depth_mm is some(depth_mm) {
        expect cells[4].to_int() is some(landed) and (landed - depth_mm).abs() <= 25
      }

      if shot is :hurried { expect row.contains("waited") }
    }

    expect rows[samples.size + 2] == ""
  })
}
