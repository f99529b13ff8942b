// These tests run the real main on a simulated computer.
import server/scenarios { CommandResult, run_command, start_command }

const two_shots = "-400 1100 top:40 1.5  # backhand\n400 500 back-left:30 2\n"

pub fn with_tool(scene: fn()) {
  scenarios.run(main, autostart: false, files: [("drill", two_shots)], scene)
}

fn refusal(message: Str) -> CommandResult {
  CommandResult { exit_code: 2, stderr: "drill-robot: {message}\n" }
}

// The input and the output are given without their last line's end.
fn expect_output(args: Str, input: Str, output: Str, exit_code: u8) {
  with_tool(() => {
    expect run_command(args, input: "{input}\n")
      == CommandResult { exit_code, stdout: "{output}\n" }
  })
}

test "a drill comes from a file or from standard input" with scenarios {
  with_tool(() => {
    from_file = run_command("drill")
    expect from_file.exit_code == 0 and from_file.stdout.contains("2 shots")
    expect run_command("", input: two_shots) == from_file
  })
}

test "nothing runs if the drill is missing, empty or has a mistake" with scenarios {
  with_tool(() => {
    expect run_command("x") == refusal("\"x\": no such file or folder")
    expect run_command("", input: "# to do\n") == refusal("the drill has no shots")
    expect run_command("", input: "0 900 none 1\n0 1400 none 1\n")
      == refusal("line 2: DEPTH must be a whole number of millimeters from 0 to 1370")
  })
}

test "lost output ends the tool with 3" with scenarios {
  with_tool(() => {
    process = start_command("drill")
    process.close_output()
    expect process.wait_for_exit(1m) == 3
  })
}

test "--help prints the usage, and an unknown option is refused" with scenarios {
  help = """
    usage: drill-robot [options] [FILE]
    Plans a table tennis drill, and runs it on a simulated ball machine.
      FILE               the drill, or standard input if no file is named
      --plan             only print the plan, and don't run the drill
      --max-speed SPEED  let no ball leave faster than this, from 1 to 20 m/s
      -h, --help

    Each line of a drill is blank, or has one of these forms:
      ACROSS DEPTH SPIN INTERVAL      a shot, as in -400 1100 top:40 1.2
      ACROSS DEPTH SPIN INTERVAL ARC  a shot that only goes over on this arc
      rest SECONDS                    add this time to the next ball's
      repeat N                        run the lines up to its end N times, from 1 to 1000
      end                             close the last repeat that's still open
      # COMMENT                       ignored, and may also follow any other line

    ACROSS is millimeters to the player's right, and DEPTH is millimeters past the net.
    SPIN is none, or a kind and its turns per second. The kinds are top, back, left,
    right, top-left, top-right, back-left and back-right.
    INTERVAL is seconds since the last ball, and ARC is low, medium or high.
    """
  expect_output("--help", "", help, exit_code: 0)
  with_tool(() => {
    expect run_command("--fast") == refusal("unknown option --fast (see --help)")
  })
}

test "the help names every kind of spin and every arc" {
  words = drill_help.replace(",", " ").replace(".", " ").words().map(word => "{word}")
  expect drill.SpinKind.all.all(kind => words.has(kind.word))
  expect drill.Arc.all.all(arc => words.has(arc.name))
}

test "lost help ends the tool with 3" with scenarios {
  with_tool(() => {
    process = start_command(each("--help", "-h"))
    process.close_output()
    expect process.wait_for_exit(1m) == 3
  })
}

const sample: [u8] = embed "../drills/mixed.txt"
const sample_output: [u8] = embed "../drills/mixed.out"

test "the sample drill, which has waits and a shot with no setting" with scenarios {
  with_tool(() => {
    expect run_command("", input: sample.utf8_lossy())
      == CommandResult { exit_code: 1, stdout: sample_output.utf8_lossy() }
  })
}

test "--plan prints the same plan and exit code, and stops before the drill" with scenarios {
  with_tool(() => {
    input = each(two_shots, "0 0 none 1\n0 900 none 1\n")
    whole = run_command("", input: input)
    (plan, some(_)) = whole.stdout.cut_text("\nDrill\n") else panic("no drill")
    expect run_command("--plan", input: input) == CommandResult { ..whole, stdout: plan }
  })
}

test "a drill that's too large or has an open repeat is refused" with scenarios {
  with_tool(() => {
    huge = "{"repeat 1000\n".repeat(4)}0 900 top:30 1\n{"end\n".repeat(4)}"
    expect run_command("", input: huge)
      == refusal("a drill with a repeat may come to 100,000 shots at most, counting every round")

    open = "0 900 top:30 1\nrepeat 3\n  repeat 2\n    0 900 back:30 1\n  end\n  rest 20\n"
    expect run_command("", input: open) == refusal("line 2: this repeat has no end")
    expect run_command("", input: "rest 5\n") == refusal("the drill has no shots")
  })
}

test "nothing runs if the speed limit is bad or missing" with scenarios {
  with_tool(() => {
    for speed in ["20.01", "0.99", "0", "-5"] {
      expect run_command("--max-speed {speed} drill")
        == refusal("--max-speed: must be from 1 to 20 meters a second (see --help)")
    }

    for speed in ["7.125", "7,5", "fast", "drill"] {
      expect run_command("--max-speed {speed}", input: two_shots)
        == refusal("--max-speed has to be a number with at most 2 decimal places (see --help)")
    }

    expect run_command("drill --max-speed")
      == refusal("--max-speed needs a value after it: SPEED (see --help)")
    forgotten = run_command("--max-speed --plan drill")
    expect forgotten.exit_code == 2 and forgotten.stdout == ""
    expect forgotten.stderr.contains("--max-speed needs a value")
  })
}

test "nothing runs if the speed limit is given twice, even if the values agree" with scenarios {
  args = each(
    "--max-speed 8 --max-speed 20",
    "--max-speed 20 --max-speed=8",
    "--max-speed bad --max-speed 20",
    "--max-speed=8 --plan --max-speed 8",
    "--max-speed=8 drill --max-speed=20",
  )
  with_tool(() => {
    expect run_command(args, input: "-500 1150 top:30 2\n")
      == refusal("--max-speed was given twice (see --help)")
  })
}

test "a drill may last 100 million years, and not a millisecond more" with scenarios {
  // Each of the 100,000 rounds takes just 1,000 years.
  rests = "rest 4294967.295\n".repeat(7347)
  longest = "repeat 100\nrepeat 1000\n{rests}0 900 none 2475283.635\nend\nend\n"
  with_tool(() => {
    expect run_command("--plan", input: "{longest}rest 1\n").exit_code == 0
    for input in ["rest 0.001\n{longest}", longest.replace(".635", ".636")] {
      expect run_command("", input: input)
        == refusal("the drill would last more than 100 million years")
    }
  })
}
