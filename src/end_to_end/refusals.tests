// A bad drill or a bad option ends the tool with 2 and a message, and nothing runs.
import server/scenarios { CommandResult, run_command }
import ../main { two_shots, with_tool }

fn refusal(message: Str) -> CommandResult {
  CommandResult { exit_code: 2, stderr: "drill-robot: {message}\n" }
}

test "nothing runs if the drill is missing, empty or has a mistake" with scenarios {
  with_tool(() => {
    expect run_command("x") == refusal("\"x\": no such file or folder")
    expect run_command("", input: "# to do\n") == refusal("the drill has no shots")
    expect run_command("", input: "0 900 none 1\n0 1400 none 1\n")
      == refusal("line 2: DEPTH must be a whole number of millimeters from 0 to 1370")
  })
}

test "the first mistake is reported, with its line's number" with scenarios {
  with_tool(() => {
    expect run_command("--plan", input: "# warm-up\n\n0 900 top 40 1\n763 900 none 1\nend\n")
      == refusal("line 3: expected ACROSS DEPTH SPIN INTERVAL, as in -400 1100 top:40 1.2")
  })
}

test "a CR in a comment is refused, since it could hide a shot" with scenarios {
  with_tool(() => {
    expect run_command("", input: "0 900 none 1\n0 800 none 1 # second\r0 700 none 1\n") == refusal(
      "line 2: lines must end with LF or CR LF, and not with CR alone or another line break"
    )
  })
}

test "a repeat that's five deep is refused" with scenarios {
  with_tool(() => {
    input = "{"repeat 2\n".repeat(4)}repeat 1\n0 900 none 1\n{"end\n".repeat(5)}"
    expect run_command("", input: input) == refusal("line 5: repeats may only nest four deep")
  })
}

test "a drill that's too large or has an open repeat is refused" with scenarios {
  with_tool(() => {
    huge = "{"repeat 1000\n".repeat(4)}0 900 top:30 1\n{"end\n".repeat(4)}"
    expect run_command("", input: huge)
      == refusal("a drill with a repeat may come to 100,000 shots at most, counting every round")

    open = "0 900 top:30 1\nrepeat 3\n  repeat 2\n    0 900 back:30 1\n  end\n  rest 20\n"
    expect run_command("", input: open) == refusal("line 2: this repeat has no end")
    expect run_command("", input: "rest 5\n") == refusal("the drill has no shots")
  })
}

test "a drill may last 100 million years, and not a millisecond more" with scenarios {
  // Each of the 100,000 rounds takes just 1,000 years.
  rests = "rest 4294967.295\n".repeat(7347)
  longest = "repeat 100\nrepeat 1000\n{rests}0 900 none 2475283.635\nend\nend\n"
  with_tool(() => {
    expect run_command("--plan", input: "{longest}rest 1\n").exit_code == 0
    for input in ["rest 0.001\n{longest}", longest.replace(".635", ".636")] {
      expect run_command("", input: input)
        == refusal("the drill would last more than 100 million years")
    }
  })
}

test "an unknown option is refused" with scenarios {
  with_tool(() => {
    expect run_command("--fast") == refusal("unknown option --fast (see --help)")
  })
}

test "nothing runs if the speed limit is bad or missing" with scenarios {
  with_tool(() => {
    for speed in ["20.01", "0.99", "0", "-5"] {
      expect run_command("--max-speed {speed} drill")
        == refusal("--max-speed: must be from 1 to 20 meters a second (see --help)")
    }

    for speed in ["7.125", "7,5", "fast", "drill"] {
      expect run_command("--max-speed {speed}", input: two_shots)
        == refusal("--max-speed has to be a number with at most 2 decimal places (see --help)")
    }

    expect run_command("drill --max-speed")
      == refusal("--max-speed needs a value after it: SPEED (see --help)")
    forgotten = run_command("--max-speed --plan drill")
    expect forgotten.exit_code == 2 and forgotten.stdout == ""
    expect forgotten.stderr.contains("--max-speed needs a value")
  })
}

test "nothing runs if the speed limit is given twice, even if the values agree" with scenarios {
  args = each(
    "--max-speed 8 --max-speed 20",
    "--max-speed 20 --max-speed=8",
    "--max-speed bad --max-speed 20",
    "--max-speed=8 --plan --max-speed 8",
    "--max-speed=8 drill --max-speed=20",
  )
  with_tool(() => {
    expect run_command(args, input: "-500 1150 top:30 2\n")
      == refusal("--max-speed was given twice (see --help)")
  })
}
