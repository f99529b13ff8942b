// These tests run the real main on a simulated computer. They cover its input, its help and its
// output as a whole, and end_to_end/ has a file for each other subject.
import server/scenarios { CommandResult, run_command, start_command }
import ./end_to_end/printout { saved_printout }

pub const two_shots = "-400 1100 top:40 1.5  # backhand\n400 500 back-left:30 2\n"

// Runs a scene on a computer that has `two_shots` in a file named drill.
pub fn with_tool(scene: fn()) {
  scenarios.run(main, autostart: false, files: [("drill", two_shots)], scene)
}

test "a drill comes from a file or from standard input" with scenarios {
  with_tool(() => {
    from_file = run_command("drill")
    expect from_file.exit_code == 0 and from_file.stdout.contains("2 shots")
    expect run_command("", input: two_shots) == from_file
  })
}

test "a file may have a byte-order mark, tabs, CR LF and no end to its last line" with scenarios {
  text = "\u{feff}# saved on Windows\r\n\r\n"
    + "\t-300\t400\tback-right:25\t1.5 # short\r\n"
    + "  300 1000 left:0 1.25\r\n"
    + "0 700 top-right:20 2"
  scenarios.run(main, autostart: false, files: [("drills/serve.txt", text)], () => {
    expect run_command("drills/serve.txt")
      == CommandResult { stdout: saved_printout("saved_on_windows") }
  })
}

test "--help prints the usage" with scenarios {
  help = """
    usage: drill-robot [options] [FILE]
    Plans a table tennis drill, and runs it on a simulated ball machine.
      FILE               the drill, or standard input if no file is named
      --plan             only print the plan, and don't run the drill
      --max-speed SPEED  let no ball leave faster than this, from 1 to 20 m/s
      -h, --help

    Each line of a drill is blank, or has one of these forms:
      ACROSS DEPTH SPIN INTERVAL      a shot, as in -400 1100 top:40 1.2
      ACROSS DEPTH SPIN INTERVAL ARC  a shot that only goes over on this arc
      rest SECONDS                    add this time to the next ball's
      repeat N                        run the lines up to its end N times, from 1 to 1000
      end                             close the last repeat that's still open
      # COMMENT                       ignored, and may also follow any other line

    ACROSS is millimeters to the player's right, and DEPTH is millimeters past the net.
    SPIN is none, or a kind and its turns per second. The kinds are top, back, left,
    right, top-left, top-right, back-left and back-right.
    INTERVAL is seconds since the last ball, and ARC is low, medium or high.
    """
  with_tool(() => {
    expect run_command("--help") == CommandResult { stdout: "{help}\n" }
  })
}

test "the help names every kind of spin and every arc" {
  words = drill_help.replace(",", " ").replace(".", " ").words().map(word => "{word}")
  expect drill.SpinKind.all.all(kind => words.has(kind.word))
  expect drill.Arc.all.all(arc => words.has(arc.name))
}

const readme: [u8] = embed "../README.md"
const first_drill: [u8] = embed "../drills/first.txt"

// Returns some lines as README.md shows them, with a blank line on each side.
fn as_block(text: Str) -> Text {
  "\n\n{text.lines().map(line => if line.is_empty() { "\n" } else { "    {line}\n" }).join("")}\n"
}

test "README.md's example runs as shown" with scenarios {
  scenarios.run(main, autostart: false, files: [("drills/first.txt", first_drill)], () => {
    ran = run_command("drills/first.txt")
    expect ran.exit_code == 0 and ran.stderr == ""
    expect readme.contains(as_block(first_drill.utf8_lossy()))
    expect readme.contains("It prints this:{as_block(ran.stdout)}The first table")
  })
}

const sample: [u8] = embed "../drills/mixed.txt"
const sample_output: [u8] = embed "../drills/mixed.out"

test "the sample drill, which has waits and a shot with no setting" with scenarios {
  with_tool(() => {
    expect run_command("", input: sample.utf8_lossy())
      == CommandResult { exit_code: 1, stdout: sample_output.utf8_lossy() }
  })
}

test "--plan prints the same plan and exit code, and stops before the drill" with scenarios {
  with_tool(() => {
    input = each(two_shots, "0 0 none 1\n0 900 none 1\n")
    whole = run_command("", input: input)
    (plan, some(_)) = whole.stdout.cut_text("\nDrill\n") else panic("no drill")
    expect run_command("--plan", input: input) == CommandResult { ..whole, stdout: plan }
  })
}

test "lost output ends the tool with 3" with scenarios {
  with_tool(() => {
    process = start_command("drill")
    process.close_output()
    expect process.wait_for_exit(1m) == 3
  })
}

test "lost help ends the tool with 3" with scenarios {
  with_tool(() => {
    process = start_command(each("--help", "-h"))
    process.close_output()
    expect process.wait_for_exit(1m) == 3
  })
}
