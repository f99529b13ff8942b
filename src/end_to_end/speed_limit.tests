// With --max-speed, a fast shot is slowed or skipped. Bad limits are in refusals.tests.
import server/scenarios { run_command }
import ../main { with_tool }
import ./printout { expect_printout }

test "a shot that would be too fast goes over on a slower arc" with scenarios {
  input = """
    -500 1150 top:30 2
    0 900 none 2
    """
  printed = expect_printout("slower_arc", input, args: "--max-speed 10")
  expect printed.plan_column("arc") == "medium low"
  expect printed.drill_column("speed") == "9.53 8.61"
}

test "a ball is slowed even if that adds a wait" with scenarios {
  input = """
    -300 700 top-right:30 2
    300 1000 left:30 0.6
    """
  printed = expect_printout("slowed_with_wait", input, args: "--max-speed 7")
  expect printed.drill_column("speed") == "6.12 6.08"
  expect printed.plan_column("wait") == "- 0.012"
}

test "a shot with no setting that's slow enough is skipped in every round" with scenarios {
  input = """
    rest 3
    repeat 2
      -500 1150 top:30 1.2
       500 1200 top:60 1.2
         0  900 none   1.2
    end
    """
  printed = expect_printout("too_fast_in_every_round", input, args: "--max-speed 8", exit_code: 1)
  expect printed.drill_column("speed") == "7.62 - 6.54 7.62 - 6.54"
}

test "the limit allows for the wheels' tolerance" with scenarios {
  input = "-500 1150 top:30 2"
  printed = expect_printout("just_too_fast", input, args: "--max-speed 7.63", exit_code: 1)
  expect printed.warnings()
    == ["No setting for shot 1: the ball would be faster than the speed limit."]
}

test "a hundredth more is enough, and --plan takes the limit too" with scenarios {
  input = "-500 1150 top:30 2"
  printed = expect_printout("just_slow_enough", input, args: "--plan --max-speed 7.64")
  expect printed.plan_column("arc") == "high"
}

test "a shot with no setting even without the limit keeps its reason" with scenarios {
  input = """
    0 350 back:35 2
    0 1300 top:110 1
    0 20 none 1
    0 900 none 1
    """
  printed = expect_printout("reasons_under_limit", input, args: "--max-speed 4", exit_code: 1)
  expect printed.warnings().map(warning => warning.contains("speed limit")) == [false, false, true]
}

test "the limit is from 1 to 20, and is written like an interval" with scenarios {
  with_tool(() => {
    expect run_command("--max-speed 20 drill") == run_command("drill")
    expect run_command("--max-speed 1 drill").stdout.contains("Threw 0 of 2 shots")
    for speed in ["8.", "08", "+8", "8.000"] {
      expect run_command("--max-speed {speed} drill") == run_command("--max-speed 8 drill")
    }
  })
}

test "shortcuts, arcs to try and close landings all work under a limit" with scenarios {
  input = """
    -200 1000 top-left:25 2
    -200 1000 left:25 0.6
    200 1000 right:25 0.6
    0 1000 top:25 0.2 low
    0 300 top:30 2 high
    0 550 top:30 0.4 low
    """
  printed =
    expect_printout("warnings_under_limit", input, args: "--max-speed=7.120 --plan", exit_code: 1)
  expect printed.plan_column("roll") == "-45 -90 -90 - 0 0"
  expect printed.warnings() == [
    "No setting for shot 4: the ball would be faster than the speed limit. Try high.",
    "Shot 6 lands less than 0.2 s after shot 5.",
  ]
}
