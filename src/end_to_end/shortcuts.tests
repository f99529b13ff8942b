// A shortcut throws the same ball from another roll of the head, when that saves a wait.
import server/scenarios
import ./printout { expect_printout }

test "left and right in turn swap the wheels, and don't roll the head" with scenarios {
  input = """
    0 900 left:20 2
    0 900 right:20 1
    0 900 left:20 1
    """
  printed = expect_printout("swapped_wheels", input)
  expect printed.plan_column("top") == "3544 1944 3544"
  expect printed.plan_column("bottom") == "1944 3544 1944"
  expect printed.plan_column("roll") == "-90 -90 -90"
}

test "a shortcut that gains nothing isn't taken" with scenarios {
  input = """
    0 900 left:20 2
    0 900 right:20 2
    0 900 none 2
    0 900 left:20 2
    """
  printed = expect_printout("no_shortcut", input, args: "--plan")
  expect printed.plan_column("roll") == "-90 90 0 -90"
}

test "a ball with no spin rolls only as far from 0 as it must" with scenarios {
  input = """
    0 900 left:20 2
    0 900 none 0.6
    0 900 left:20 0.6
    """
  printed = expect_printout("least_roll", input)
  expect printed.plan_column("roll") == "-90 -45 -90"
}

test "the head stays rolled through right, none and left" with scenarios {
  input = """
    -300 500 right:15 2
    -300 500 none 0.45
    300 500 left:15 0.5
    300 500 none 0.45
    0 500 back-left:15 0.7
    """
  printed = expect_printout("head_stays_rolled", input)
  expect printed.plan_column("roll") == "90 90 90 90 45"
}

test "arcs, shortcuts and a skipped shot's time are planned together" with scenarios {
  input = """
    0 900 left:20 2
    0 50 none 1
    0 900 right:20 1
    0 900 left:20 0.4
    0 900 top-left:20 0.6
    """
  printed = expect_printout("shortcuts_and_arcs", input, args: "--plan", exit_code: 1)
  expect printed.plan_column("arc") == "low - medium high low"
  expect printed.plan_column("roll") == "-90 - -90 -90 -45"
}

test "a repeat's shortcuts are planned with the shots around it" with scenarios {
  input = """
    rest 2
    400 1100 top:40 0.5
    repeat 50
      400 1100 none 0.7
      400 1100 left:40 0.5
      -400 500 right:20 0.7
    end
    400 1100 left:40 0.8
    """
  printed = expect_printout("shortcuts_in_repeat", input, args: "--plan")
  expect printed.plan_column("roll") == "0 -90 -90 -90 -90"
}
