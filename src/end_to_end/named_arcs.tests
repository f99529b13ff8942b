// A shot that names its arc is thrown on that one, or else skipped with the arcs that would work.
import server/scenarios
import ./printout { expect_printout }

test "a shot is thrown on the arc that it names or skipped, and no time is lost" with scenarios {
  input = """
    0 900 top:30 2 high
    0 900 back:30 0.5 low
    0 1300 top:70 1 low
    rest 0.25
    0 1300 top:70 1
    0 130 none 1 high
    0 130 none 1 low
    762 900 none 1 medium
    rest 10
    """
  printed = expect_printout("named_arcs", input, exit_code: 1)
  expect printed.plan_column("arc") == "high low - high - low -"
  expect printed.drill_column("time") == "2.000 2.671 - 4.921 - 6.921 -"
}

test "a shot that's skipped on its arc says which others would work" with scenarios {
  input = """
    -400 1100 top:40 1.2 low
    0 200 none 1 high
    0 140 none 1 high
    0 50 none 1 low
    0 900 none 1
    """
  printed = expect_printout("arcs_to_try", input, exit_code: 1)
  expect advice_in(printed) == ["medium or high.", "low or medium.", "low.", ""]
}

test "the arcs to try keep to the speed limit, whatever the reason for the skip" with scenarios {
  input = """
    -500 1150 top:30 2 low
    -400 1100 top:40 2 low
    500 1200 top:60 2 low
    0 900 none 2 low
    500 1200 top:60 2
    """
  printed =
    expect_printout("arcs_to_try_under_limit", input, args: "--plan --max-speed 8", exit_code: 1)
  expect advice_in(printed) == ["high.", "high.", "", "medium or high.", ""]
}

fn advice_in(printed: printout.Printout) -> List<Text> {
  printed.warnings().map(warning => warning.cut_text(" Try ").1 else "")
}
