// The plan warns of each ball that lands less than 0.2 s after the last.
import server/scenarios
import ./printout { expect_printout }

test "the plan warns of a ball that lands too soon, and the drill still runs" with scenarios {
  input = """
    0 300 top:30 2 high
    0 700 top:30 0.5 low
    """
  printed = expect_printout("close_landing", input)
  expect printed.warnings() == ["Shot 2 lands less than 0.2 s after shot 1."]
  expect printed.drill_column("time") == "2.000 2.500"
}

test "a longer interval, a rest or a wait can keep two landings apart" with scenarios {
  input = """
    0 300 top:30 2 high
    0 700 top:30 0.545 low
    0 300 top:30 2 high
    0 700 top:30 0.57 low
    0 300 top:30 2 high
    rest 0.1
    0 700 top:30 0.5 low
    0 300 top:30 2 high
    0 1150 top:30 0.4 low
    """
  printed = expect_printout("landings_kept_apart", input, args: "--plan")
  expect printed.warnings() == ["Shot 2 lands less than 0.2 s after shot 1."]
}

test "a pair of balls gets one warning, across rounds and past skipped shots" with scenarios {
  input = """
    0 300 top:30 2 high
    repeat 3
      0 50 none 0.2
      0 700 top:30 0.3 low
      100 300 top:30 1 high
    end
    """
  printed = expect_printout("close_landings_in_repeat", input, exit_code: 1)
  expect printed.warnings()[1..]
    == ["Shot 3 lands less than 0.2 s after shot 1.", "Shot 3 lands less than 0.2 s after shot 4."]
}
