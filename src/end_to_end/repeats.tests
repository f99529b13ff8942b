// A repeat's lines have one row each in the plan, and come up in every round of the drill.
import server/scenarios
import ./printout { expect_printout }

test "sets of rounds, with rests between them" with scenarios {
  input = """
    rest 3
    repeat 2  # sets
      repeat 2
        -500 1150 top:30 0.85
        -500 1150 top:30 0.85
         550 1150 top:30 0.85 medium
      end
      rest 30
    end
    """
  printed = expect_printout("sets_of_rounds", input)
  expect printed.drill_column("round") == "1.1 1.1 1.1 1.2 1.2 1.2 2.1 2.1 2.1 2.2 2.2 2.2"
  expect printed.drill_column("time").contains("8.100 38.950")
}

test "a row shows its longest change and wait, which may come from the round before"
    with scenarios {
  input = """
    repeat 3
    0 400 back:30 0.7
    500 1150 top:40 0.9
    -500 1150 top:40 0.9
    end
    """
  printed = expect_printout("longest_wait", input)

  // The first shot only waits in the later rounds.
  expect printed.plan_column("change") == "0.829 0.894 0.400"
  expect printed.plan_column("wait") == "0.129 - -"
}

test "a drill may come to 100,000 shots" with scenarios {
  input = """
    repeat 100
      repeat 1000
        0 900 top:30 0.5
      end
      rest 20
    end
    """
  printed = expect_printout("most_shots", input, args: "--plan")
  expect printed.plan_column("times") == "100000"
}

test "a repeat that's too quick for the feeder waits in every round" with scenarios {
  input = """
    0 900 top:20 2
    repeat 11
      300 600 top:20 0.3
    end
    """
  printed = expect_printout("waits_in_every_round", input)
  expect printed.summary() == "Threw 12 of 12 shots in 6.400 s. 11 had to wait, for 1.100 s in all."
}

test "a shot shows its round of each repeat that it's in, up to four deep" with scenarios {
  input = """
    repeat 2
     repeat 1
      repeat 2
       repeat 1
        -400 800 back:20 1.5
       end
      end
      400 800 back:20 1 high
     end
     rest 5
    end
    """
  printed = expect_printout("four_deep", input)
  expect printed.drill_column("round") == "1.1.1.1 1.1.2.1 1.1 2.1.1.1 2.1.2.1 2.1"
}
