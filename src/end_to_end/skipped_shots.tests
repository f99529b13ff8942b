// A shot with no setting is reported in the plan, keeps its row and passes its time on.
import server/scenarios { run_command }
import ../main { with_tool }
import ./printout { expect_printout }

// The depth is how a test recognizes the shot in a row of the output.
table KnownShot | line: Str            | depth_mm: Int? {
  drive         | "-400 1100 top:40 1" | 1100
  push          | "300 400 back:30 1"  | 400
  hurried       | "0 800 left:20 0"    | 800
  at_the_net    | "0 5 none 1"         | none
}

type KnownShots = List<KnownShot> where 1 <= it.size <= 12

test "each shot has its row in order, and only those reported first are skipped" (shots: KnownShots)
    with scenarios {
  with_tool(() => {
    ran = run_command("", input: shots.map(shot => shot.line).join("\n"))
    expect ran.exit_code == if shots.has(:at_the_net) { 1 } else { 0 }

    (plan, some(drill_part)) = ran.stdout.cut_text("\nDrill\n\n") else panic("no drill")
    rows = drill_part.lines()
    for i, shot in shots {
      row = rows[i + 2]
      cells = row.words().list()
      expect cells[0] == "{i + 1}"
      expect plan.contains("No setting for shot {i + 1}:") == (shot.depth_mm is none)
      expect row.contains("skipped") == (shot.depth_mm is none)
      if shot.depth_mm is some(depth_mm) {
        expect cells[4].to_int() is some(landed) and (landed - depth_mm).abs() <= 25
      }

      // A hurried shot only has time to spare if it gets a skipped shot's.
      if shot is :hurried {
        expect row.contains("waited") == (shots.get(i - 1) != :at_the_net)
      }
    }

    expect rows[shots.size + 2] == ""
  })
}

test "a skipped shot's interval is added to the next ball's" with scenarios {
  input = """
    0 900 top:30 2
    0 1300 top:110 60
    0 900 top:30 1
    """
  printed = expect_printout("skipped_interval", input, exit_code: 1)
  expect printed.drill_column("time") == "2.000 - 63.000"
}

test "skipped shots add their time at the start and in a run, but not at the end" with scenarios {
  input = """
    0 50 none 0.5
    0 900 top:30 0.6
    0 1300 top:110 0.2
    762 900 none 0.2
    0 350 back:35 0.2
    0 50 none 30
    """
  printed = expect_printout("skipped_at_both_ends", input, exit_code: 1)
  expect printed.drill_column("time") == "- 1.100 - - 1.824 -"
  expect printed.summary().starts_with("Threw 2 of 6 shots in 1.824 s.")
}

test "skipped intervals add up to more than the longest one" with scenarios {
  input = """
    0 900 top:100 4294967.295
    0 100 none 4294967.295
    0 900 right:20 0
    """
  printed = expect_printout("skipped_longest_intervals", input, exit_code: 1)
  expect printed.drill_column("time") == "- - 8589934.590"
}

test "a skipped shot comes up in every round, and passes its time to the next" with scenarios {
  input = """
    0 900 top-left:20 1.5
    repeat 2
      -300 900 left:20 0.5 medium
      300 900 right:20 0.6 high
      0 1300 top:110 0.3
    end
    0 400 back:30 0.3
    """
  printed = expect_printout("skipped_in_every_round", input, exit_code: 1)
  expect printed.drill_column("shot") == "1 2 3 4 2 3 4 5"
  expect printed.drill_column("time") == "1.500 2.011 2.611 - 3.411 4.011 - 4.897"
}
