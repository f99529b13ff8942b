// The records here are made by hand, so that every figure in the output can be worked out by hand.
import ./court { Spot }
import ./drill { Spin, Turn }
import ./flight { Crossing, Flight }
import ./pose { Pose }

const shot = Shot {
  spot: Spot { across_mm: -100, depth_mm: 900 },
  spin: Spin { kind: :top_left, turns_per_second: 10 },
  interval_ms: 1000,
}

const turn = Turn { shot: 6 }
const shot_pose = Pose { top: 2_400_499, bottom: 1_599_501, pan: -1234, tilt: 9995, roll: -45_000 }

// The ball lands 3 mm to the right of its spot, and 4 mm short.
fn thrown(at_ms: Int, wait_ms: Int) -> Entry {
  crossing = Crossing { clearance: 70_000, hits_net: false }
  landing = Flight { across: -97_000, depth: 896_000, crossing }
  throw = Throw { pose: shot_pose, flight: landing, wait_ms, slowest: :feeder }
  Entry { turn, shot, at_ms, outcome: :thrown(throw) }
}

fn skipped(at_ms: Int) -> Entry {
  Entry { turn, shot, at_ms, outcome: :skipped(:out_of_reach) }
}

test "a thrown ball's row, with the shortest wait" {
  expect drill_row(thrown(1001, 1), has_repeat: false)
    == ["7", "1.001", "6.28", "-97", "896", "5", "waited 0.001 s for the feeder"]
}

test "a time is shown in full, however long it is" {
  expect drill_row(thrown(1 << 62, 0), has_repeat: false)[1] == "4611686018427387.904"
}

test summary {
  [thrown(1000, 0)]                => "Threw 1 of 1 shot in 1.000 s. None had to wait.\n"
  [skipped(0)]                     => "Threw 0 of 1 shot in 0.000 s. None had to wait.\n"
  [thrown(1001, 1), skipped(1001)] => "Threw 1 of 2 shots in 1.001 s. 1 had to wait, for 0.001 s in all.\n"
}

fn planned_row(change_ms: Int) -> Text {
  forecast = Forecast { times: 1, change_ms, wait_ms: change_ms - 1000 }
  action = planner.Action.throw(Setting { arc: :high, pose: shot_pose })
  plan_row(7, Row { shot, action, forecast }, has_repeat: false).join(" ")
}

test planned_row {
  1000 => "7 -100 900 top-left:10 high 2400 1600 -1.23 10.00 -45 1.000 -"
  1001 => "7 -100 900 top-left:10 high 2400 1600 -1.23 10.00 -45 1.001 0.001"
}

test "a plan gives the reason for each shot that has no setting" {
  rows = Obstacle.all.map(obstacle => Row { shot, action: :skip(obstacle), forecast: Forecast {} })
  expect plan_text(Plan { rows, steps: [] }).lines()[8..] == [
    "",
    "No setting for shot 1: the wheels can't run fast enough for this much spin on any of the three arcs.",
    "No setting for shot 2: none of the three arcs over the net comes down there.",
    "No setting for shot 3: the spot is so near an edge that the ball might miss the table.",
    "No setting for shot 4: the ball would be faster than the speed limit.",
  ]
}
