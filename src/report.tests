import random
import ./court { Spot }
import ./drill { Spin, SpinKind, Turn }
import ./flight { Crossing, Flight }
import ./float_model { plain_flight }
import ./pose { Pose, SpeedLimit }
import ./random_drills

// These records are made by hand, so that every figure in the output can be worked out by hand.
const shot = Shot {
  spot: Spot { across_mm: -100, depth_mm: 900 },
  spin: Spin { kind: :top_left, turns_per_second: 10 },
  interval_ms: 1000,
}

const turn = Turn { shot: 6 }
const shot_pose = Pose { top: 2_400_499, bottom: 1_599_501, pan: -1234, tilt: 9995, roll: -45_000 }

// The ball lands 3 mm to the right of its spot, and 4 mm short.
fn thrown(at_ms: Int, wait_ms: Int) -> Entry {
  crossing = Crossing { clearance: 70_000, hits_net: false }
  landing = Flight { across: -97_000, depth: 896_000, air_ms: 400, crossing }
  throw = Throw { pose: shot_pose, flight: landing, wait_ms, slowest: :feeder }
  Entry { turn, shot, at_ms, outcome: :thrown(throw) }
}

fn skipped(at_ms: Int) -> Entry {
  Entry { turn, shot, at_ms, outcome: :skipped(:out_of_reach) }
}

test "a thrown ball's row, with the shortest wait" {
  expect drill_row(thrown(1001, 1), has_repeat: false)
    == ["7", "1.001", "6.28", "-97", "896", "5", "waited 0.001 s for the feeder"]
}

test "a time is shown in full, however long it is" {
  expect drill_row(thrown(1 << 62, 0), has_repeat: false)[1] == "4611686018427387.904"
}

test summary {
  [thrown(1000, 0)]                => "Threw 1 of 1 shot in 1.000 s. None had to wait.\n"
  [skipped(0)]                     => "Threw 0 of 1 shot in 0.000 s. None had to wait.\n"
  [thrown(1001, 1), skipped(1001)] => "Threw 1 of 2 shots in 1.001 s. 1 had to wait, for 0.001 s in all.\n"
}

fn planned_row(change_ms: Int) -> Text {
  forecast = Forecast { times: 1, change_ms, wait_ms: change_ms - 1000 }
  action = planner.Action.throw(Setting { arc: :high, pose: shot_pose })
  plan_row(7, Row { shot, action, forecast }, has_repeat: false).join(" ")
}

test planned_row {
  1000 => "7 -100 900 top-left:10 high 2400 1600 -1.23 10.00 -45 1.000 -"
  1001 => "7 -100 900 top-left:10 high 2400 1600 -1.23 10.00 -45 1.001 0.001"
}

test "a plan gives the reason for each shot that has no setting" {
  rows =
    Obstacle.all.map(obstacle => Row { shot, action: :skip(obstacle, []), forecast: Forecast {} })
  expect plan_text(Plan { rows, steps: [], close_landings: [], has_repeat: false }).lines()[8..]
    == [
      "",
      "No setting for shot 1: the wheels can't run fast enough for this much spin on any of the three arcs.",
      "No setting for shot 2: none of the three arcs over the net comes down there.",
      "No setting for shot 3: the spot is so near an edge that the ball might miss the table.",
      "No setting for shot 4: the ball would be faster than the speed limit.",
    ]
}

// Short, slow balls and deep, fast ones that need little time between them, and some skipped shots.
fn crowded_shot(edit rng: random.Rng) -> Text {
  (depth_mm, arc) = match rng.below(7) {
    0 => (50, "")
    1..=3 => (240 + rng.below(150), ["high", "medium"][rng.below(2)])
    else => (500 + rng.below(400), ["low", ""][rng.below(2)])
  }

  "{rng.below(601) - 300} {depth_mm} top:{25 + rng.below(10)} {Seconds.units(rng.below(650))} {arc}"
}

// Runs the drill, and returns the least time between the landings of each shot and each one that's
// thrown just before it, by their numbers.
fn least_gaps_ms(plan: Plan) -> Map<(Int, Int), F64> {
  air_ms = plan.rows.map(row => {
    :throw(setting) = row.action else return none
    some(1000.0 * plain_flight(setting.pose.launch()).seconds)
  })

  landings = session.run(plan).filter_map(entry => {
    some((entry.turn.shot + 1, F64(entry.at_ms) + (try air_ms[entry.turn.shot])))
  })

  var gaps = Map<(Int, Int), F64>()
  for i in 1..landings.size {
    edit least = gaps.get_or_insert((landings[i].0, landings[i - 1].0), F64.infinity())
    least = min(least, landings[i].1 - landings[i - 1].1)
  }

  gaps
}

test "a plan ends with just the pairs of balls that land too close, once each and in order" (
  seed: u32,
) {
  set_time_limit(120s)
  var rng = random.new(seed)
  lines = List.filled_by(12, _ => crowded_shot(edit rng))
  max_speed: SpeedLimit? = if rng.below(3) == 0 { 8 } else { none }
  plan = planner.plan(drill.parse(random_drills.with_repeats(lines, edit rng).text()), max_speed)
  printed = plan_text(plan)
  warnings = printed.lines()[first_row + lines.size..].filter(line => not line.is_empty())

  gaps = least_gaps_ms(plan)
  var expected = List<Text>()
  for pair in gaps.keys().sorted() {
    line = "Shot {pair.0} lands less than 0.2 s after shot {pair.1}."

    // Within 5 ms of 0.2 s, it may go either way.
    if gaps[pair] < 195.0 or (gaps[pair] <= 205.0 and warnings.has(line)) { expected.push(line) }
  }

  expect warnings[plan.rows.count(row => row.action is :skip(_, _))..].join("\n")
    == expected.join("\n")
}

test "a skipped shot is told to try just the arcs on which its line is thrown" (seed: u32) {
  var rng = random.new(seed)
  for _ in 0..10 {
    spin = "{SpinKind.all[rng.below(8)].word}:{rng.below(100)}"
    line = "{rng.below(1525) - 762} {rng.below(1371)} {spin} 1"
    max_speed = if rng.below(2) == 0 { some(SpeedLimit.units(400 + rng.below(600))) } else { none }
    thrown_on = ["low", "medium", "high"].filter(arc => {
      session.run(planner.plan(drill.parse("{line} {arc}"), max_speed))[0].outcome is :thrown(_)
    })

    ending: Text = if thrown_on.is_empty() { "" } else { " Try {thrown_on.join(" or ")}." }
    for arc in ["", "low", "medium", "high"] {
      plan = planner.plan(drill.parse("{line} {arc}"), max_speed)
      :skip(obstacle, _) = plan.rows[0].action else continue
      expect plan_text(plan).lines().last()
        == "No setting for shot 1: {obstacle.reason(plan.rows[0].shot.arc)}.{ending}"
    }
  }
}
