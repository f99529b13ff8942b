import ./guesses
import ./pose { SpeedLimit, rpm }
import ./random_drills { once_each, random_shots }
import ./search

fn entries_for(text: Str) -> List<Entry> { run(planner.plan(drill.parse(text))) }

fn times_for(text: Str) -> List<Int> { entries_for(text).map(entry => entry.at_ms) }

test "with time to spare, the balls keep the coach's pace" {
  expect times_for("0 900 top:40 2\n300 500 back:40 1.5\n0 900 none 3") == [2000, 3500, 6500]
}

test "after a wait, the next ball still gets its whole interval" {
  expect times_for("0 900 none 2\n0 900 none 0.1\n0 900 none 1") == [2000, 2400, 3400]
}

test "a ball that's due just as the machine is ready doesn't wait" {
  entries = entries_for("0 900 none 2\n0 900 none 0.4\n0 900 none 0.399")
  expect entries[1].outcome is :thrown(on_time) and on_time.wait_ms == 0
  expect entries[2].outcome is :thrown(late) and late.wait_ms == 1 and late.slowest is :feeder
}

test "the first ball waits for the wheels to spin up" {
  // The slowest arc takes about 1760 rpm: 320 ms at the full rate, 120 to ease in and 20 to settle.
  expect entries_for("0 900 none 0")[0].outcome is :thrown(throw)
    and 455 <= throw.wait_ms <= 470
    and throw.slowest is :wheels
}

test "a skipped shot's interval goes to the next ball, and to no later one" {
  expect times_for("0 900 none 1\n0 0 none 5\n0 900 none 1\n0 900 none 1")
    == [1000, 1000, 7000, 8000]
}

test "a rest is added to the next ball's time, past any skipped shots" {
  expect times_for("rest 3\n0 900 none 1\nrest 2\n0 0 none 5\nrest 0.5\n0 900 none 1\n0 900 none 1")
    == [4000, 4000, 12_500, 13_500]
}

test "the longest intervals add up" {
  expect times_for("0 900 none 4294967.295\n0 900 none 4294967.295") == [4294967295, 8589934590]
}

test "a ball can be due after millions of the longest intervals" {
  step = planner.plan(drill.parse("0 900 none 1")).steps[0]
  :throw(setting) = step.action else panic("no setting")
  var machine = Machine.new()
  throw = throw_ball(edit machine, setting.pose, step.shot.spot, 1 << 62)
  expect throw.wait_ms == 0 and throw.pose == setting.pose
}

test "in a hurried drill, every ball is good and waits as the plan forecast" (seed: u32) {
  shots = random_shots(8, seed, rate_below: 110, shortest_ms: 0, spread_ms: 1500)
  plan = planner.plan(once_each(shots))
  for i, entry in run(plan) {
    if plan.rows[i].action is :skip(_, _) { continue }
    :thrown(throw) = entry.outcome else panic("a planned shot wasn't thrown")
    expect throw.flight.is_good()
    expect (throw.flight.across - entry.shot.spot.across_mm * 1000).abs() <= 10_000
    expect (throw.flight.depth - entry.shot.spot.depth_mm * 1000).abs() <= 25_000

    // The last ball may have left up to a tolerance off its setting, which is a millisecond's move.
    expect (throw.wait_ms - plan.rows[i].forecast.wait_ms).abs() <= 1
  }
}

test "at every limit, a hurried ball is slow enough, and has its spin and its spot" {
  // Each ball leaves as soon as the wheels have settled, so they're still off their setting.
  text = "0 1300 top:60 0\n0 900 back:60 0\n0 600 top:40 0\n0 300 back:40 0"
  for hundredths in 400..=1000 {
    limit = SpeedLimit.units(hundredths)
    for entry in run(planner.plan(drill.parse(text), limit)) {
      :thrown(throw) = entry.outcome else continue
      expect throw.pose.launch().speed <= hundredths * 10_000

      spin = entry.shot.spin
      difference = Int(spin.turns_per_second) * if spin.kind is :back { -80 } else { 80 }
      expect (throw.pose.top - throw.pose.bottom - difference * rpm).abs() <= 8 * rpm
      expect (throw.flight.depth - entry.shot.spot.depth_mm * 1000).abs() <= 25_000
    }
  }
}

test "a ball that would miss from within tolerance waits until it won't" {
  // The solver would refuse this pose, which is a millimeter from the end of the table.
  spot = Spot { across_mm: 0, depth_mm: 1369 }
  goal = search.Goal { across: 0, depth: 1_369_000, clearance: 70_000, twist: 0, roll: 0 }
  target = goal.pose(search.refine(goal, guesses.first_guess(goal, :low)).aim)

  // The last ball was much faster or much higher, so this one is still long when it has settled.
  (last_ball, part) = each(
    (Pose { ..target, top: 6_900_000, bottom: 6_900_000 }, Part.wheels),
    (Pose { ..target, tilt: 55_000 }, Part.head),
  )
  var settled = Machine.after_ball(last_ball)
  settled_ms = settled.change_to(target).ms
  expect fly(settled.pose.launch()).depth > 1_370_000

  var machine = Machine.after_ball(last_ball)
  throw = throw_ball(edit machine, target, spot, due_ms: 0)
  expect throw.flight.is_good() and throw.pose != target
  expect throw.wait_ms > settled_ms and throw.slowest == part
}
