const blind_guess = Aim { drive: 2000 * rpm, pan: 0, tilt: 15 * degree }

pub fn goal_at(
  across_mm: Int,
  depth_mm: Int,
  turns_per_second: Int,
  clearance_mm: Int = 200,
  roll: Angle = 0,
) -> Goal {
  Goal {
    across: across_mm * millimeter,
    depth: depth_mm * millimeter,
    clearance: clearance_mm * millimeter,
    twist: turns_per_second * pose.twist_per_turn,
    roll,
  }
}

test "a search reaches an ordinary goal from a blind guess" {
  goal = goal_at(each(-700, 0), each(300, 1300), each(-60, 0, 60), roll: each(0, 45 * degree))
  attempt = refine(goal, blind_guess)
  expect attempt.is_reached

  flown = fly(goal.pose(attempt.aim).launch())
  expect (flown.across - goal.across).abs() <= 1000 and (flown.depth - goal.depth).abs() <= 1000
  expect flown.crossing is some(crossing) and 199_000 <= crossing.clearance <= 201_000
}

test "a search recovers from a guess that falls short of the net" {
  expect refine(goal_at(0, 900, 0), Aim { drive: 1000 * rpm, pan: 0, tilt: 0 }).is_reached
}

test "a search gives up when the wheels or the head are at their limit" {
  // A ball this low, deep and heavy has to leave at about 16 m/s.
  heavy = goal_at(-700, 1300, 60, clearance_mm: 100)
  too_slow = refine(heavy, blind_guess)
  expect not too_slow.is_reached and heavy.pose(too_slow.aim).top == 6000 * rpm

  too_flat = refine(goal_at(0, 20, 0), blind_guess)
  expect not too_flat.is_reached and too_flat.aim.tilt == 55 * degree
}
