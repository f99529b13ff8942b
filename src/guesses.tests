import ./search { goal_at }

test "the table is as small as its comment says" { expect cells.size * 4 == 588 }

test "on the grid, the first guess only misses by what the cell rounds off" {
  arc = each(Arc.all)
  goal = goal_at(0, each(370, 770), each(-60, 0, 30), arc.clearance_mm)
  flown = flight.fly(goal.pose(first_guess(goal, arc)).launch())
  expect flown.across == 0 and (flown.depth - goal.depth).abs() <= 4 * millimeter
}

test "between the grid's lines, the table saves at least a third of the rounds" {
  var with_table = 0, without_table = 0
  for arc in Arc.all {
    for across_mm in [-500, 0, 200] {
      for depth_mm in [300, 650, 900] {
        for turns_per_second in [-45, 10, 25] {
          goal = goal_at(across_mm, depth_mm, turns_per_second, arc.clearance_mm)
          attempt = search.refine(goal, first_guess(goal, arc))
          expect attempt.is_reached and attempt.rounds <= 4
          with_table += attempt.rounds
          without_table += search.refine(goal, Aim {
            drive: 2000 * rpm,
            pan: 0,
            tilt: 15 * degree,
          }).rounds
        }
      }
    }
  }

  expect with_table * 3 <= without_table * 2
}
