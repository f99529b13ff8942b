import random
import ./court { Spot }
import ./drill { Spin, SpinKind }
import ./guesses { Arc }

fn arcs_for(text: Str) -> List<Arc?> {
  plan(drill.parse(text)).map(step => {
    if step.action is :throw(setting, _) { some(setting.arc) } else { none }
  })
}

test "with time to spare, every ball takes the lowest arc" {
  expect arcs_for("0 800 top:40 2\n0 800 back:40 2\n0 800 top:40 2") == [:low, :low, :low]
}

test "in a hurry, topspin is thrown higher so that the top wheel has less to change" {
  expect arcs_for("0 800 back:40 2\n0 800 top:40 0.9\n0 800 back:40 0.9") == [:low, :medium, :low]
}

test "a shot with no setting keeps its place, and the others are planned around it" {
  expect arcs_for("0 0 none 1\n0 800 back:40 2\n0 0 none 9\n0 800 top:40 0.9\n0 0 none 1")
    == [none, :low, none, :medium, none]
  expect arcs_for("0 0 none 1") == [none]
  expect plan([]).is_empty()
}

// The total wait and the total height of the arcs, if these shots are thrown with these settings.
fn cost_of(throws: [(Shot, Setting)]) -> (Int, Int) {
  var machine = Machine.new(), wait_ms = 0, height = 0
  for (shot, setting) in throws {
    wait_ms += max(0, machine.change_to(setting.pose).ms - Int(shot.interval_ms))
    height += setting.arc.clearance_mm
    machine = Machine.after_ball(setting.pose)
  }

  (wait_ms, height)
}

// Tries every combination of settings.
fn lowest_cost(so_far: List<(Shot, Setting)>, rest: [Shot]) -> (Int, Int) {
  shot = rest.first() else return cost_of(so_far)
  :found(settings) = solver.solve(shot.spot, shot.spin) else return lowest_cost(so_far, rest[1..])
  costs = settings.map(setting => lowest_cost(so_far + [(shot, setting)], rest[1..]))
  costs.min() else panic("no settings")
}

test "no other choice of arcs waits less, or waits as little and is lower" (seed: u32) {
  var rng = random.new(seed)
  shots = List.filled_by(4, _ => Shot {
    spot: Spot { across_mm: rng.below(1525) - 762, depth_mm: rng.below(1371) },
    spin: Spin { kind: SpinKind.all[rng.below(8)], turns_per_second: u16(rng.below(80)) },
    interval_ms: u32(400 + rng.below(900)),
  })

  throws = plan(shots).filter_map(step => {
    if step.action is :throw(setting, _) { some((step.shot, setting)) } else { none }
  })

  expect cost_of(throws) == lowest_cost([], shots)
}
