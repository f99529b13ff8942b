// Runs a planned drill on the simulated machine.

import ./court { Spot }
import ./drill { Shot, Turn }
import ./flight { Flight, fly, is_in_play, millimeter }
import ./machine { Machine, Millis, Part, holdup_at, is_within_tolerance }
import ./motion { pose_at }
import ./planner { Plan, Step }
import ./pose { Pose }
import ./solver { Obstacle }

// A ball isn't let go while it would land farther than this from its spot.
const max_across_error = 10 * millimeter
const max_depth_error = 25 * millimeter

// The pose is the one that the machine really had, which may be a little off its target.
pub data Throw { pose: Pose, flight: Flight, wait_ms: Int, slowest: Part }

pub type Outcome = thrown(Throw) | skipped(Obstacle)

// The time is from the start of the drill. A shot that's skipped has the last ball's.
pub data Entry { turn: Turn, shot: Shot, at_ms: Int, outcome: Outcome }

// Whether an entry is a true account of a step that began at this time, and after this ball.
spec fn carries_out(entry: Entry, step: Step, start_ms: Int, last_ball: Pose?) -> Bool {
  entry.turn == step.turn and entry.shot == step.shot and match step.action {
    :throw(setting) => entry.outcome is :thrown(throw)
      and is_true_throw(throw, last_ball, setting.pose, step.shot.spot, step.due_ms)
      and entry.at_ms == start_ms + step.due_ms + throw.wait_ms
    :skip(obstacle, _) => entry.outcome == :skipped(obstacle) and entry.at_ms == start_ms
  }
}

// Whether a machine that ran for just the due time and the wait had settled, and threw this ball.
spec fn is_true_throw(
  throw: Throw,
  last_ball: Pose?,
  target: Pose,
  spot: Spot,
  due_ms: Int,
) -> Bool {
  opaque

  ms = due_ms + throw.wait_ms
  throw.wait_ms >= 0
    and throw.pose == pose_at(last_ball, target, ms)
    and throw.flight == fly(throw.pose.launch())
    and is_within_tolerance(throw.pose, target)
    and holdup_at(last_ball, target, ms) is none
    and if throw.wait_ms > 0 {
      had_to_wait(last_ball, target, spot, due_ms, ms, throw.slowest)
    }
}

// Whether a ball couldn't have left any sooner once it was due, and this part was the last reason.
spec fn had_to_wait(
  last_ball: Pose?,
  target: Pose,
  spot: Spot,
  due_ms: Int,
  ms: Int,
  slowest: Part,
) -> Bool {
  slowest == part_to_blame(last_ball, target, ms - 1) and every earlier in due_ms..ms {
    holdup_at(last_ball, target, earlier) is not none
      or would_miss(pose_at(last_ball, target, earlier), spot)
  }
}

// That's the part that isn't ready, or else the one that's still a little off its target.
spec fn part_to_blame(last_ball: Pose?, target: Pose, ms: Int) -> Part {
  if holdup_at(last_ball, target, ms) is some(part) { return part }
  pose = pose_at(last_ball, target, ms)
  if pose.top == target.top and pose.bottom == target.bottom { :head } else { :wheels }
}

spec fn would_miss(pose: Pose, spot: Spot) -> Bool { not lands_near(fly(pose.launch()), spot) }

// Whether a ball clears the net and lands on the table, within 10 mm across and 25 mm in depth of
// its spot.
pub spec fn lands_near(flown: Flight, spot: Spot) -> Bool {
  is_in_play(flown)
    and -10_000 <= flown.across - spot.across_mm * 1000 <= 10_000
    and -25_000 <= flown.depth - spot.depth_mm * 1000 <= 25_000
}

// The pose of the last ball that was thrown.
spec fn last_ball_in(entries: [Entry]) -> Pose? {
  last = try entries.last()
  if last.outcome is :thrown(throw) {
    throw.pose
  } else {
    last_ball_in(entries[..entries.size - 1])
  }
}

spec fn end_ms(entries: [Entry], count: Int) -> Int {
  if 0 < count <= entries.size { entries[count - 1].at_ms } else { 0 }
}

// All the rests and intervals that the coach wrote for these shots, and all the waits that are
// shown.
spec fn accounted_ms(entries: [Entry]) -> Int {
  entries.sum(entry => {
    entry.turn.rest_ms
      + entry.shot.interval_ms
      + if entry.outcome is :thrown(throw) { throw.wait_ms } else { 0 }
  })
}

pub fn run(plan: Plan) -> List<Entry> {
  proved require planner.keeps_intervals(plan.steps)
  proved require every step in plan.steps {
    if step.action is :throw(setting) {
      solver.delivers(setting.pose, step.shot.spot, step.shot.spin)
    }
  }

  claim terminates
  claim result.size == plan.steps.size
  claim every i, entry in result {
    carries_out(entry, plan.steps[i], end_ms(result, i), last_ball_in(result[..i]))
  }

  // No rest or interval is lost or counted twice, whatever is skipped, and no delay goes unshown.
  claim every i, entry in result {
    if entry.outcome is :thrown(throw) {
      throw.wait_ms >= 0 and entry.at_ms == accounted_ms(result[..i + 1])
    }
  }

  // Every ball lands near its spot, from the pose that it really leaves with.
  claim every entry in result {
    if entry.outcome is :thrown(throw) { lands_near(throw.flight, entry.shot.spot) }
  }

  // Every ball leaves within tolerance of its setting, and so with the spin that was planned.
  claim every i, entry in result {
    if entry.outcome is :thrown(throw) {
      plan.steps[i].action is :throw(setting) and is_within_tolerance(throw.pose, setting.pose)
    }
  }

  var machine = Machine.new(), clock_ms = 0, entries = List<Entry>()
  for done, step in plan.steps {
    invariant entries.size == done and clock_ms == end_ms(entries, done)
    invariant machine.elapsed_ms == 0 and machine.last_ball == last_ball_in(entries)
    invariant clock_ms + planner.skipped_ms(plan.steps, done) == accounted_ms(entries)

    outcome: Outcome = match step.action {
      :throw(setting) => {
        throw = throw_ball(edit machine, setting.pose, step.shot.spot, step.due_ms)
        clock_ms += step.due_ms + throw.wait_ms
        :thrown(throw)
      }
      :skip(obstacle, _) => :skipped(obstacle)
    }

    entries.push(Entry { turn: step.turn, shot: step.shot, at_ms: clock_ms, outcome })
  }

  entries
}

// The change starts as soon as the last ball has left. This one leaves when it's due or the
// machine is ready, whichever is later.
fn throw_ball(edit machine: Machine, target: Pose, spot: Spot, due_ms: Millis) -> Throw {
  proved require machine.elapsed_ms == 0
  claim is_true_throw(result, old machine.last_ball, target, spot, due_ms)
  claim is_within_tolerance(result.pose, target)
  claim result.pose == target or lands_near(result.flight, spot)
  claim machine.last_ball == result.pose and machine.elapsed_ms == 0

  changeover = machine.change_to(target)
  if changeover.ms < due_ms { machine.hold(due_ms - changeover.ms) }

  // The solver's margin is an estimate, so the ball is flown from the real pose before it's let go.
  // One that would miss waits for the motors to get nearer its target, which is known to be good.
  var flight = fly(machine.pose.launch()), slowest = changeover.slowest
  while not is_close_enough(flight, spot) and machine.moving_part() is some(part) {
    decreases machine.gaps()
    invariant machine.last_ball == old machine.last_ball and machine.target == target
    invariant machine.unready_part() is none and machine.elapsed_ms >= due_ms
    invariant flight == fly(machine.pose.launch())
    invariant if machine.elapsed_ms > due_ms {
      had_to_wait(machine.last_ball, target, spot, due_ms, machine.elapsed_ms, slowest)
    }

    prove would_miss(pose_at(machine.last_ball, target, machine.elapsed_ms), spot)
    machine.hold(1)
    flight = fly(machine.pose.launch())
    slowest = part
  }

  wait_ms = machine.elapsed_ms - due_ms
  Throw { pose: machine.release(), flight, wait_ms, slowest }
}

fn is_close_enough(flight: Flight, spot: Spot) -> Bool {
  claim result == lands_near(flight, spot)

  flight.is_good()
    and (flight.across - spot.across_mm * millimeter).abs() <= max_across_error
    and (flight.depth - spot.depth_mm * millimeter).abs() <= max_depth_error
}
