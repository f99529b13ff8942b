// Runs a planned drill on the simulated machine.

import ./drill { Shot }
import ./flight { Flight, fly }
import ./machine { Machine, Part, holdup_at, is_first_ready, is_within_tolerance }
import ./motion { pose_at }
import ./planner { Step }
import ./pose { Pose }
import ./solver { Obstacle }

// The pose is the one that the machine really had, which may be a little off its setting.
pub data Throw { pose: Pose, flight: Flight, wait_ms: Int, slowest: Part }

pub type Outcome = thrown(Throw) | skipped(Obstacle)

// The time is from the start of the drill. A shot that's skipped takes none.
pub data Entry { shot: Shot, at_ms: Int, outcome: Outcome }

// Whether an entry is a true account of a step that began at this time, and after this ball.
spec fn carries_out(entry: Entry, step: Step, start_ms: Int, last_ball: Pose?) -> Bool {
  entry.shot == step.shot and match step.action {
    :throw(setting, _) => entry.outcome is :thrown(throw)
      and is_true_throw(throw, last_ball, setting.pose, step.shot.interval_ms)
      and entry.at_ms == start_ms + step.shot.interval_ms + throw.wait_ms
    :skip(obstacle) => entry.outcome == :skipped(obstacle) and entry.at_ms == start_ms
  }
}

// Whether a machine that ran for just the interval and the wait had settled, and threw this ball.
// A ball only waits until the machine is first ready.
spec fn is_true_throw(throw: Throw, last_ball: Pose?, setting: Pose, interval_ms: Int) -> Bool {
  ms = interval_ms + throw.wait_ms
  throw.wait_ms >= 0
    and throw.pose == pose_at(last_ball, setting, ms)
    and throw.flight == fly(throw.pose.launch())
    and is_within_tolerance(throw.pose, setting)
    and holdup_at(last_ball, setting, ms) is none
    and if throw.wait_ms > 0 { is_first_ready(last_ball, setting, ms, throw.slowest) }
}

// The pose of the last ball that was thrown.
spec fn last_ball_in(entries: [Entry]) -> Pose? {
  last = try entries.last()
  if last.outcome is :thrown(throw) {
    throw.pose
  } else {
    last_ball_in(entries[..entries.size - 1])
  }
}

spec fn end_ms(entries: [Entry], count: Int) -> Int {
  if 0 < count <= entries.size { entries[count - 1].at_ms } else { 0 }
}

pub fn run(steps: [Step]) -> List<Entry> {
  claim result.size == steps.size
  claim every i, entry in result {
    carries_out(entry, steps[i], end_ms(result, i), last_ball_in(result[..i]))
  }

  var machine = Machine.new(), clock_ms = 0, entries = List<Entry>()
  for done, step in steps {
    invariant entries.size == done and clock_ms == end_ms(entries, done)
    invariant machine.elapsed_ms == 0 and machine.last_ball == last_ball_in(entries)

    outcome: Outcome = match step.action {
      :throw(setting, _) => {
        throw = throw_ball(edit machine, setting.pose, step.shot.interval_ms)
        clock_ms += step.shot.interval_ms + throw.wait_ms
        :thrown(throw)
      }
      :skip(obstacle) => :skipped(obstacle)
    }

    entries.push(Entry { shot: step.shot, at_ms: clock_ms, outcome })
  }

  entries
}

// The change starts as soon as the last ball has left. This one leaves when its interval is up or
// the machine is ready, whichever is later.
fn throw_ball(edit machine: Machine, setting: Pose, interval_ms: u32) -> Throw {
  proved require machine.elapsed_ms == 0
  claim is_true_throw(result, old machine.last_ball, setting, interval_ms)
  claim machine.last_ball == result.pose and machine.elapsed_ms == 0

  changeover = machine.change_to(setting)
  if changeover.ms < interval_ms { machine.hold(interval_ms - changeover.ms) }
  pose = machine.release()
  Throw {
    pose,
    flight: fly(pose.launch()),
    wait_ms: changeover.wait_ms(interval_ms),
    slowest: changeover.slowest,
  }
}
