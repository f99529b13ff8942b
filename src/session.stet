// Runs a planned drill on the simulated machine.

import ./drill { Shot }
import ./flight { Flight, fly }
import ./machine { Machine, Part, is_within_tolerance }
import ./planner { Step }
import ./pose { Pose }
import ./solver { Obstacle }

// The pose is the one that the machine really had, which may be a little off its setting.
pub data Throw { pose: Pose, flight: Flight, wait_ms: Int, slowest: Part }

pub type Outcome = thrown(Throw) | skipped(Obstacle)

// The time is from the start of the drill. A shot that's skipped takes none.
pub data Entry { shot: Shot, at_ms: Int, outcome: Outcome }

// Whether an entry is a true account of a step that began at this time.
spec fn carries_out(entry: Entry, step: Step, start_ms: Int) -> Bool {
  entry.shot == step.shot and match step.action {
    :throw(setting, _) => entry.outcome is :thrown(throw)
      and is_within_tolerance(throw.pose, setting.pose)
      and throw.flight == fly(throw.pose.launch())
      and throw.wait_ms >= 0
      and entry.at_ms == start_ms + step.shot.interval_ms + throw.wait_ms
    :skip(obstacle) => entry.outcome == :skipped(obstacle) and entry.at_ms == start_ms
  }
}

spec fn end_ms(entries: [Entry], count: Int) -> Int {
  if 0 < count <= entries.size { entries[count - 1].at_ms } else { 0 }
}

pub fn run(steps: [Step]) -> List<Entry> {
  claim result.size == steps.size
  claim every i, entry in result { carries_out(entry, steps[i], end_ms(result, i)) }

  var machine = Machine.new(), clock_ms = 0, entries = List<Entry>()
  for done, step in steps {
    invariant entries.size == done and clock_ms == end_ms(entries, done)

    outcome: Outcome = match step.action {
      :throw(setting, _) => {
        throw = throw_ball(edit machine, setting.pose, step.shot.interval_ms)
        clock_ms += step.shot.interval_ms + throw.wait_ms
        :thrown(throw)
      }
      :skip(obstacle) => :skipped(obstacle)
    }

    entries.push(Entry { shot: step.shot, at_ms: clock_ms, outcome })
  }

  entries
}

// The change starts as soon as the last ball has left. This one leaves when its interval is up or
// the machine is ready, whichever is later.
fn throw_ball(edit machine: Machine, setting: Pose, interval_ms: u32) -> Throw {
  proved require machine.elapsed_ms == 0

  changeover = machine.change_to(setting)
  if changeover.ms < interval_ms { machine.hold(interval_ms - changeover.ms) }
  pose = machine.release()
  Throw {
    pose,
    flight: fly(pose.launch()),
    wait_ms: changeover.wait_ms(interval_ms),
    slowest: changeover.slowest,
  }
}
