// The wheels, the head and the feeder, which run together a millisecond at a time.

import ./fixed { degree }
import ./pose { Pose, angle_tolerance, rpm, wheel_tolerance }

// The most that a wheel's speed or one of the head's angles can change in a millisecond.
const wheel_rate = 5 * rpm
const head_rate = 120 * degree / 1000

// Near its target a motor eases in, and closes only this share of the gap each millisecond.
const easing_divisor = 32

// A part has settled once it has stayed within tolerance for this long.
const settling_ms = 20

// While a ball passes between the wheels, it takes this share of their speed each millisecond,
// and the head and the feeder stand still.
const passing_ms = 20
const drag_divisor = 256

// After that, the feeder takes this long to bring up the next ball.
const loading_ms = 380

pub type Part = wheels | head | feeder

// How long the machine took to get ready, and which part was the last.
pub data Changeover { ms: Int, slowest: Part }

// How long a shot has to wait beyond its interval.
pub fn Changeover.wait_ms(self, interval_ms: u32) -> Int { max(@ms - interval_ms, 0) }

type SteadyMs = Int where 0 <= it <= settling_ms

pub type Machine {
  pub readonly pose: Pose,
  pub readonly target: Pose,
  wheels_steady_ms: SteadyMs = 0,
  head_steady_ms: SteadyMs = 0,
  passing_ms_left: Size = 0,
  loading_ms_left: Size = 0,
}
  claim if @wheels_steady_ms > 0 { wheels_are_close(@pose, @target) and @passing_ms_left == 0 }
  claim if @head_steady_ms > 0 { head_is_close(@pose, @target) }

// Whether both wheels are within 4 rpm of a setting, and all three angles within 0.05 degrees.
pub spec fn is_within_tolerance(pose: Pose, setting: Pose) -> Bool {
  -4000 <= pose.top - setting.top <= 4000
    and -4000 <= pose.bottom - setting.bottom <= 4000
    and -50 <= pose.pan - setting.pan <= 50
    and -50 <= pose.tilt - setting.tilt <= 50
    and -50 <= pose.roll - setting.roll <= 50
}

fn wheels_are_close(pose: Pose, target: Pose) -> Bool {
  (pose.top - target.top).abs() <= wheel_tolerance
    and (pose.bottom - target.bottom).abs() <= wheel_tolerance
}

fn head_is_close(pose: Pose, target: Pose) -> Bool {
  (pose.pan - target.pan).abs() <= angle_tolerance
    and (pose.tilt - target.tilt).abs() <= angle_tolerance
    and (pose.roll - target.roll).abs() <= angle_tolerance
}

// The wheels are still, the head points straight ahead and a ball is ready.
pub fn Machine.new() -> Machine {
  pose = Pose { top: 0, bottom: 0, pan: 0, tilt: 0, roll: 0 }
  Machine { pose, target: pose }
}

// The machine just as a ball leaves at this pose.
pub fn Machine.after_ball(pose: Pose) -> Machine {
  Machine { pose, target: pose, passing_ms_left: passing_ms, loading_ms_left: loading_ms }
}

// Returns a part that isn't ready for the next ball, if there is one.
pub fn Machine.unready_part(self) -> Part? {
  if @wheels_steady_ms < settling_ms {
    :wheels
  } else if @head_steady_ms < settling_ms {
    :head
  } else if @loading_ms_left > 0 {
    :feeder
  } else {
    none
  }
}

// Runs the machine toward a new setting until it's ready for a ball.
pub fn Machine.change_to(edit self, setting: Pose) -> Changeover {
  claim terminates
  claim @target == setting and @unready_part() is none

  @aim(setting)
  var changeover = Changeover { ms: 0, slowest: :wheels }
  while @unready_part() is some(part) {
    decreases (@passing_ms_left, @work_left())

    @tick()
    changeover = Changeover { ms: changeover.ms + 1, slowest: part }
  }

  changeover
}

// Keeps a machine that's ready running for a while, which takes it closer still to its target.
pub fn Machine.hold(edit self, ms: Int) {
  proved require @unready_part() is none
  claim @target == old @target and @unready_part() is none

  for _ in 0..ms {
    if @pose == @target { break }  // Nothing more can change, however long the pause.
    @tick()
  }
}

// Sends a ball, and returns the pose that it leaves with.
pub fn Machine.release(edit self) -> Pose {
  proved require @unready_part() is none
  claim result == old @pose and is_within_tolerance(result, old @target)

  self = Machine.after_ball(@pose)
  @pose
}

fn Machine.aim(edit self, setting: Pose) {
  self = Machine { ..self, target: setting, wheels_steady_ms: 0, head_steady_ms: 0 }
}

fn Machine.tick(edit self) {
  if @passing_ms_left > 0 {
    @passing_ms_left -= 1
    @pose.top -= @pose.top / drag_divisor
    @pose.bottom -= @pose.bottom / drag_divisor
    return
  }

  @pose = Pose {
    top: approach(@pose.top, @target.top, wheel_rate),
    bottom: approach(@pose.bottom, @target.bottom, wheel_rate),
    pan: approach(@pose.pan, @target.pan, head_rate),
    tilt: approach(@pose.tilt, @target.tilt, head_rate),
    roll: approach(@pose.roll, @target.roll, head_rate),
  }

  @wheels_steady_ms = count_steady(@wheels_steady_ms, wheels_are_close(@pose, @target))
  @head_steady_ms = count_steady(@head_steady_ms, head_is_close(@pose, @target))
  if @loading_ms_left > 0 { @loading_ms_left -= 1 }
}

// Moves a motor for a millisecond. The step is rounded up, so that the motor does arrive.
fn approach(from: Int, to: Int, max_step: Int) -> Int {
  require max_step > 0
  claim if from < to {
    from < result <= to
  } else if from > to {
    to <= result < from
  } else {
    result == to
  }

  step = min((to - from).abs().ceil_div(easing_divisor), max_step)
  if from < to { from + step } else { from - step }
}

fn count_steady(so_far: SteadyMs, is_close: Bool) -> SteadyMs {
  if is_close { min(so_far + 1, settling_ms) } else { 0 }
}

// Once the ball has passed, this shrinks every millisecond until the machine is ready.
spec fn Machine.work_left(self) -> Int {
  gaps = (@pose.top - @target.top).abs()
    + (@pose.bottom - @target.bottom).abs()
    + (@pose.pan - @target.pan).abs()
    + (@pose.tilt - @target.tilt).abs()
    + (@pose.roll - @target.roll).abs()
  gaps + 2 * settling_ms - @wheels_steady_ms - @head_steady_ms + @loading_ms_left
}
