// How the motors move in a millisecond, and where that has taken them at any time between two
// balls.

import ./fixed { degree }
import ./pose { Pose, angle_tolerance, rpm, wheel_tolerance }

// The most that a wheel's speed or one of the head's angles can change in a millisecond.
const wheel_rate = 5 * rpm
const head_rate = 120 * degree / 1000

// Near its target a motor eases in, and closes only this share of the gap each millisecond.
const easing_divisor = 32

// A ball that's passing between the wheels takes this share of their speed each millisecond.
const drag_divisor = 256

// The wheels are still, and the head points straight ahead.
pub const at_rest = Pose { top: 0, bottom: 0, pan: 0, tilt: 0, roll: 0 }

// The pose this long after the last ball left, or after the start if there was none. A ball takes
// 20 ms to pass, and then the motors move toward the next target.
pub spec fn pose_at(last_ball: Pose?, target: Pose, ms: Int) -> Pose {
  if ms <= 0 { return last_ball else at_rest }
  before = pose_at(last_ball, target, ms - 1)
  if last_ball is not none and ms <= 20 { slowed(before) } else { moved(before, target) }
}

pub proof fn stays_on_target(last_ball: Pose?, target: Pose, from: Int, to: Int) {
  require from >= 20, pose_at(last_ball, target, from) == target
  claim every ms in from..to + 1 { pose_at(last_ball, target, ms) == target }
  decreases max(to - from, 0)

  if to > from { stays_on_target(last_ball, target, from, to - 1) }
}

// Returns the pose after a millisecond of a ball's passing.
pub fn slowed(pose: Pose) -> Pose {
  claim result == Pose { ..pose, top: result.top, bottom: result.bottom }
  claim result.top.abs() == pose.top.abs() - pose.top.abs() / 256
    and result.top.sign() == pose.top.sign()
  claim result.bottom.abs() == pose.bottom.abs() - pose.bottom.abs() / 256
    and result.bottom.sign() == pose.bottom.sign()

  Pose {
    ..pose,
    top: pose.top - pose.top / drag_divisor,
    bottom: pose.bottom - pose.bottom / drag_divisor,
  }
}

// Returns the pose after a millisecond of running toward a target.
pub fn moved(pose: Pose, target: Pose) -> Pose {
  // No wheel changes by more than 5000 rpm a second, and no angle by more than 120 degrees.
  claim closes_in(pose.top, result.top, target.top, 5000)
    and closes_in(pose.bottom, result.bottom, target.bottom, 5000)
    and closes_in(pose.pan, result.pan, target.pan, 120)
    and closes_in(pose.tilt, result.tilt, target.tilt, 120)
    and closes_in(pose.roll, result.roll, target.roll, 120)

  Pose {
    top: approach(pose.top, target.top, wheel_rate),
    bottom: approach(pose.bottom, target.bottom, wheel_rate),
    pan: approach(pose.pan, target.pan, head_rate),
    tilt: approach(pose.tilt, target.tilt, head_rate),
    roll: approach(pose.roll, target.roll, head_rate),
  }
}

// Returns how many milliseconds of running bring both wheels within tolerance of a target.
pub fn wheels_arrival_ms(pose: Pose, target: Pose) -> Int {
  gap = max((pose.top - target.top).abs(), (pose.bottom - target.bottom).abs())
  ms_to_close(gap, wheel_tolerance, wheel_rate)
}

// Returns how many milliseconds of running bring all three angles within tolerance of a target.
pub fn head_arrival_ms(pose: Pose, target: Pose) -> Int {
  aim_gap = max((pose.pan - target.pan).abs(), (pose.tilt - target.tilt).abs())
  ms_to_close(max(aim_gap, (pose.roll - target.roll).abs()), angle_tolerance, head_rate)
}

// A wider gap never closes sooner, so only a part's widest matters. The motor runs at its full rate
// until it's near enough to ease in, and only the easing has to be followed step by step.
fn ms_to_close(gap: Int, tolerance: Int, max_step: Int) -> Int {
  require tolerance >= 0, max_step > 0

  var ms = max(gap / max_step - easing_divisor, 0)
  var left = gap - ms * max_step
  while left > tolerance {
    left = approach(left, 0, max_step)
    ms += 1
  }

  ms
}

// Whether a motor got nearer its target or stayed on it, with no overshoot and no larger a step.
spec fn closes_in(before: Int, after: Int, target: Int, max_step: Int) -> Bool {
  (after - before).abs() <= max_step
    and if before < target {
      before < after <= target
    } else if before > target {
      target <= after < before
    } else {
      after == target
    }
}

// Moves a motor for a millisecond. The step is rounded up, so that the motor does arrive.
fn approach(from: Int, to: Int, max_step: Int) -> Int {
  require max_step > 0
  claim closes_in(from, result, to, max_step)

  step = min((to - from).abs().ceil_div(easing_divisor), max_step)
  if from < to { from + step } else { from - step }
}
