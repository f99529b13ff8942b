// The wheels, the head and the feeder, which run together a millisecond at a time. The pose that
// they're running toward is their target.

import ./motion { at_rest, pose_at }
import ./pose { Pose, angle_tolerance, wheel_tolerance }

// A part has settled once it has stayed within tolerance for this long.
const settling_ms = 20

// While a ball passes between the wheels, it slows them, and the head and the feeder stand still.
const passing_ms = 20

// After that, the feeder takes this long to bring up the next ball.
const loading_ms = 380

pub type Part = wheels | head | feeder

// How long the machine took to get ready, and which part was the last.
pub data Changeover { ms: Int, slowest: Part }

// A time since the last ball. Skipped shots' intervals add up, so it can be too long for a Size.
pub type Millis = Int where it >= 0

// How long a ball has to wait after it's due.
pub fn Changeover.wait_ms(self, due_ms: Millis) -> Int { max(@ms - due_ms, 0) }

type SteadyMs = Int where 0 <= it <= settling_ms

pub type Machine {
  pub readonly pose: Pose,
  pub readonly target: Pose,
  pub readonly last_ball: ProofOnly<Pose?>,  // the pose that it left with
  pub readonly elapsed_ms: Millis = 0,       // since the last ball, or since the start
  wheels_steady_ms: SteadyMs = 0,
  head_steady_ms: SteadyMs = 0,
  passing_ms_left: Size = 0,
  loading_ms_left: Size = 0,
}
  // The clock is true: the motors and the feeder have run for just this long.
  claim @pose == pose_at(@last_ball, @target, @elapsed_ms)
  claim @passing_ms_left == if @last_ball is none { 0 } else { max(20 - @elapsed_ms, 0) }
  claim @loading_ms_left == if @last_ball is none { 0 } else { (400 - @elapsed_ms).clamp(0, 380) }

  // So are the counts of how long each part has been steady.
  claim wheels_were_steady(@last_ball, @target, @elapsed_ms, @wheels_steady_ms)
  claim head_was_steady(@last_ball, @target, @elapsed_ms, @head_steady_ms)
  claim if @wheels_steady_ms > 0 { wheels_are_close(@pose, @target) and @passing_ms_left == 0 }
  claim if @head_steady_ms > 0 { head_is_close(@pose, @target) and @passing_ms_left == 0 }

  // Neither count falls short, once the last ball has passed.
  claim @wheels_steady_ms == 20
    or (@last_ball is not none and @elapsed_ms - @wheels_steady_ms <= 20)
    or not wheels_were_steady(@last_ball, @target, @elapsed_ms, @wheels_steady_ms + 1)
  claim @head_steady_ms == 20
    or (@last_ball is not none and @elapsed_ms - @head_steady_ms <= 20)
    or not head_was_steady(@last_ball, @target, @elapsed_ms, @head_steady_ms + 1)

// Whether both wheels are within 4 rpm of a target, and all three angles within 0.05 degrees.
pub spec fn is_within_tolerance(pose: Pose, target: Pose) -> Bool {
  has_wheels_in_tolerance(pose, target) and has_head_in_tolerance(pose, target)
}

spec fn has_wheels_in_tolerance(pose: Pose, target: Pose) -> Bool {
  -4000 <= pose.top - target.top <= 4000 and -4000 <= pose.bottom - target.bottom <= 4000
}

spec fn has_head_in_tolerance(pose: Pose, target: Pose) -> Bool {
  -50 <= pose.pan - target.pan <= 50
    and -50 <= pose.tilt - target.tilt <= 50
    and -50 <= pose.roll - target.roll <= 50
}

// Whether the wheels were within tolerance after each of the last few milliseconds up to `ms`.
spec fn wheels_were_steady(last_ball: Pose?, target: Pose, ms: Int, few: Int) -> Bool {
  few <= ms and every at in ms - few + 1..ms + 1 {
    has_wheels_in_tolerance(pose_at(last_ball, target, at), target)
  }
}

spec fn head_was_steady(last_ball: Pose?, target: Pose, ms: Int, few: Int) -> Bool {
  few <= ms and every at in ms - few + 1..ms + 1 {
    has_head_in_tolerance(pose_at(last_ball, target, at), target)
  }
}

// The part that keeps a ball from leaving this long after the last one, if any does. The wheels and
// the head need 20 ms within tolerance, and the feeder needs 400 ms between balls.
pub spec fn holdup_at(last_ball: Pose?, target: Pose, ms: Int) -> Part? {
  if not wheels_were_steady(last_ball, target, ms, 20) { return :wheels }
  if not head_was_steady(last_ball, target, ms, 20) { return :head }
  if last_ball is not none and ms < 400 { :feeder } else { none }
}

// Whether the machine is first ready this long after the last ball, and this part kept it till
// then.
pub spec fn is_first_ready(last_ball: Pose?, target: Pose, ms: Int, slowest: Part) -> Bool {
  holdup_at(last_ball, target, ms) is none
    and holdup_at(last_ball, target, ms - 1) == slowest
    and every earlier in 0..ms { holdup_at(last_ball, target, earlier) is not none }
}

fn wheels_are_close(pose: Pose, target: Pose) -> Bool {
  (pose.top - target.top).abs() <= wheel_tolerance
    and (pose.bottom - target.bottom).abs() <= wheel_tolerance
}

fn head_is_close(pose: Pose, target: Pose) -> Bool {
  (pose.pan - target.pan).abs() <= angle_tolerance
    and (pose.tilt - target.tilt).abs() <= angle_tolerance
    and (pose.roll - target.roll).abs() <= angle_tolerance
}

// The machine at the start of a drill, with a ball ready.
pub fn Machine.new() -> Machine {
  Machine { pose: at_rest, target: at_rest, last_ball: proof_only(none) }
}

// The machine just as a ball leaves at this pose.
pub fn Machine.after_ball(pose: Pose) -> Machine {
  Machine {
    pose,
    target: pose,
    last_ball: proof_only(some(pose)),
    passing_ms_left: passing_ms,
    loading_ms_left: loading_ms,
  }
}

// Returns a part that isn't ready for the next ball, if there is one.
pub fn Machine.unready_part(self) -> Part? {
  claim (result is none) == (holdup_at(@last_ball, @target, @elapsed_ms) is none)

  // It may name the wrong part just after a ball has passed, when no wait can end.
  claim if @last_ball is none or @elapsed_ms >= 40 {
    result == holdup_at(@last_ball, @target, @elapsed_ms)
  }

  if @wheels_steady_ms < settling_ms {
    :wheels
  } else if @head_steady_ms < settling_ms {
    :head
  } else if @loading_ms_left > 0 {
    :feeder
  } else {
    none
  }
}

// Returns a part that isn't yet exactly on its target, if there is one.
pub fn Machine.moving_part(self) -> Part? {
  if @pose.top != @target.top or @pose.bottom != @target.bottom {
    :wheels
  } else if @pose != @target {
    :head
  } else {
    none
  }
}

// Runs the machine toward a new target until it's ready for a ball.
pub fn Machine.change_to(edit self, target: Pose) -> Changeover {
  proved require @elapsed_ms == 0
  claim terminates
  claim @target == target and @unready_part() is none
  claim @last_ball == old @last_ball and @elapsed_ms == result.ms
  claim is_first_ready(@last_ball, target, result.ms, result.slowest)

  @aim(target)
  var changeover = Changeover { ms: 0, slowest: :wheels }
  while @unready_part() is some(part) {
    decreases (@passing_ms_left, @work_left())
    invariant @last_ball == old @last_ball and @target == target and changeover.ms == @elapsed_ms

    // It wasn't ready at any earlier time.
    invariant every ms in 0..@elapsed_ms { holdup_at(@last_ball, target, ms) is not none }

    @tick()
    changeover = Changeover { ms: changeover.ms + 1, slowest: part }
  }

  changeover
}

// Works out what `change_to` would return just after this ball, or at the start if there's none. It
// doesn't run the machine, since a plan compares up to 225 changes for each shot.
pub fn forecast(last_ball: Pose?, target: Pose) -> Changeover {
  (start_ms, feeder_ms) = if last_ball is none { (0, 0) } else { (passing_ms, loading_ms) }
  var pose = last_ball else at_rest
  for _ in 0..start_ms { pose = motion.slowed(pose) }

  wheels_ms = ms_to_settle(motion.wheels_arrival_ms(pose, target))
  head_ms = ms_to_settle(motion.head_arrival_ms(pose, target))
  ms = max(max(wheels_ms, head_ms), feeder_ms)
  slowest: Part = if ms == wheels_ms { :wheels } else if ms == head_ms { :head } else { :feeder }
  Changeover { ms: start_ms + ms, slowest }
}

// The millisecond in which a part comes within tolerance counts toward its settling.
fn ms_to_settle(arrival_ms: Int) -> Int { max(arrival_ms - 1, 0) + settling_ms }

// Keeps a machine that's ready running for a while, which takes it closer still to its target.
pub fn Machine.hold(edit self, ms: Millis) {
  proved require @unready_part() is none
  claim terminates
  claim @target == old @target and @unready_part() is none
  claim @last_ball == old @last_ball and @elapsed_ms == old @elapsed_ms + ms
  claim ms == 0 or @pose == @target or @gaps() < (old self).gaps()

  end_ms = @elapsed_ms + ms
  while @elapsed_ms < end_ms and @pose != @target {
    invariant @target == old @target
      and (@elapsed_ms == old @elapsed_ms or @gaps() < (old self).gaps())

    @tick()
  }

  // Once the motors have arrived, only the clock changes, however long the pause.
  proof if @pose == @target {
    motion.stays_on_target(@last_ball, @target, @elapsed_ms, end_ms)
  }

  @elapsed_ms = end_ms
}

// Sends a ball, and returns the pose that it leaves with.
pub fn Machine.release(edit self) -> Pose {
  proved require @unready_part() is none

  // The wheels and the head have settled, and the feeder has had time to bring up the ball.
  proved require holdup_at(@last_ball, @target, @elapsed_ms) is none
  claim result == old @pose and is_within_tolerance(result, old @target)
  claim @last_ball == result and @elapsed_ms == 0

  self = Machine.after_ball(@pose)
  @pose
}

fn Machine.aim(edit self, target: Pose) {
  proved require @elapsed_ms == 0

  @target = target
}

fn Machine.tick(edit self) {
  @elapsed_ms += 1
  if @passing_ms_left > 0 {
    @passing_ms_left -= 1
    @pose = motion.slowed(@pose)
    return
  }

  @pose = motion.moved(@pose, @target)
  @wheels_steady_ms = count_steady(@wheels_steady_ms, wheels_are_close(@pose, @target))
  @head_steady_ms = count_steady(@head_steady_ms, head_is_close(@pose, @target))
  if @loading_ms_left > 0 { @loading_ms_left -= 1 }
}

fn count_steady(so_far: SteadyMs, is_close: Bool) -> SteadyMs {
  if is_close { min(so_far + 1, settling_ms) } else { 0 }
}

// How far the motors are from their target, in all.
pub spec fn Machine.gaps(self) -> Int {
  (@pose.top - @target.top).abs()
    + (@pose.bottom - @target.bottom).abs()
    + (@pose.pan - @target.pan).abs()
    + (@pose.tilt - @target.tilt).abs()
    + (@pose.roll - @target.roll).abs()
}

// Once the ball has passed, this shrinks every millisecond until the machine is ready.
spec fn Machine.work_left(self) -> Int {
  @gaps() + 2 * settling_ms - @wheels_steady_ms - @head_steady_ms + @loading_ms_left
}
