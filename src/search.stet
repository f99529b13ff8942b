// Improves a guess at the wheel speeds and head angles, by flying the ball again and again.

import ./court
import ./fixed { Angle, degree }
import ./flight { fly, millimeter }
import ./pose { Pose, max_pan, max_tilt, max_wheel_speed, min_tilt, rpm }

// A search ends when the landing and the height over the net are both this close.
pub const accuracy = millimeter

pub const min_drive = 300 * rpm
const max_rounds = 30

// A poor guess can run into one of the machine's limits once or twice on its way to the answer. A
// search that keeps doing so is after something that the machine can't do.
const max_blocked_rounds = 4

// The slopes are measured over these distances.
const drive_probe = 10 * rpm
const tilt_probe = degree / 5

// The slopes only hold nearby, so a round goes no further than this.
const max_drive_step = 500 * rpm
const max_tilt_step = 8 * degree

// A slow ball carries farthest at about this tilt.
const farthest_tilt = 40 * degree

// Half the difference between the top wheel and the bottom one, which sets the spin.
pub type Twist = Int where min_drive - max_wheel_speed <= it <= max_wheel_speed - min_drive

// The lengths are in micrometers. Many speeds can reach a spot, and the clearance picks one.
pub data Goal { across: Int, depth: Int, clearance: Int, twist: Twist, roll: Angle }

// What a search is free to change. The drive is the average of the two wheels' speeds.
pub data Aim { drive: Int, pan: Int, tilt: Int }

// If the goal wasn't reached, the aim is where the search gave up.
pub data Attempt { aim: Aim, is_reached: Bool, rounds: Int }

data Miss { across: Int, depth: Int, clearance: Int }

pub fn Goal.max_drive(self) -> Int { max_wheel_speed - @twist.abs() }

pub fn Goal.pose(self, aim: Aim) -> Pose {
  Pose {
    top: aim.drive + @twist,
    bottom: aim.drive - @twist,
    pan: aim.pan,
    tilt: aim.tilt,
    roll: @roll,
  }
}

// Returns the nearest aim that the machine can take.
fn Goal.within_limits(self, aim: Aim) -> Aim {
  Aim {
    drive: aim.drive.clamp(min_drive, @max_drive()),
    pan: aim.pan.clamp(-max_pan, max_pan),
    tilt: aim.tilt.clamp(min_tilt, max_tilt),
  }
}

// Returns none if the ball doesn't get as far as the net.
fn Goal.miss(self, aim: Aim) -> Miss? {
  flown = fly(@pose(aim).launch())
  Miss {
    across: flown.across - @across,
    depth: flown.depth - @depth,
    clearance: (try flown.crossing).clearance - @clearance,
  }
}

fn Miss.is_negligible(self) -> Bool {
  @across.abs() <= accuracy and @depth.abs() <= accuracy and @clearance.abs() <= accuracy
}

// Returns roughly the pan that points at a place, as if the angle were its tangent.
pub fn bearing(across: Int, depth: Int) -> Int {
  radian = 57_296
  across * radian / (depth - flight.head.y)
}

pub fn refine(goal: Goal, guess: Aim) -> Attempt {
  claim min_drive <= result.aim.drive <= goal.max_drive()
  claim -max_pan <= result.aim.pan <= max_pan and min_tilt <= result.aim.tilt <= max_tilt
  claim if result.is_reached { goal.miss(result.aim) is some(miss) and miss.is_negligible() }

  var aim = goal.within_limits(guess), blocked_rounds = 0
  for round in 1..=max_rounds {
    miss = goal.miss(aim)
    if miss is some(known) and known.is_negligible() {
      return Attempt { aim, is_reached: true, rounds: round }
    }

    wanted = newton_step(goal, aim, miss) else aim.farther()
    aim = goal.within_limits(wanted)
    if aim != wanted { blocked_rounds += 1 }
    if blocked_rounds == max_blocked_rounds {
      return Attempt { aim, is_reached: false, rounds: round }
    }
  }

  Attempt { aim, is_reached: false, rounds: max_rounds }
}

// A ball that falls short of the net gives no slopes to follow, so it's thrown harder, and nearer
// the tilt that carries farthest. Only the tilt can help once the wheels are at their limit.
fn Aim.farther(self) -> Aim {
  Aim { ..self, drive: @drive + @drive / 16, tilt: (@tilt + farthest_tilt) / 2 }
}

// How much too flat a ball comes down: how far past the spot it would land, if its fall from above
// the net were scaled to start at the goal's height. Returns none if it has no height left there.
//
// The search follows this and not the clearance, since every ball that lands at the foot of the net
// has the same clearance, and the slopes there would send it astray.
fn Goal.flatness(self, miss: Miss) -> Int? {
  goal_height = court.net_height_mm * millimeter + @clearance
  height = goal_height + miss.clearance
  if height <= 0 { return none }
  (@depth + miss.depth) * goal_height / height - @depth
}

// The drive and the tilt each change both the depth and the flatness, so they're solved together by
// Newton's method. The pan hardly changes either, and is corrected by itself.
fn newton_step(goal: Goal, aim: Aim, known_miss: Miss?) -> Aim? {
  miss = try known_miss
  flatness = try goal.flatness(miss)
  faster = try goal.miss(Aim { ..aim, drive: aim.drive + drive_probe })
  higher = try goal.miss(Aim { ..aim, tilt: aim.tilt + tilt_probe })
  depth_by_drive = faster.depth - miss.depth
  depth_by_tilt = higher.depth - miss.depth
  flatness_by_drive = (try goal.flatness(faster)) - flatness
  flatness_by_tilt = (try goal.flatness(higher)) - flatness

  determinant = depth_by_drive * flatness_by_tilt - depth_by_tilt * flatness_by_drive
  if determinant == 0 { return none }
  drive_step =
    (depth_by_tilt * flatness - flatness_by_tilt * miss.depth) * drive_probe / determinant
  tilt_step =
    (flatness_by_drive * miss.depth - depth_by_drive * flatness) * tilt_probe / determinant

  // Both steps are shortened alike, to keep their direction.
  parts = 1 + max(drive_step.abs() / max_drive_step, tilt_step.abs() / max_tilt_step)
  landed_bearing = bearing(goal.across + miss.across, goal.depth + miss.depth)
  Aim {
    drive: aim.drive + drive_step / parts,
    pan: aim.pan + bearing(goal.across, goal.depth) - landed_bearing,
    tilt: aim.tilt + tilt_step / parts,
  }
}
