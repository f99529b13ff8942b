// The speeds of the two wheels and the angles of the head, and the launch that they give a ball.

import ./fixed { Angle, degree }
import ./flight { Launch, meter }

// Wheel speeds are in thousandths of a revolution a minute.
pub const rpm = 1000

// These are the limits of a setting. WheelSpeed and Angle are wider, so that the solver can try the
// flights on both sides of a setting that's at a limit.
pub const max_wheel_speed = 6000 * rpm
pub const max_pan = 40 * degree
pub const min_tilt = -20 * degree
pub const max_tilt = 55 * degree
pub const max_roll = 90 * degree

// How far from its target a wheel or an angle may be when a ball is released.
pub const wheel_tolerance = 4 * rpm
pub const angle_tolerance = degree / 20

pub type WheelSpeed = Int where -7000 * rpm <= it <= 7000 * rpm

// A wheel with a positive speed pushes the ball forward. For heavy spin, one of them runs backward.
pub data Pose { top: WheelSpeed, bottom: WheelSpeed, pan: Angle, tilt: Angle, roll: Angle }

// The wheels are 60 mm across and the ball is 40 mm. So to spin the ball at 60 rpm, the top wheel
// has to run 40 rpm above the wheels' average, and the bottom one 40 rpm below it.
pub const twist_per_turn = 40 * rpm

const pi_numerator = 355
const pi_denominator = 113

// One rpm moves a wheel's rim at pi millimeters a second.
fn rim_speed(wheel_speed: Int) -> Int { wheel_speed * pi_numerator / pi_denominator }

// The ball doesn't slip, so its top moves with one rim and its bottom with the other.
pub fn Pose.launch(self) -> Launch {
  Launch {
    speed: rim_speed((@top + @bottom) / 2),
    spin_speed: rim_speed((@top - @bottom) / 2),
    pan: @pan,
    tilt: @tilt,
    roll: @roll,
  }
}

// The fastest that the coach lets a ball leave, in meters a second.
pub type SpeedLimit = Decimal(2) where 1 <= it <= 20, "must be from 1 to 20 meters a second"

// Whether a ball from this pose would be no faster than the limit with both wheels 4 rpm fast. A
// wheel is 60 mm across, so 2260 rpm between the two is 3.55 m/s.
pub spec fn has_room_under(pose: Pose, limit: SpeedLimit) -> Bool {
  (pose.top + 4000 + pose.bottom + 4000) * 355 <= limit.units * 2_260_000
}

// Whether this pose's ball keeps to the limit even with both wheels as fast as their tolerance
// allows. A launch's speed is rounded down, so this compares without dividing.
pub fn Pose.is_slow_enough(self, limit: SpeedLimit) -> Bool {
  claim result == has_room_under(self, limit)

  both_wheels = @top + @bottom + 2 * wheel_tolerance
  both_wheels * pi_numerator <= 2 * limit.units * (meter / 100) * pi_denominator
}

test "the wheels' average gives the speed, and their difference gives the spin" {
  twist = 50 * twist_per_turn
  pose = Pose { top: 1000 * rpm + twist, bottom: 1000 * rpm - twist, pan: 1, tilt: 2, roll: 3 }

  // A ball that's 40 mm across and turns 50 times a second has a surface speed of 2 pi m/s.
  expect pose.launch()
    == Launch { speed: 3_141_592, spin_speed: 6_283_185, pan: 1, tilt: 2, roll: 3 }
}

test "a pose is slow enough up to exactly the limit, less the wheels' tolerance" {
  // 1130 rpm is exactly 3.55 m/s.
  pose = Pose { top: 3126 * rpm, bottom: -874 * rpm, pan: 0, tilt: 0, roll: 0 }
  expect pose.is_slow_enough(3.55) and not pose.is_slow_enough(3.54)
  expect not Pose { ..pose, top: pose.top + 1 }.is_slow_enough(3.55)
}

test "a speed that only rounds down to the limit is too fast" {
  // 318.31 rpm is 1.0000004 m/s.
  fastest = Pose { top: 318_310, bottom: 318_310, pan: 0, tilt: 0, roll: 0 }
  expect fastest.launch().speed == meter
  expect not Pose { ..fastest, top: 314_310, bottom: 314_310 }.is_slow_enough(1)
  expect Pose { ..fastest, top: 314_309, bottom: 314_309 }.is_slow_enough(1)
}
