// The speeds of the two wheels and the angles of the head, and the launch that they give a ball.

import ./fixed { Angle, degree }
import ./flight { Launch }

// Wheel speeds are in thousandths of a revolution a minute.
pub const rpm = 1000

// These are the limits of a setting. WheelSpeed and Angle are wider, so that the solver can try the
// flights on both sides of a setting that's at a limit.
pub const max_wheel_speed = 6000 * rpm
pub const max_pan = 40 * degree
pub const min_tilt = -20 * degree
pub const max_tilt = 55 * degree
pub const max_roll = 90 * degree

// How far from its setting a wheel or an angle may be when a ball is released.
pub const wheel_tolerance = 4 * rpm
pub const angle_tolerance = degree / 20

pub type WheelSpeed = Int where -7000 * rpm <= it <= 7000 * rpm

// A wheel with a positive speed pushes the ball forward. For heavy spin, one of them runs backward.
pub data Pose { top: WheelSpeed, bottom: WheelSpeed, pan: Angle, tilt: Angle, roll: Angle }

// The wheels are 60 mm across and the ball is 40 mm. So to spin the ball at 60 rpm, the top wheel
// has to run 40 rpm above the wheels' average, and the bottom one 40 rpm below it.
pub const twist_per_turn = 40 * rpm

// One rpm moves a wheel's rim at pi millimeters a second.
fn rim_speed(wheel_speed: Int) -> Int { wheel_speed * 355 / 113 }

// The ball doesn't slip, so its top moves with one rim and its bottom with the other.
pub fn Pose.launch(self) -> Launch {
  Launch {
    speed: rim_speed((@top + @bottom) / 2),
    spin_speed: rim_speed((@top - @bottom) / 2),
    pan: @pan,
    tilt: @tilt,
    roll: @roll,
  }
}

test "the wheels' average gives the speed, and their difference gives the spin" {
  twist = 50 * twist_per_turn
  pose = Pose { top: 1000 * rpm + twist, bottom: 1000 * rpm - twist, pan: 1, tilt: 2, roll: 3 }

  // A ball that's 40 mm across and turns 50 times a second has a surface speed of 2 pi m/s.
  expect pose.launch()
    == Launch { speed: 3_141_592, spin_speed: 6_283_185, pan: 1, tilt: 2, roll: 3 }
}
