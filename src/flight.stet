// Flies a ball under gravity, drag and the lift from its spin, in fixed point.
//
// Lengths are in micrometers, and speeds in micrometers a second. x is to the player's right of the
// center line, y is past the net, and z is the height of the ball's lowest point above the table.
// The spin doesn't fade, since a real ball loses only a few percent of it in one flight.

import ./court
import ./fixed { Angle, Vector, cos, one, scale, sin }

pub const millimeter = 1000
pub const meter = 1000 * millimeter

// The head is above the middle of the machine's end of the table.
pub const head = Vector { x: 0, y: -court.half_length_mm * millimeter, z: 280 * millimeter }

const gravity = 9_810_000
const steps_per_second = 128
const step_time = one / steps_per_second  // in seconds

// This is a minute. The fastest launch has the energy to rise 46 m, and no ball can glide that
// long.
const max_steps = 60 * steps_per_second

// The air's density times the ball's cross-section, over twice the ball's mass, is 0.279 a meter.
const air_per_meter = one * 279 / 1000
const drag_coefficient = one * 45 / 100

pub type Speed = Int where -30 * meter <= it <= 30 * meter

pub data Launch {
  speed: Speed,
  spin_speed: Speed,  // how fast the spin moves the ball's surface, and negative for backspin
  pan: Angle,         // to the player's right
  tilt: Angle,        // upward
  roll: Angle,        // a positive roll makes topspin curve to the player's right
}

pub data Crossing {
  clearance: Int,  // how far the ball is above the net, as its center passes over
  hits_net: Bool,
}

// Where the ball comes down to the table's height if nothing is in its way, how long that takes,
// and how it passed the net, which is none if it fell short.
pub data Flight { across: Int, depth: Int, air_ms: Int, crossing: Crossing? }

data Ball { position: Vector, velocity: Vector }

pub fn fly(launch: Launch) -> Flight {
  heading = Vector { x: sin(launch.pan), y: cos(launch.pan), z: 0 }
  forward = Vector { ..heading.scaled(cos(launch.tilt)), z: sin(launch.tilt) }
  axis = spin_axis(launch, heading)

  var ball = Ball { position: head, velocity: forward.scaled(launch.speed) }
  var crossing: Crossing? = none

  for steps in 0..max_steps {
    next = ball.after_step(axis, launch.spin_speed)
    if ball.position.y < 0 and next.position.y >= 0 {
      crossing = ball.toward(next, -ball.position.y, next.position.y - ball.position.y).crossing()
    }

    if next.position.z <= 0 {
      fall = ball.position.z - next.position.z
      landed = ball.toward(next, ball.position.z, fall).position
      air_ms = (1000 * steps + 1000 * ball.position.z / fall) / steps_per_second
      return Flight { across: landed.x, depth: landed.y, air_ms, crossing }
    }

    ball = next
  }

  panic("the air only turns a ball and slows it, so gravity brings it down")
}

// Returns the direction whose cross product with the velocity is the way that topspin pushes.
fn spin_axis(launch: Launch, heading: Vector) -> Vector {
  right = Vector { x: heading.y, y: -heading.x, z: 0 }
  up = Vector { ..heading.scaled(-sin(launch.tilt)), z: cos(launch.tilt) }
  right.scaled(-cos(launch.roll)).plus(up.scaled(-sin(launch.roll)))
}

fn acceleration(velocity: Vector, axis: Vector, spin_speed: Speed) -> Vector {
  speed = velocity.length()
  air_per_second = speed * air_per_meter / meter

  // Lift grows with the spin, but its coefficient never reaches a half.
  lift_coefficient = if spin_speed == 0 {
    0
  } else {
    spin_speed * one / (2 * spin_speed.abs() + speed)
  }

  drag = velocity.scaled(-scale(air_per_second, drag_coefficient))
  lift = axis.cross(velocity).scaled(scale(air_per_second, lift_coefficient))
  drag.plus(lift).plus(Vector { x: 0, y: 0, z: -gravity })
}

// Takes one step by the midpoint method.
fn Ball.after_step(self, axis: Vector, spin_speed: Speed) -> Ball {
  halfway = @velocity.plus(acceleration(@velocity, axis, spin_speed).scaled(step_time / 2))
  Ball {
    position: @position.plus(halfway.scaled(step_time)),
    velocity: @velocity.plus(acceleration(halfway, axis, spin_speed).scaled(step_time)),
  }
}

// Returns the ball when it has gone part / whole of the way to the next one.
fn Ball.toward(self, next: Ball, part: Int, whole: Int) -> Ball {
  share = part * one / whole
  Ball {
    position: @position.scaled(one - share).plus(next.position.scaled(share)),
    velocity: @velocity.scaled(one - share).plus(next.velocity.scaled(share)),
  }
}

// A ball that's falling steeply can be above the net here and still clip it with its side, so this
// measures from the top of the net to the line that the ball's center is following.
fn Ball.crossing(self) -> Crossing {
  radius = court.ball_radius_mm * millimeter
  clearance = @position.z - court.net_height_mm * millimeter
  speed_seen_from_side = Vector { ..@velocity, x: 0 }.length()
  hits_net = (clearance + radius) * @velocity.y <= radius * speed_seen_from_side
  Crossing { clearance, hits_net }
}

pub fn Flight.clears_net(self) -> Bool { @crossing is some(crossing) and not crossing.hits_net }

// Whether the ball clears the net, and lands on the player's half of a standard table.
pub spec fn is_in_play(flown: Flight) -> Bool {
  (flown.crossing is some(crossing) and not crossing.hits_net)
    and -762_000 <= flown.across <= 762_000
    and 0 <= flown.depth <= 1_370_000
}

pub fn Flight.is_good(self) -> Bool {
  claim result == is_in_play(self)

  @clears_net()
    and @across.abs() <= court.half_width_mm * millimeter
    and 0 <= @depth <= court.half_length_mm * millimeter
}
