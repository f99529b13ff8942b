// A ball's flight for the tests to compare with, which shares no code with the real one.
import ./flight { Launch }

pub data PlainFlight { across: F64, depth: F64, clearance: F64?, seconds: F64 }

// A plain version in meters and floats, with steps that are 150 times as short.
pub fn plain_flight(launch: Launch) -> PlainFlight {
  pan = (F64(launch.pan) / 1000.0).to_radians()
  tilt = (F64(launch.tilt) / 1000.0).to_radians()
  roll = (F64(launch.roll) / 1000.0).to_radians()
  spin = F64(launch.spin_speed) / 1e6
  forward = [pan.sin() * tilt.cos(), pan.cos() * tilt.cos(), tilt.sin()]
  right = [pan.cos(), -pan.sin(), 0.0]
  up = [-pan.sin() * tilt.sin(), -pan.cos() * tilt.sin(), tilt.cos()]

  // Topspin pushes the ball this way at first, and lift turns the velocity in the plane that has
  // both this and `forward`.
  push = [0, 1, 2].map(i => right[i] * roll.sin() - up[i] * roll.cos())

  dt = 0.00005
  var position = [0.0, -1.37, 0.28], clearance: F64? = none, seconds = 0.0
  var velocity = forward.map(part => part * F64(launch.speed) / 1e6)
  while position[2] > 0.0 {
    var squares = 0.0, along_forward = 0.0, along_push = 0.0
    for i in 0..3 {
      squares += velocity[i] * velocity[i]
      along_forward += velocity[i] * forward[i]
      along_push += velocity[i] * push[i]
    }

    speed = squares.sqrt()
    lift = if spin == 0.0 { 0.0 } else { spin / (2.0 * spin.abs() + speed) }
    for i in 0..3 {
      turn = along_forward * push[i] - along_push * forward[i]
      pull = if i == 2 { 9.81 } else { 0.0 }
      change = (0.279 * speed * (lift * turn - 0.45 * velocity[i]) - pull) * dt
      position[i] += (velocity[i] + change / 2.0) * dt
      velocity[i] += change
    }

    seconds += dt
    if clearance is none and position[1] >= 0.0 { clearance = position[2] - 0.153 }
  }

  PlainFlight { across: position[0], depth: position[1], clearance, seconds }
}
