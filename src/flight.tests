import ./fixed { degree }
import ./float_model { plain_flight }

fn is_within_3_mm(micrometers: Int, meters: F64) -> Bool {
  (F64(micrometers) / 1e6 - meters).abs() < 0.003
}

test "fixed point agrees with a plain version in floats" {
  (speed, tilt) = each((11 * meter, 0), (7 * meter, 10 * degree), (5 * meter, 45 * degree))
  launch = Launch {
    speed,
    spin_speed: each(-8 * meter, 0, 2 * meter, 8 * meter),
    pan: each(0, 15 * degree),
    tilt,
    roll: each(0, -45 * degree, 90 * degree),
  }

  flight = fly(launch)
  plain = plain_flight(launch)
  expect is_within_3_mm(flight.across, plain.across) and is_within_3_mm(flight.depth, plain.depth)
  expect (F64(flight.air_ms) - 1000.0 * plain.seconds).abs() < 1.5
  expect (flight.crossing is none) == (plain.clearance is none)
  if flight.crossing is some(crossing) and plain.clearance is some(clearance) {
    expect is_within_3_mm(crossing.clearance, clearance)
  }
}

const drive = Launch { speed: 6 * meter, spin_speed: 0, pan: 0, tilt: 10 * degree, roll: 0 }

test "topspin dips, backspin floats and sidespin curves" {
  plain = fly(drive)
  expect fly(Launch { ..drive, spin_speed: 5 * meter }).depth < plain.depth - 200 * millimeter
  expect fly(Launch { ..drive, spin_speed: -5 * meter }).depth > plain.depth + 200 * millimeter
  expect plain.across == 0
  expect fly(Launch { ..drive, spin_speed: 5 * meter, roll: 90 * degree }).across > 100 * millimeter
}

test "a ball is only good if it clears the net and lands on the player's half" {
  expect fly(drive).is_good()
  expect not fly(Launch { ..drive, speed: 9 * meter }).is_good()
  expect not fly(Launch { ..drive, pan: -25 * degree }).is_good()
  expect fly(Launch { ..drive, speed: 2 * meter }).crossing is none
  expect fly(Launch { ..drive, tilt: 3 * degree }).crossing is some(low) and low.hits_net
}

test "a steep ball clips a net that a flat one at the same height clears" {
  position = Vector { x: 0, y: 0, z: 163 * millimeter }
  flat = Ball { position, velocity: Vector { x: 0, y: 5 * meter, z: 0 } }
  steep = Ball { position, velocity: Vector { x: 0, y: meter, z: -3 * meter } }
  expect flat.crossing() == Crossing { clearance: 10 * millimeter, hits_net: false }
  expect steep.crossing() == Crossing { clearance: 10 * millimeter, hits_net: true }
}

test "any launch comes down, and so does its mirror image" (launch: Launch) {
  flight = fly(launch)
  mirrored = fly(Launch { ..launch, pan: -launch.pan, roll: -launch.roll })
  expect mirrored == Flight { ..flight, across: -flight.across }
}

test "the most extreme launches come down without overflow" {
  flight = fly(Launch {
    speed: each(-30 * meter, 0, 30 * meter),
    spin_speed: each(-30 * meter, 0, 30 * meter),
    pan: each(0, 100 * degree),
    tilt: each(-100 * degree, 0, 90 * degree),
    roll: each(0, 100 * degree),
  })

  expect flight.across.abs() < 30 * meter and flight.depth.abs() < 30 * meter
}

// Every claim that a ball clears the net rests on `hits_net`, so this checks it by another method.
test "a ball hits the net just if it comes within its radius of the top, or passes under it" {
  for clearance_mm in -30..=120 by 3 {
    for rise in [-9, -5, -2, -1, 0, 1, 3] {
      // Follow the ball's center in steps of 0.1 mm, measuring from the top of the net.
      center_mm = F64(clearance_mm) + 20.0
      var nearest_mm = F64.infinity()
      for step in -1000..=1000 {
        y = F64(step) / 10.0
        z = center_mm + y * F64(rise) / 2.0
        nearest_mm = min(nearest_mm, (y * y + z * z).sqrt())
      }

      if (nearest_mm - 20.0).abs() < 0.01 { continue }  // It's too close for floats to call.
      ball = Ball {
        position: Vector { x: 0, y: 0, z: (153 + clearance_mm) * millimeter },
        velocity: Vector { x: 3 * meter, y: 2 * meter, z: rise * meter },
      }

      expect ball.crossing().hits_net == (center_mm < 0.0 or nearest_mm < 20.0)
    }
  }
}
