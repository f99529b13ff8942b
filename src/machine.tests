import ./fixed { degree }
import ./pose { rpm }

const topspin = Pose { top: 4000 * rpm, bottom: 1000 * rpm, pan: 0, tilt: 10 * degree, roll: 0 }
const backspin = Pose { ..topspin, top: -500 * rpm, bottom: 3500 * rpm }

fn changeover(from: Pose, to: Pose) -> Changeover {
  var machine = Machine.after_ball(from)
  machine.change_to(to)
}

test "the same shot again only waits for the feeder" {
  expect changeover(topspin, topspin) == Changeover { ms: 400, slowest: :feeder }
}

test "topspin to backspin waits for the wheels" {
  // The ball takes 20 ms, and leaves the top wheel at 3699 rpm. That then takes 808 ms at its full
  // rate, 116 ms to ease in from 160 rpm to 4, and 20 ms to count as settled.
  change = changeover(topspin, backspin)
  expect change.slowest is :wheels and 960 <= change.ms <= 966
}

test "rolling the head over waits for the head" {
  // After the ball's 20 ms, that's 1468 ms at its full rate, about 133 to ease in, and 20 to
  // settle.
  change = changeover(Pose { ..topspin, roll: -90 * degree }, Pose { ..topspin, roll: 90 * degree })
  expect change.slowest is :head and 1635 <= change.ms <= 1645
}

test "a passing ball slows the wheels, and stops the head and the feeder" {
  var machine = Machine.new()
  _ = machine.change_to(topspin)
  machine.hold(1000)
  expect machine.release() == topspin

  machine.aim(Pose { ..topspin, pan: 20 * degree })
  for _ in 0..20 { machine.tick() }
  expect machine.pose.top / rpm == 3698 and machine.pose.bottom / rpm == 924
  expect machine.pose.pan == 0 and machine.loading_ms_left == 380

  machine.tick()
  expect machine.pose.top / rpm == 3703 and machine.pose.pan == 120
  expect machine.loading_ms_left == 379
}

fn gaps(a: Pose, b: Pose) -> (Int, Int) {
  wheels = max((a.top - b.top).abs(), (a.bottom - b.bottom).abs())
  head = max((a.pan - b.pan).abs(), max((a.tilt - b.tilt).abs(), (a.roll - b.roll).abs()))
  (wheels, head)
}

test "it's ready as soon as it has a ball and has been in tolerance for 20 ms" (
  from: Pose,
  to: Pose,
) {
  var machine = Machine.after_ball(from), last_unsteady_ms = 0
  machine.aim(to)
  change = changeover(from, to)
  for ms in 1..=change.ms {
    before = machine.pose
    machine.tick()
    (wheel_step, head_step) = gaps(before, machine.pose)
    expect ms <= 20 or (wheel_step <= 5000 and head_step <= 120)

    (wheel_gap, head_gap) = gaps(machine.pose, to)
    if wheel_gap > 4000 or head_gap > 50 { last_unsteady_ms = ms }
  }

  expect change.ms == max(last_unsteady_ms + 20, 400)
}

fn expect_true_forecasts(from: Pose, to: Pose) {
  expect forecast(from, to) == changeover(from, to)
  var fresh = Machine.new()
  expect forecast(none, to) == fresh.change_to(to)
}

test "a forecast is just what the machine then does" (from: Pose, to: Pose) {
  expect_true_forecasts(from, to)
}

test "a forecast is right for small changes too, and where the parts tie" {
  for gap in 0..5000 {
    expect_true_forecasts(at_rest, Pose { ..at_rest, bottom: gap * 40 })
    expect_true_forecasts(at_rest, Pose { ..at_rest, tilt: -gap })
    expect_true_forecasts(at_rest, Pose { ..at_rest, top: gap * 500, roll: 33 * degree })
    expect_true_forecasts(at_rest, Pose { ..at_rest, pan: gap * 10 })
  }
}

test "a long pause is skipped, and ends exactly on the target" {
  var machine = Machine.new()
  _ = machine.change_to(backspin)
  expect machine.pose != backspin
  ready_ms = machine.elapsed_ms
  machine.hold(1 << 40)
  expect machine.pose == backspin and machine.elapsed_ms == ready_ms + (1 << 40)
}
