import random
import ./court { Across, Depth }
import ./drill { SpinKind }
import ./float_model { plain_flight }
import ./search { Aim }

fn obstacle_for(
  across_mm: Across,
  depth_mm: Depth,
  kind: SpinKind,
  turns_per_second: u16,
) -> Obstacle? {
  match solve(Spot { across_mm, depth_mm }, Spin { kind, turns_per_second }) {
    :found(_) => none
    :not_found(obstacle) => obstacle
  }
}

test obstacle_for {
  0, 900, :top, 0      => none
  -700, 1300, :top, 70 => none
  0, 150, :back, 100   => none
  0, 1300, :top, 100   => :too_much_spin
  0, 700, :back, 142   => :too_much_spin
  0, 700, :left, 65535 => :too_much_spin
  0, 0, :top, 0        => :out_of_reach
  0, 60, :back, 30     => :out_of_reach
  762, 900, :top, 20   => :too_near_edge
  -762, 900, :top, 20  => :too_near_edge
  0, 1370, :back, 20   => :too_near_edge
  762, 140, :top, 40   => :too_near_edge  // though the higher arcs are out of reach
}

test "heavy spin near the net is refused for the right reason" {
  expect obstacle_for(-545, 207, :right, 117) is none
  expect obstacle_for(-545, 207, :right, 118) == :too_much_spin

  expect obstacle_for(0, 150, :top, 117) is none
  expect obstacle_for(0, 50, :top, 117) == :out_of_reach
}

test "a refusal doesn't deny a shot that the machine could throw on another arc" {
  // These are a lob, and a drop that clears the net by 33 mm.
  (depth_mm, turns_per_second, pose) = each(
    (900, 100, Pose { top: 5738 * rpm, bottom: -2262 * rpm, pan: 0, tilt: 35 * degree, roll: 0 }),
    (100, 0, Pose { top: 1263 * rpm, bottom: 1263 * rpm, pan: 0, tilt: 54 * degree, roll: 0 }),
  )
  flown = fly(pose.launch())
  expect flown.is_good() and (flown.depth - depth_mm * 1000).abs() <= 2000

  obstacle = obstacle_for(0, depth_mm, :top, u16(turns_per_second)) else return
  expect obstacle.reason(named_arc: none).contains("of the three arcs")
}

// Whether a reason points at what the coach would have to change.
fn is_apt(obstacle: Obstacle, spot: Spot, turns_per_second: Int) -> Bool {
  // Less spin is no help at the foot of the net, unless the ball would hardly get that far.
  crippling_spin = if spot.across_mm.abs() > 700 { 117 } else { 118 }
  match obstacle {
    :too_much_spin => turns_per_second >= if spot.depth_mm < 95 { crippling_spin } else { 70 }
    :out_of_reach => spot.depth_mm < 130
    :too_near_edge => spot.across_mm.abs() > 762 - 20 or spot.depth_mm > 1370 - 20
    :too_fast => false  // There's no limit here.
  }
}

test "every refusal names what the coach would have to change" {
  set_time_limit(120s)
  kind = each(SpinKind.all)
  for across_mm in [-545, 0, 300, 760] {
    for depth_mm in [0, 30, 60, 90, 110, 150, 175, 207, 300, 700, 1100, 1365] {
      for rate in [0, 40, 80, 105, 110, 113, 115, 116, 117, 118, 119, 120, 125, 142, 143] {
        obstacle = obstacle_for(across_mm, depth_mm, kind, u16(rate)) else continue
        expect is_apt(obstacle, Spot { across_mm, depth_mm }, rate)
      }
    }
  }
}

test "every ordinary shot has a setting" {
  set_time_limit(120s)
  for kind in SpinKind.all {
    for across_mm in [-740, -300, 0, 740] {
      for depth_mm in [200, 450, 800, 1100, 1345] {
        for turns_per_second in [0, 5, 30, 60] {
          expect obstacle_for(across_mm, depth_mm, kind, u16(turns_per_second)) is none
        }
      }
    }
  }
}

test "a spin curves the ball the way that its name says" {
  kind = each(SpinKind.all)
  spot = Spot { across_mm: 0, depth_mm: 900 }
  :found(settings) = solve(spot, Spin { kind, turns_per_second: 40 }) else panic("no setting")
  pose = settings[0].pose

  // To land on the center line, a ball that curves left has to start out to the right.
  expect (pose.pan > degree) == kind.word.contains("left")
  expect (pose.pan < -degree) == kind.word.contains("right")
  expect (pose.top < pose.bottom) == kind.word.contains("back")
}

fn poses_on(arc: Arc, spot: Spot, spin: Spin) -> List<Pose> {
  :found(settings) = solve(spot, spin) else return []
  settings.filter(setting => setting.arc == arc).map(setting => setting.pose)
}

// An arc offers its own setting, and then each shortcut to it that has a margin.
fn expect_shortcuts(arc: Arc, spot: Spot, spin: Spin) {
  usual = solve_arc(spot, spin, arc) catch _ {
    expect poses_on(arc, spot, spin).is_empty()
    return
  }

  swapped = Pose { ..usual, top: usual.bottom, bottom: usual.top }
  others: List<Pose> = match spin.label().cut(':').0 {
    "left" => [Pose { ..swapped, roll: 90 * degree }]
    "right" => [Pose { ..swapped, roll: -90 * degree }]
    "none" => [-90_000, -45_000, 45_000, 90_000].map(roll => Pose { ..usual, roll })
    else => []
  }

  flown = fly(usual.launch())
  expect others.all(other => fly(other.launch()) == flown)
  expect poses_on(arc, spot, spin) == [usual] + others.filter(other => has_margin(other, flown))
}

test "a setting offers just its spin's shortcuts, and they fly exactly as it does" (
  arc: Arc,
  spot: Spot,
  rate: u8,
) {
  expect_shortcuts(arc, spot, drill.no_spin)
  for kind in SpinKind.all {
    expect_shortcuts(arc, spot, Spin { kind, turns_per_second: 1 + u16(rate) / 2 })
  }
}

test "beside a sideline, a shortcut is refused if it has no margin of its own" {
  // Once the head is rolled, the wheels' tolerance is sidespin.
  spot = Spot { across_mm: 756, depth_mm: 800 }
  expect Arc.all.any(arc => 0 < poses_on(arc, spot, drill.no_spin).size < 5)
  for arc in Arc.all { expect_shortcuts(arc, spot, drill.no_spin) }
  expect_good_at_every_extreme(spot, drill.no_spin)
}

// Flies the ball with each of the five parts at each end of its tolerance.
fn expect_good_at_every_extreme(spot: Spot, spin: Spin) {
  :found(settings) = solve(spot, spin) else return
  for setting in settings {
    for corner in 0..32 {
      signs = [0, 1, 2, 3, 4].map(bit => 2 * ((corner >> bit) & 1) - 1)
      flown = fly(
        Pose {
          top: setting.pose.top + signs[0] * 4000,
          bottom: setting.pose.bottom + signs[1] * 4000,
          pan: setting.pose.pan + signs[2] * 50,
          tilt: setting.pose.tilt + signs[3] * 50,
          roll: setting.pose.roll + signs[4] * 50,
        }.launch()
      )
      expect flown.is_good()
      expect (flown.across - spot.across_mm * 1000).abs() <= 10_000
      expect (flown.depth - spot.depth_mm * 1000).abs() <= 25_000
    }
  }
}

test "within tolerance, a ball is good and near its spot" (spot: Spot, kind: SpinKind, rate: u8) {
  expect_good_at_every_extreme(spot, Spin { kind, turns_per_second: rate })
}

test "within tolerance, a ball is good even beside an edge or the net" {
  set_time_limit(120s)
  spin = Spin { kind: each(:top, :back, :right, :back_left), turns_per_second: each(0, 10, 60) }
  for inset in 0..24 by 2 {
    expect_good_at_every_extreme(Spot { across_mm: 762 - inset, depth_mm: 1000 }, spin)
    expect_good_at_every_extreme(Spot { across_mm: -700, depth_mm: 1370 - inset }, spin)
    expect_good_at_every_extreme(Spot { across_mm: 700, depth_mm: 60 + 4 * inset }, spin)
  }
}

test "the table's guess loses no shot that another guess finds" (
  spot: Spot,
  kind: SpinKind,
  rate: u8,
  arc: Arc,
) {
  goal = goal_for(spot, Spin { kind, turns_per_second: rate }, arc) else return
  if search.refine(goal, guesses.first_guess(goal, arc)).is_reached { return }
  for (drive, tilt) in [(1400, 50), (1800, 20), (2500, 10), (4000, 2)] {
    guess = Aim { drive: drive * rpm, pan: 0, tilt: tilt * degree }
    other = search.refine(goal, guess)

    // Right at a limit, it's a matter of luck whether a search stops inside its last millimeter.
    is_at_limit = other.aim.drive > goal.max_drive() - 10 * rpm or other.aim.tilt > 54 * degree
    expect not other.is_reached or is_at_limit
  }
}

test "a shot is found even if its first guess is beyond the wheels' limit" {
  spot = Spot { across_mm: 165, depth_mm: 1151 }
  expect solve_arc(spot, Spin { kind: :top_right, turns_per_second: 90 }, :high) succeeds
}

test "a short shot isn't lost between two that are found" {
  (across_mm, depth_mm, kind, rate) = each(
    (0, 130, SpinKind.back, 80),
    (-156, 130, SpinKind.right, 9),
    (600, 153, SpinKind.back, 118),
  )
  for nearby_mm in depth_mm - 5..=depth_mm + 5 {
    expect obstacle_for(across_mm, nearby_mm, kind, u16(rate)) is none
  }
}

// Works backward, without the search: it fixes the head, halves its way to the drive that gives the
// arc's clearance, and returns the spot where that ball lands. It keeps 3 rpm in hand, since the
// spot is rounded.
fn spot_reached_by(spin: Spin, arc: Arc, pan: Int, tilt: Int) -> Spot? {
  goal = try goal_for(Spot { across_mm: 0, depth_mm: 0 }, spin, arc)
  var slow = search.min_drive, fast = goal.max_drive() - 3 * rpm
  while fast - slow > rpm / 100 {
    drive = (slow + fast) / 2
    crossing = fly(goal.pose(Aim { drive, pan, tilt }).launch()).crossing
    if crossing is some(passed) and passed.clearance >= goal.clearance {
      fast = drive
    } else {
      slow = drive
    }
  }

  flown = fly(goal.pose(Aim { drive: fast, pan, tilt }).launch())
  if ((try flown.crossing).clearance - goal.clearance).abs() > 200 { return none }
  Spot {
    across_mm: try Across.of((flown.across + 500).floor_div(1000)),
    depth_mm: try Depth.of((flown.depth + 500).floor_div(1000)),
  }
}

test "a spot that some setting reaches on an arc is found on that arc" {
  set_time_limit(120s)

  // Most of the draws are where a search is hardest: steep balls, and wheels near their limit.
  (lowest_tilt, lightest_spin, arcs) = each((-5, 0, 3), (50, 0, 1), (40, 112, 1), (40, 112, 3))
  var rng = random.new(1), reachable = 0
  for _ in 0..8000 {
    spin = Spin {
      kind: SpinKind.all[rng.below(8)],
      turns_per_second: u16(lightest_spin + rng.below(122 - lightest_spin)),
    }

    // The head stays a little inside its limits too.
    pan = rng.below(79 * degree) - 39_500
    tilt = 54_800 - rng.below(54_800 - lowest_tilt * degree)
    arc = Arc.all[rng.below(arcs)]
    spot = spot_reached_by(spin, arc, pan, tilt) else continue
    reachable += 1
    _ = solve_arc(spot, spin, arc) catch obstacle { expect obstacle is :too_near_edge }
  }

  expect reachable > 2000
}

// The claims take a word's direction and roll from SpinKind, so this is what checks that table.
fn twist_and_roll(word: Str) -> (Int, Int) {
  shot = drill.parse("0 900 {word} 1").shots[0]
  :found(settings) = solve(shot.spot, shot.spin) else panic("no setting")
  pose = settings[0].pose
  ((pose.top - pose.bottom) / rpm, pose.roll / degree)
}

test twist_and_roll {
  "none"          => (0, 0)
  "left:0"        => (0, 0)
  "top:10"        => (800, 0)
  "back:10"       => (-800, 0)
  "left:10"       => (800, -90)
  "right:10"      => (800, 90)
  "top-left:10"   => (800, -45)
  "top-right:10"  => (800, 45)
  "back-left:10"  => (-800, 45)
  "back-right:10" => (-800, -45)
}

test "a named arc offers just what it does unnamed, whatever the others do" (
  arc: Arc,
  spot: Spot,
  kind: SpinKind,
  rate: u8,
) {
  spin = if rate < 64 { drill.no_spin } else { Spin { kind, turns_per_second: u16(rate - 63) } }
  match solve(spot, spin, arc) {
    :found(settings) => expect settings.map(setting => setting.pose) == poses_on(arc, spot, spin)
    :not_found(_) => expect poses_on(arc, spot, spin).is_empty()
  }
}

fn reason_for(line: Str) -> Text? {
  shot = drill.parse(line).shots[0]
  :not_found(obstacle) = solve(shot.spot, shot.spin, shot.arc) else return none
  obstacle.reason(shot.arc)
}

test reason_for {
  "0 1300 top:70 1"       => none
  "0 1300 top:70 1 low"   => "the wheels can't run fast enough for this much spin on the low arc"
  "0 130 none 1"          => none
  "0 130 none 1 high"     => "the high arc doesn't come down there"
  "762 140 top:40 1 low"  => "the spot is so near an edge that the ball might miss the table"
  "762 140 top:40 1 high" => "the high arc doesn't come down there"
}

fn arcs_or_reason(line: Str, limit: SpeedLimit) -> Text {
  shot = drill.parse(line).shots[0]
  match solve(shot.spot, shot.spin, shot.arc).limited_to(limit) {
    :found(settings) => settings.map(setting => setting.arc.name).join(" ")
    :not_found(obstacle) => obstacle.reason(shot.arc)
  }
}

test arcs_or_reason {
  "-500 1150 top:30 2", 20        => "low medium high"
  "-500 1150 top:30 2", 10        => "medium high"
  "-500 1150 top:30 2", 7.64      => "high"
  "-500 1150 top:30 2", 7.63      => "the ball would be faster than the speed limit"
  "-500 1150 top:30 2 medium", 10 => "medium"
  "-500 1150 top:30 2 low", 10    => "the ball would be faster than the speed limit"
  "0 900 left:20 2", 7            => "medium medium high high"
  "762 900 none 1", 1             => "the spot is so near an edge that the ball might miss the table"
  "0 130 none 1", 3               => "the ball would be faster than the speed limit"
  "0 130 none 1 high", 3          => "the high arc doesn't come down there"
}

// Two of these errors, and a millisecond in a forecast wait, make up the 5 ms that a warning
// allows.
test "a setting's time in the air is right to 2 ms" (spot: Spot, kind: SpinKind, rate: u8) {
  :found(settings) = solve(spot, Spin { kind, turns_per_second: rate / 2 }) else return
  for setting in settings {
    launch = setting.pose.launch()
    expect (F64(fly(launch).air_ms) - 1000.0 * plain_flight(launch).seconds).abs() < 2.0
  }
}
