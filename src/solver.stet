// Finds the settings that land a shot on its spot, or says why there's none.

import ./court { Spot }
import ./drill { Arc, Spin }
import ./fixed { cos, degree, sin }
import ./flight { Flight, fly, is_in_play, millimeter }
import ./guesses
import ./pose { Pose, SpeedLimit, angle_tolerance, has_room_under, max_tilt, rpm, wheel_tolerance }
import ./search { Goal, Twist }

// The offset is the angle between the pose's roll and its spin's usual one, so it's 0 unless the
// setting is a shortcut.
pub data Setting { arc: Arc, pose: Pose, roll_offset: Int = 0 }

pub type Obstacle = too_much_spin | out_of_reach | too_near_edge | too_fast

// The reason to give a coach, who may have named the only arc to try. It names the arcs that were
// tried, since there may be a flight on some other.
pub fn Obstacle.reason(self, named_arc: Arc?) -> Text {
  match self {
    :too_much_spin => {
      arcs: Text = if named_arc is some(arc) {
        "the {arc.name} arc"
      } else {
        "any of the three arcs"
      }

      "the wheels can't run fast enough for this much spin on {arcs}"
    }
    :out_of_reach => if named_arc is some(arc) {
      "the {arc.name} arc doesn't come down there"
    } else {
      "none of the three arcs over the net comes down there"
    }
    :too_near_edge => "the spot is so near an edge that the ball might miss the table"
    :too_fast => "the ball would be faster than the speed limit"
  }
}

// The settings are in order from the lowest arc to the highest, each followed by its shortcuts.
pub type Solution = found(List<Setting>) | not_found(Obstacle)

// Whether the machine can take this pose, and it gives the ball this spin and lands it on the table
// within a millimeter of the spot each way.
pub spec fn delivers(pose: Pose, spot: Spot, spin: Spin) -> Bool {
  flown = fly(pose.launch())
  pose.top.abs() <= 6000 * rpm
    and pose.bottom.abs() <= 6000 * rpm
    and -40 * degree <= pose.pan <= 40 * degree
    and -20 * degree <= pose.tilt <= 55 * degree
    and -90 * degree <= pose.roll <= 90 * degree
    and is_set_for(pose, spin)
    and is_in_play(flown)
    and -1000 <= flown.across - spot.across_mm * 1000 <= 1000
    and -1000 <= flown.depth - spot.depth_mm * 1000 <= 1000
}

// Whether a pose has the wheel difference and the roll for this spin, or for a shortcut to it.
spec fn is_set_for(pose: Pose, spin: Spin) -> Bool {
  difference = pose.top - pose.bottom
  (difference == usual_difference(spin) and pose.roll == usual_roll(spin))
    or (spin.kind is :left | :right
      and difference == -usual_difference(spin)
      and pose.roll == -usual_roll(spin))
    or (spin.turns_per_second == 0 and difference == 0 and pose.roll.abs() is 45_000 | 90_000)
}

// Every setting, even a shortcut, gives a ball just the topspin and the sidespin of the usual one.
pub proof fn gives_spin(pose: Pose, spot: Spot, spin: Spin) {
  require delivers(pose, spot, spin)
  claim (pose.top - pose.bottom) * cos(pose.roll) == usual_difference(spin) * cos(usual_roll(spin))
  claim (pose.top - pose.bottom) * sin(pose.roll) == usual_difference(spin) * sin(usual_roll(spin))
}

spec fn usual_difference(spin: Spin) -> Int {
  direction = if spin.kind.is_backward { -1 } else { 1 }
  direction * spin.turns_per_second * 80 * rpm
}

spec fn usual_roll(spin: Spin) -> Int { spin.kind.roll_degrees * degree }

// Whether a ball lands a millimeter inside the table's edges, even after adding up how far the
// tolerance of each wheel and each angle would move it.
spec fn keeps_margin(pose: Pose) -> Bool {
  flown = fly(pose.launch())
  nudged = [
    fly(Pose { ..pose, top: pose.top + 4000 }.launch()),
    fly(Pose { ..pose, bottom: pose.bottom + 4000 }.launch()),
    fly(Pose { ..pose, pan: pose.pan + 50 }.launch()),
    fly(Pose { ..pose, tilt: pose.tilt + 50 }.launch()),
    fly(Pose { ..pose, roll: pose.roll + 50 }.launch()),
  ]
  flown.across.abs() + nudged.sum(other => (other.across - flown.across).abs()) <= 761_000
    and flown.depth + nudged.sum(other => (other.depth - flown.depth).abs()) <= 1_369_000
}

// Whether this is the setting that the search finds on its arc, or a usable shortcut to that one.
spec fn is_found(setting: Setting, spot: Spot, spin: Spin) -> Bool {
  solve_arc(spot, spin, setting.arc) returns pose
    and (setting == Setting { arc: setting.arc, pose }
      or with_shortcuts(Setting { arc: setting.arc, pose }, spot, spin).has(setting))
}

// Tries all three arcs, or just the one that's named.
pub fn solve(spot: Spot, spin: Spin, named_arc: Arc? = none) -> Solution {
  claim if result is :found(settings) {
    settings.size > 0 and every setting in settings {
      delivers(setting.pose, spot, spin) and keeps_margin(setting.pose)
    }
  }

  // Each arc that's allowed offers just its own setting and the shortcuts to that. So a shortcut
  // neither replaces a setting nor saves a shot that has none.
  claim every setting: Setting {
    (result is :found(settings) and settings.has(setting))
      == ((named_arc is none or named_arc == setting.arc) and is_found(setting, spot, spin))
  }

  claim if result is :found(settings) { settings[0].pose.roll == usual_roll(spin) }

  var settings = List<Setting>(), obstacle = Obstacle.out_of_reach
  for done, arc in Arc.all {
    invariant every setting: Setting {
      settings.has(setting)
        == (Int(setting.arc) < done
          and (named_arc is none or named_arc == setting.arc)
          and is_found(setting, spot, spin))
    }

    invariant every setting in settings {
      delivers(setting.pose, spot, spin) and keeps_margin(setting.pose)
    }

    if named_arc is some(named) and named != arc { continue }
    pose = solve_arc(spot, spin, arc) catch met {
      // The coach needs the reason from the arc that came nearest: one that reached the spot, or
      // else one that only lacked speed.
      if obstacle is :out_of_reach or met is :too_near_edge { obstacle = met }
      continue
    }

    settings.append(with_shortcuts(Setting { arc, pose }, spot, spin))
  }

  if settings.is_empty() { :not_found(obstacle) } else { :found(settings) }
}

// Keeps just the settings that are slow enough. A shot that had none anyway keeps its reason.
pub fn Solution.limited_to(take self, max_speed: SpeedLimit?) -> Solution {
  claim if max_speed is none or old self is :not_found(_) { result == old self }
  claim if max_speed is some(limit) and old self is :found(settings) {
    match result {
      :found(kept) => kept.size > 0 and every setting: Setting {
        kept.has(setting) == (settings.has(setting) and has_room_under(setting.pose, limit))
      }
      :not_found(obstacle) => obstacle is :too_fast
        and every setting in settings { not has_room_under(setting.pose, limit) }
    }
  }

  limit = max_speed else return self
  :found(settings) = self else return self
  slow = settings.filter(setting => setting.pose.is_slow_enough(limit))
  if slow.is_empty() { :not_found(:too_fast) } else { :found(slow) }
}

// A shot that's skipped with no arc named would be skipped on each of them.
pub proof fn naming_saves_no_shot(spot: Spot, spin: Spin, arc: Arc, max_speed: SpeedLimit?) {
  claim if solve(spot, spin) returns unnamed and solve(spot, spin, arc) returns named {
    if unnamed.limited_to(max_speed) is :not_found(_) {
      named.limited_to(max_speed) is :not_found(_)
    }
  }

  // A setting that the named arc keeps is one of the unnamed shot's too.
  if solve(spot, spin) returns unnamed {
    if solve(spot, spin, arc) returns named {
      if named.limited_to(max_speed) is :found(kept) {
        setting = kept[0]
        prove kept.has(setting)
        prove unnamed is :found(settings) and settings.has(setting)
      }
    }
  }
}

fn solve_arc(spot: Spot, spin: Spin, arc: Arc) -> Pose {
  claim if succeeds { delivers(result, spot, spin) and keeps_margin(result) }
  claim if succeeds { result.roll == usual_roll(spin) }

  goal = goal_for(spot, spin, arc) else fail Obstacle.too_much_spin
  attempt = search.refine(goal, guesses.first_guess(goal, arc))
  if not attempt.is_reached {
    // Faster wheels wouldn't help a head that can't tilt any higher.
    lacks_speed = attempt.aim.drive == goal.max_drive() and attempt.aim.tilt < max_tilt
    fail if lacks_speed { Obstacle.too_much_spin } else { :out_of_reach }
  }

  pose = goal.pose(attempt.aim)
  flown = fly(pose.launch())
  if not flown.clears_net() { fail Obstacle.out_of_reach }
  if not has_margin(pose, flown) { fail Obstacle.too_near_edge }
  pose
}

// Returns a setting that has its usual roll, and then each of its shortcuts that can be used.
fn with_shortcuts(usual: Setting, spot: Spot, spin: Spin) -> List<Setting> {
  proved require delivers(usual.pose, spot, spin) and keeps_margin(usual.pose)
  proved require usual.pose.roll == usual_roll(spin)
  claim result.first() == usual
  claim every setting in result { setting.arc == usual.arc }
  claim every setting in result {
    delivers(setting.pose, spot, spin) and keeps_margin(setting.pose)
  }

  var settings: List<Setting> = [usual]
  for pose in shortcuts(usual.pose, spin) {
    if not passes_checks(pose, spot) { continue }
    settings.push(Setting { ..usual, pose, roll_offset: (pose.roll - usual.pose.roll).abs() })
  }

  settings
}

// Returns the other poses that throw the same ball, and so may save the head a roll.
fn shortcuts(pose: Pose, spin: Spin) -> List<Pose> {
  claim if is_set_for(pose, spin) and pose.roll == usual_roll(spin) {
    every other in result { is_set_for(other, spin) }
  }

  if spin == drill.no_spin {
    [-90, -45, 45, 90].map(degrees => Pose { ..pose, roll: degrees * degree })
  } else if spin.kind is :left | :right {
    [Pose { ..pose, top: pose.bottom, bottom: pose.top, roll: -pose.roll }]
  } else {
    []
  }
}

// A shortcut needs a margin of its own, since the tolerances may move its ball in other directions.
fn passes_checks(shortcut: Pose, spot: Spot) -> Bool {
  claim if result { keeps_margin(shortcut) }

  flown = fly(shortcut.launch())
  (flown.across - spot.across_mm * millimeter).abs() <= search.accuracy
    and (flown.depth - spot.depth_mm * millimeter).abs() <= search.accuracy
    and has_margin(shortcut, flown)
}

// Returns none if the spin alone would take all of the wheels' speed.
fn goal_for(spot: Spot, spin: Spin, arc: Arc) -> Goal? {
  twist = Int(spin.turns_per_second) * pose.twist_per_turn
  Goal {
    across: spot.across_mm * millimeter,
    depth: spot.depth_mm * millimeter,
    clearance: arc.clearance_mm * millimeter,
    twist: try Twist.of(if spin.kind.is_backward { -twist } else { twist }),
    roll: spin.kind.roll_degrees * degree,
  }
}

// Whether the ball stays on the table however the machine errs within its tolerances. Errors this
// small simply add up, so five flights cover all 32 extremes, with a millimeter to spare.
fn has_margin(pose: Pose, flown: Flight) -> Bool {
  nudged_poses = [
    Pose { ..pose, top: pose.top + wheel_tolerance },
    Pose { ..pose, bottom: pose.bottom + wheel_tolerance },
    Pose { ..pose, pan: pose.pan + angle_tolerance },
    Pose { ..pose, tilt: pose.tilt + angle_tolerance },
    Pose { ..pose, roll: pose.roll + angle_tolerance },
  ]
  var widest = flown.across.abs() + millimeter, deepest = flown.depth + millimeter
  for nudged_pose in nudged_poses {
    nudged = fly(nudged_pose.launch())
    widest += (nudged.across - flown.across).abs()
    deepest += (nudged.depth - flown.depth).abs()
  }

  flown.is_good() and Flight { ..flown, across: widest, depth: deepest }.is_good()
}
