import random
import ./machine { Machine }
import ./random_drills { DrawnDrill, line_for, once_each, random_shots }

fn arcs_for(text: Str, max_speed: SpeedLimit? = none) -> List<Arc?> {
  plan(drill.parse(text), max_speed).steps.map(step => {
    if step.action is :throw(setting) { some(setting.arc) } else { none }
  })
}

test "with time to spare, every ball takes the lowest arc" {
  expect arcs_for("0 800 top:40 2\n0 800 back:40 2\n0 800 top:40 2") == [:low, :low, :low]
}

test "in a hurry, topspin is thrown higher so that the top wheel has less to change" {
  expect arcs_for("0 800 back:40 2\n0 800 top:40 0.9\n0 800 back:40 0.9") == [:low, :medium, :low]
}

test "a named arc is kept even if it costs a wait, and the others are planned around it" {
  expect arcs_for("0 800 back:40 2\n0 800 top:40 0.9 low\n0 800 top:40 2 high")
    == [:low, :low, :high]
  expect arcs_for("0 900 top:30 2 high\n0 900 top:30 0.4") == [:high, :medium]
  expect arcs_for("0 1300 top:70 2 low\n0 1300 top:70 2") == [none, :high]
}

test "a shot that's too fast takes the lowest arc that isn't, unless it names its own" {
  expect arcs_for("-500 1150 top:30 2\n0 900 none 2", 10) == [:medium, :low]
  expect arcs_for("-500 1150 top:30 2\n0 900 none 2", 8) == [:high, :medium]
  expect arcs_for("-500 1150 top:30 2 low\n-500 1150 top:30 2 high", 10) == [none, :high]
}

test "a shot with no setting keeps its place, and the others are planned around it" {
  expect arcs_for("0 0 none 1\n0 800 back:40 2\n0 0 none 0\n0 800 top:40 0.9\n0 0 none 1")
    == [none, :low, none, :medium, none]
  expect arcs_for("0 0 none 1") == [none]
  expect plan(drill.parse("")).steps.is_empty()
}

test "the machine has a skipped shot's time, or a rest's, to get ready in" {
  expect arcs_for("0 800 back:40 2\nrest 9\n0 800 top:40 0.9") == [:low, :low]
  expect arcs_for("0 800 back:40 2\n0 0 none 9\n0 800 top:40 0.9") == [:low, none, :low]
}

data RealChange { ms: Int, wait_ms: Int }

// Runs the machine through these shots, each with its setting, or skipped if it has none.
fn real_changes(shots: [Shot], settings: [Setting?]) -> List<RealChange?> {
  var changes = List<RealChange?>(), machine = Machine.new(), spare_ms = 0
  for i, shot in shots {
    spare_ms += shot.interval_ms
    setting = settings[i] else {
      changes.push(none)
      continue
    }

    ms = machine.change_to(setting.pose).ms
    changes.push(RealChange { ms, wait_ms: max(ms - spare_ms, 0) })
    machine = Machine.after_ball(setting.pose)
    spare_ms = 0
  }

  changes
}

// The total wait, the total height of the arcs and the total degrees from the usual rolls.
fn cost_of(shots: [Shot], settings: [Setting?]) -> (Int, Int, Int) {
  var height = 0, degrees = 0
  for i, shot in shots {
    setting = settings[i] else continue
    height += setting.arc.clearance_mm
    degrees += (setting.pose.roll / 1000 - shot.spin.kind.roll_degrees).abs()
  }

  (real_changes(shots, settings).sum(change => change?.wait_ms else 0), height, degrees)
}

fn Action.setting(self) -> Setting? {
  if self is :throw(setting) { setting } else { none }
}

fn Plan.settings(self) -> List<Setting?> { @steps.map(step => step.action.setting()) }

// How fast a setting's ball would leave with both wheels 4 rpm fast, in meters a second.
fn top_speed(setting: Setting) -> F64 {
  average_rpm = F64(setting.pose.top + setting.pose.bottom) / 2000.0 + 4.0
  average_rpm / 60.0 * 0.06 * 355.0 / 113.0
}

// Returns every way to give each of these shots one setting that's slow enough, on its arc if it
// names one.
fn combinations(shots: [Shot], max_speed: SpeedLimit?) -> List<List<Setting?>> {
  last = shots.last() else return [[]]
  var choices = List<Setting?>()
  if solver.solve(last.spot, last.spin) is :found(settings) {
    for setting in settings {
      if max_speed is some(limit) and top_speed(setting) > F64(limit.units) / 100.0 { continue }
      if last.arc is none or last.arc == setting.arc { choices.push(setting) }
    }
  }

  if choices.is_empty() { choices.push(none) }
  combinations(shots[..shots.size - 1], max_speed)
    .flat_map(before => choices.map(choice => before + [choice]))
}

test "no other choice of arcs and shortcuts is better" (seed: u32) {
  set_time_limit(120s)
  shots = random_shots(4, seed)
  costs = combinations(shots, max_speed: none).map(choice => cost_of(shots, choice))
  expect cost_of(shots, plan(once_each(shots)).settings()) == costs.min()
}

test "a long drill never waits longer than it would without shortcuts" (seed: u32) {
  shots = random_shots(30, seed)
  usual: List<Solution> = shots.map(shot => match solver.solve(shot.spot, shot.spin) {
    :found(settings) => :found(settings.filter(setting => setting.roll_offset == 0))
    :not_found(obstacle) => :not_found(obstacle)
  })

  drawn = once_each(shots)
  without =
    choose(drawn, usual, due_times(drawn, usual), max_speed: none).map(action => action.setting())
  expect cost_of(shots, plan(drawn).settings()) <= cost_of(shots, without)
}

// Some of the shots name their arc.
fn random_drill(count: Int, seed: u32) -> DrawnDrill {
  var rng = random.new(seed)
  lines =
    random_shots(count, seed).map(shot => line_for(Shot { ..shot, arc: Arc.all.get(rng.below(9)) }))
  random_drills.with_repeats(lines, edit rng)
}

// Returns the shots of a drill with every round written out, and each rest added to an interval.
fn shots_as_run(drawn: DrawnDrill) -> List<Shot> {
  plain = drill.parse(drawn.text_without_repeats())
  plain.turns.map(turn => {
    shot = plain.shots[turn.shot]
    Shot { ..shot, interval_ms: u32(shot.interval_ms + turn.rest_ms) }
  })
}

fn expect_best_plan(seed: u32, max_speed: SpeedLimit?) {
  drawn = random_drill(3, seed)
  parsed = drill.parse(drawn.text())
  shots = shots_as_run(drawn)
  lines = drawn.as_run.filter_map(line => line.shot)
  costs = combinations(parsed.shots, max_speed)
    .map(choice => cost_of(shots, lines.map(line => choice[line])))
  expect cost_of(shots, plan(parsed, max_speed).settings()) == costs.min()
}

test "no other setting for each line is better, counting every round" (seed: u32) {
  set_time_limit(120s)
  expect_best_plan(seed, none)
}

// Most balls leave at 4 to 10 m/s, so that's where a limit leaves a shot only some of its arcs.
type TightLimit = SpeedLimit where 4 <= it <= 10

test "nor is any other that's slow enough, under a limit" (seed: u32, limit: TightLimit) {
  set_time_limit(120s)
  expect_best_plan(seed, limit)
}

test "a row has its shot's number of turns, its longest change and its longest wait" (seed: u32) {
  drawn = random_drill(8, seed)
  rows = plan(drill.parse(drawn.text())).rows
  lines = drawn.as_run.filter_map(line => line.shot)
  changes = real_changes(shots_as_run(drawn), lines.map(line => rows[line].action.setting()))
  for line, row in rows {
    own_changes = List.filled_by(lines.size, i => if lines[i] == line { changes[i] } else { none })
    expect row.forecast == Forecast {
      times: lines.count(other => other == line),
      change_ms: own_changes.filter_map(change => change?.ms).max() else 0,
      wait_ms: own_changes.filter_map(change => change?.wait_ms).max() else 0,
    }
  }
}

test "a repeat whose shots are all skipped passes on the time of every round" {
  steps = plan(drill.parse("repeat 3\n0 0 none 1\nrest 0.5\nend\n0 900 none 1")).steps
  expect steps.last()?.due_ms == 5500
}

test "lines that read alike are planned separately, but one line's rounds aren't" {
  round = "-500 1150 top:30 0.85\n-500 1150 top:30 0.85\n550 1150 top:30 0.85\n"
  expect arcs_for(round.repeat(2)) == [:high, :low, :low, :low, :low, :low]
  expect arcs_for("repeat 2\n{round}end") == [:high, :low, :low, :high, :low, :low]
}

fn close_landings_in(text: Str) -> List<(Int, Int)> {
  plan(drill.parse(text)).close_landings.map(close => (close.shot + 1, close.after + 1))
}

test "a ball is compared with the last one of the round before, if there is one" {
  round = "0 700 top:30 0.5 low\n0 300 top:30 2 high\n"
  expect close_landings_in("repeat 1\n{round}end") == []
  expect close_landings_in("repeat 2\n{round}end") == [(1, 2)]
  expect close_landings_in("repeat 2\n{round}rest 0.1\nend") == []
  expect close_landings_in("repeat 2\nrepeat 2\n{round}end\nrest 30\nend") == [(1, 2)]
}

test "a ball that lands well before the last one is too close as well" {
  // No drill is known to do this, so the first ball is a lob that's in the air for over a second.
  lob = Pose { top: 3_000_000, bottom: 3_000_000, pan: 0, tilt: 55_000, roll: 0 }
  actions = [lob, Pose { ..lob, tilt: 0 }].map(pose => Action.throw(Setting { arc: :high, pose }))
  steps = plan(drill.parse("0 900 none 2\n0 900 none 0")).steps
    .map(step => Step { ..step, action: actions[step.turn.shot] })
  expect find_close_landings(forecast_balls(steps)) == [CloseLanding { shot: 1, after: 0 }]
}
