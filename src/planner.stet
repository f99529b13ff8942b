// Chooses a setting for each shot, so that the whole drill waits as little as it can.
//
// A shot has a setting for each arc that can reach it, and a higher arc needs slower wheels. So the
// time that a change of spin takes depends on the arcs on both sides of it. It depends on shortcuts
// in the same way, since they give the same ball from another roll of the head.

part balls, close_landings, tallied

import ./cheapest { Change, Tally }
import ./drill { Arc, Drill, Shot, Turn }
import ./flight { fly }
import ./machine { Millis }
import ./pose { Pose, SpeedLimit, has_room_under }
import ./solver { Obstacle, Setting, Solution }

// A skip has its reason, and the arcs on which the shot would be thrown.
pub type Action = throw(Setting) | skip(Obstacle, arcs_to_try: List<Arc>)

// How often a shot comes up, and its longest change and longest wait. It supposes that each ball
// leaves exactly on its setting.
pub data Forecast { times: Size = 0, change_ms: Int = 0, wait_ms: Int = 0 }

// What's done with a shot, in all of its turns.
pub data Row { shot: Shot, action: Action, forecast: Forecast }

// A turn is due this long after the last ball, or after the start if there was none.
pub data Step { turn: Turn, shot: Shot, due_ms: Millis, action: Action }

pub data Plan {
  rows: List<Row>,
  steps: List<Step>,
  close_landings: List<CloseLanding>,
  has_repeat: Bool,
}

// Whether each shot is due after its own interval and the rests before it, and all the time of the
// shots skipped just before it.
pub spec fn keeps_intervals(steps: [Step]) -> Bool {
  every i, step in steps {
    step.due_ms == skipped_ms(steps, i) + step.turn.rest_ms + step.shot.interval_ms
  }
}

// The time that skipped shots pass on to the step at this position.
pub spec fn skipped_ms(steps: [Step], at: Int) -> Int {
  if steps.get(at - 1) is some(before) and before.action is :skip(_, _) { before.due_ms } else { 0 }
}

// Whether these actions could be a plan: each shot that has settings is thrown with one of them.
spec fn is_possible(actions: [Action], solutions: [Solution]) -> Bool {
  actions.size == solutions.size and every i, action in actions { is_offered(action, solutions[i]) }
}

spec fn is_offered(action: Action, solution: Solution) -> Bool {
  match action {
    :throw(setting) => solution is :found(settings) and settings.has(setting)
    :skip(obstacle, _) => solution == :not_found(obstacle)
  }
}

spec fn last_ball_in(turns: [Turn], actions: [Action]) -> Pose? {
  last = try turns.last()
  if actions.get(last.shot) is some(:throw(setting)) { return setting.pose }
  last_ball_in(turns[..turns.size - 1], actions)
}

// The forecast waits of every ball in these turns, if each shot always has its action.
spec fn total_wait_ms(turns: [Turn], due_ms: [Millis], actions: [Action]) -> Int {
  last = turns.last() else return 0
  before = turns[..turns.size - 1]
  total_wait_ms(before, due_ms, actions)
    + if actions.get(last.shot) is some(:throw(setting)) and due_ms.get(before.size) is some(due) {
      max(machine.forecast(last_ball_in(before, actions), setting.pose).ms - due, 0)
    } else {
      0
    }
}

// Whether these actions are a plan, and no other choice of settings would be forecast to wait less.
spec fn waits_least(
  actions: [Action],
  solutions: [Solution],
  turns: [Turn],
  due_ms: [Millis],
) -> Bool {
  is_possible(actions, solutions) and every other: List<Action> {
    if is_possible(other, solutions) {
      total_wait_ms(turns, due_ms, actions) <= total_wait_ms(turns, due_ms, other)
    }
  }
}

spec fn are_rising(arcs: [Arc]) -> Bool {
  every i in 1..arcs.size { arcs[i - 1].clearance_mm < arcs[i].clearance_mm }
}

pub fn plan(drill: Drill, max_speed: SpeedLimit? = none) -> Plan {
  claim terminates
  claim result.rows.size == drill.shots.size and result.steps.size == drill.turns.size
  claim every i, row in result.rows { row.shot == drill.shots[i] }
  claim every i, step in result.steps { step.turn == drill.turns[i] }
  claim keeps_intervals(result.steps)
  claim result.has_repeat == drill.has_repeat()

  // A shot is the same ball in every round, and it's the one that its row shows.
  claim every step in result.steps {
    result.rows.get(step.turn.shot) is some(row)
      and step.shot == row.shot
      and step.action == row.action
  }

  // A shot is skipped only if it has no setting that's slow enough, and otherwise gets one that is.
  claim every row in result.rows { is_offered(row.action, solution_for(row.shot, max_speed)) }

  claim every step in result.steps {
    if step.action is :throw(setting) {
      solver.delivers(setting.pose, step.shot.spot, step.shot.spin)
    }
  }

  // A shot is never thrown on another arc than the one that it names.
  claim every step in result.steps {
    if step.action is :throw(setting) and step.shot.arc is some(arc) { setting.arc == arc }
  }

  claim every step in result.steps {
    if step.action is :throw(setting) and max_speed is some(limit) {
      has_room_under(setting.pose, limit)
    }
  }

  // A skipped shot's arcs to try are just those that it could name and be thrown on, lowest first.
  claim every row in result.rows {
    if row.action is :skip(_, arcs) {
      are_rising(arcs) and every arc: Arc {
        if solution_for(Shot { ..row.shot, arc }, max_speed) returns solution {
          arcs.has(arc) == (solution is :found(_))
        }
      }
    }
  }

  claim are_close_landings(result.close_landings, result.steps)

  // No other plan waits less, and that includes every plan without shortcuts.
  claim waits_least(
    result.rows.map(row => row.action),
    drill.shots.map(shot => solution_for(shot, max_speed)),
    drill.turns,
    result.steps.map(step => step.due_ms),
  )

  solutions = drill.shots.map(shot => solution_for(shot, max_speed))
  due_ms = due_times(drill, solutions)
  actions = choose(drill, solutions, due_ms, max_speed)
  steps = List.filled_by(drill.turns.size, i => {
    turn = drill.turns[i]
    Step { turn, shot: drill.shots[turn.shot], due_ms: due_ms[i], action: actions[turn.shot] }
  })

  balls = forecast_balls(steps)
  forecasts = forecast_shots(drill, balls)
  rows = List.filled_by(drill.shots.size, i => Row {
    shot: drill.shots[i],
    action: actions[i],
    forecast: forecasts[i],
  })

  Plan { rows, steps, close_landings: find_close_landings(balls), has_repeat: drill.has_repeat() }
}

// Returns a shot's settings that are slow enough, on its arc if it names one.
fn solution_for(shot: Shot, max_speed: SpeedLimit?) -> Solution {
  // The plan's claims call this too, so a slip in its body would otherwise change both.
  claim result == solver.solve(shot.spot, shot.spin, shot.arc).limited_to(max_speed)

  solver.solve(shot.spot, shot.spin, shot.arc).limited_to(max_speed)
}

// Returns the arcs on which a skipped shot would be thrown.
fn arcs_to_try(shot: Shot, max_speed: SpeedLimit?) -> List<Arc> {
  claim every arc: Arc {
    if solution_for(shot, max_speed) returns tried
        and solution_for(Shot { ..shot, arc }, max_speed) returns other {
      if tried is :not_found(_) { result.has(arc) == (other is :found(_)) }
    }
  } by {
    solver.naming_saves_no_shot(shot.spot, shot.spin, arc, max_speed)
  }

  // A shot that names no arc has been tried on all three already.
  named = shot.arc else return []
  Arc.all.filter(arc => {
    arc != named and solution_for(Shot { ..shot, arc }, max_speed) is :found(_)
  })
}

// A shot with no setting passes its time on to the next one.
fn due_times(drill: Drill, solutions: [Solution]) -> List<Millis> {
  proved require solutions.size == drill.shots.size
  claim result.size == drill.turns.size
  claim every i, turn in drill.turns {
    follows_skip = i > 0 and solutions[drill.turns[i - 1].shot] is :not_found(_)
    result[i]
      == turn.rest_ms
        + drill.shots[turn.shot].interval_ms
        + if follows_skip { result[i - 1] } else { 0 }
  }

  var times = List<Millis>(), due_ms = 0
  for turn in drill.turns {
    due_ms += turn.rest_ms + drill.shots[turn.shot].interval_ms
    times.push(due_ms)
    if solutions[turn.shot] is :found(_) { due_ms = 0 }
  }

  times
}

// Returns an action for each shot.
fn choose(
  drill: Drill,
  solutions: [Solution],
  due_ms: [Millis],
  max_speed: SpeedLimit?,
) -> List<Action> {
  proved require solutions.size == drill.shots.size and due_ms.size == drill.turns.size
  proved require every solution in solutions {
    if solution is :found(settings) { settings.size > 0 }
  }

  claim waits_least(result, solutions, drill.turns, due_ms)
  claim every i, action in result {
    if action is :skip(_, arcs) { arcs == arcs_to_try(drill.shots[i], max_speed) }
  }

  offers: List<List<Setting>> =
    solutions.map(solution => if solution is :found(settings) { settings } else { [] })
  tallies = tally_changes(offers, drill.turns, due_ms)
  picks = cheapest.choose(offers, tallies)
  actions = List.filled_by(solutions.size, i => match solutions[i] {
    :found(settings) => Action.throw(settings[picks[i]])
    :not_found(obstacle) => :skip(obstacle, arcs_to_try(drill.shots[i], max_speed))
  })

  prove every other: List<Action> {
    if is_possible(other, solutions) {
      total_wait_ms(drill.turns, due_ms, actions) <= total_wait_ms(drill.turns, due_ms, other)
    }
  } by {
    other_picks = picks_for(other, offers)
    prove are_picked(other, other_picks, offers)
  }

  actions
}

// However many rounds there are, a drill has only a few different changes for each line.
fn tally_changes(offers: [List<Setting>], turns: [Turn], due_ms: [Millis]) -> List<Tally> {
  claim every tally in result {
    offers.get(tally.change.to) is some(offered) and offered.size > 0
  }

  claim every actions: List<Action> {
    every picks: List<Size> {
      if are_picked(actions, picks, offers) {
        cheapest.total_wait_ms(result, offers, picks) == total_wait_ms(turns, due_ms, actions)
      }
    }
  }

  var counts = Map<Change, Int>(), from = cheapest.start
  for i, turn in turns {
    invariant every change, times in counts {
      0 <= times <= i and offers.get(change.to) is some(offered) and offered.size > 0
    }

    invariant are_counted(counts, from, offers, turns[..i], due_ms)

    prove turns[..i + 1][..i] == turns[..i]
    if offers[turn.shot].is_empty() { continue }
    change = Change { from, to: turn.shot, due_ms: due_ms[i] }
    spec before = counts
    counts.increment(change)
    prove every picks: List<Size> {
      counted_wait_ms(counts, offers, picks)
        == counted_wait_ms(before, offers, picks) + change.wait_ms(offers, picks)
    }

    from = turn.shot
  }

  counts.map((change, times) => Tally { change, times })
}

fn forecast_shots(drill: Drill, balls: [Ball]) -> List<Forecast> {
  var forecasts = List.filled(drill.shots.size, Forecast {})
  for turn in drill.turns { forecasts[turn.shot].times += 1 }
  for ball in balls {
    edit forecast = forecasts[ball.shot]
    forecast.change_ms = max(forecast.change_ms, ball.change_ms)
    forecast.wait_ms = max(forecast.wait_ms, ball.wait_ms)
  }

  forecasts
}
