// Chooses a setting for each shot, so that the whole drill waits as little as it can.
//
// A shot has a setting for each arc that can reach it, and a higher arc needs slower wheels. So the
// time that a change of spin takes depends on the arcs on both sides of it. It depends on shortcuts
// in the same way, since they give the same ball from another roll of the head.

part least_wait

import ./drill { Drill, Shot, Turn }
import ./machine { Changeover, Millis }
import ./pose { Pose }
import ./solver { Obstacle, Setting, Solution }

// The changeover is a forecast, which supposes that the last ball left exactly on its setting.
pub type Action = throw(Setting, Changeover) | skip(Obstacle)

// A shot is due this long after the last ball, or after the start if there was none.
pub data Step { turn: Turn, shot: Shot, due_ms: Millis, action: Action }

// Whether each shot is due after its own interval and the rests before it, and all the time of the
// shots skipped just before it.
pub spec fn keeps_intervals(steps: [Step]) -> Bool {
  every i, step in steps {
    step.due_ms == skipped_ms(steps, i) + step.turn.rest_ms + step.shot.interval_ms
  }
}

// The time that skipped shots pass on to the step at this position.
pub spec fn skipped_ms(steps: [Step], at: Int) -> Int {
  if steps.get(at - 1) is some(before) and before.action is :skip(_) { before.due_ms } else { 0 }
}

// Whether these actions could begin a plan: each shot that has settings is thrown with one of them,
// and its change is forecast from the ball before.
spec fn is_possible(actions: [Action], solutions: [Solution]) -> Bool {
  claim if result {
    every i, action in actions { i < solutions.size and is_offered(action, solutions[i]) }
  }

  last = actions.last() else return true
  before = actions[..actions.size - 1]
  solution = solutions.get(before.size) else return false
  is_possible(before, solutions)
    and is_offered(last, solution)
    and if last is :throw(setting, changeover) {
      changeover == machine.forecast(last_ball_in(before), setting.pose)
    }
}

spec fn is_offered(action: Action, solution: Solution) -> Bool {
  match action {
    :throw(setting, _) => solution is :found(settings) and settings.has(setting)
    :skip(obstacle) => solution == :not_found(obstacle)
  }
}

spec fn last_ball_in(actions: [Action]) -> Pose? {
  last = try actions.last()
  if last is :throw(setting, _) { setting.pose } else { last_ball_in(actions[..actions.size - 1]) }
}

spec fn total_wait_ms(actions: [Action], due_ms: [Millis]) -> Int {
  last = actions.last() else return 0
  before = actions[..actions.size - 1]
  total_wait_ms(before, due_ms)
    + if last is :throw(_, changeover) and due_ms.get(before.size) is some(due) {
      max(changeover.ms - due, 0)
    } else {
      0
    }
}

// Whether these actions are a plan, and no other choice of settings would be forecast to wait less.
spec fn waits_least(actions: [Action], solutions: [Solution], due_ms: [Millis]) -> Bool {
  actions.size == solutions.size and is_possible(actions, solutions) and every other: List<Action> {
    if other.size == solutions.size and is_possible(other, solutions) {
      total_wait_ms(actions, due_ms) <= total_wait_ms(other, due_ms)
    }
  }
}

// The best way found to reach one setting of a shot: from which setting of the last shot that's
// thrown, and how long that change takes.
data Link { from: Size, changeover: Changeover }

// Where a series of choices leaves the machine. Less waiting wins, then lower arcs, and then rolls
// that are nearer the usual ones.
type Route { last_ball: Pose?, wait_ms: Int, height: Int, roll_offset: Int }

fn Route.cost(self) -> (Int, Int, Int) { (@wait_ms, @height, @roll_offset) }

pub fn plan(drill: Drill) -> List<Step> {
  claim terminates
  claim result.size == drill.turns.size
  claim every i, step in result {
    step.turn == drill.turns[i] and step.shot == drill.shots[step.turn.shot]
  }

  claim keeps_intervals(result)

  // A shot is skipped only if the solver found nothing, and otherwise gets one of its own settings.
  claim every step in result {
    match step.action {
      :throw(setting, _) => solver.delivers(setting.pose, step.shot.spot, step.shot.spin)
        and solver.solve(step.shot.spot, step.shot.spin, step.shot.arc) is :found(settings)
        and settings.has(setting)
      :skip(obstacle) =>
        solver.solve(step.shot.spot, step.shot.spin, step.shot.arc) == :not_found(obstacle)
    }
  }

  // A shot is never thrown on another arc than the one that it names.
  claim every step in result {
    if step.action is :throw(setting, _) and step.shot.arc is some(arc) { setting.arc == arc }
  }

  // No other plan waits less, and that includes every plan without shortcuts.
  claim waits_least(
    result.map(step => step.action),
    result.map(step => solver.solve(step.shot.spot, step.shot.spin, step.shot.arc)),
    result.map(step => step.due_ms),
  )

  solutions = drill.shots.map(shot => solver.solve(shot.spot, shot.spin, shot.arc))
  due_ms = due_times(drill, solutions)
  actions = choose(drill.turns.map(turn => solutions[turn.shot]), due_ms)
  List.filled_by(drill.turns.size, i => {
    turn = drill.turns[i]
    Step { turn, shot: drill.shots[turn.shot], due_ms: due_ms[i], action: actions[i] }
  })
}

// A shot with no setting passes its time on to the next one.
fn due_times(drill: Drill, solutions: [Solution]) -> List<Millis> {
  proved require solutions.size == drill.shots.size
  claim result.size == drill.turns.size
  claim every i, turn in drill.turns {
    follows_skip = i > 0 and solutions[drill.turns[i - 1].shot] is :not_found(_)
    result[i]
      == turn.rest_ms
        + drill.shots[turn.shot].interval_ms
        + if follows_skip { result[i - 1] } else { 0 }
  }

  var times = List<Millis>(), due_ms = 0
  for turn in drill.turns {
    due_ms += turn.rest_ms + drill.shots[turn.shot].interval_ms
    times.push(due_ms)
    if solutions[turn.shot] is :found(_) { due_ms = 0 }
  }

  times
}

// Finds the cheapest route through the shots' settings. It goes forward, keeping the best route to
// each setting of the latest shot, and then follows the links back from the best of the last.
fn choose(solutions: [Solution], due_ms: [Millis]) -> List<Action> {
  proved require due_ms.size == solutions.size
  proved require every solution in solutions {
    if solution is :found(settings) { settings.size > 0 }
  }

  claim waits_least(result, solutions, due_ms)
  claim every i, action in result { is_offered(action, solutions[i]) }

  var routes: List<Route> = [Route { last_ball: none, wait_ms: 0, height: 0, roll_offset: 0 }]
  var links = List<List<Link>>()
  for i, solution in solutions {
    invariant links.size == i
    invariant are_traced(routes, links, solutions, due_ms)
    invariant are_best(routes, i, solutions, due_ms)

    :found(settings) = solution else {
      proof skip_keeps_routes(routes, links, solutions, due_ms)
      links.push([])
      continue
    }

    best = settings.map(setting => best_route(routes, setting, due_ms[i]))
    routes = best.map(((route, _)) => route)
    links.push(best.map(((_, link)) => link))
  }

  var setting = routes.find_min_by(route => route.cost()) else panic("there's always a route")
  spec chosen = traced(links, solutions, setting)

  var actions = List<Action>()
  for i, solution in reverse solutions {
    invariant chosen == traced(links[..i], solutions, setting) + actions.reversed()

    match solution {
      :found(settings) => {
        link = links[i][setting]
        actions.push(:throw(settings[setting], link.changeover))
        setting = link.from
      }
      :not_found(obstacle) => actions.push(:skip(obstacle))
    }
  }

  actions.reversed()
}

// Extends each route to this setting, and returns the cheapest.
fn best_route(routes: [Route], setting: Setting, due_ms: Millis) -> (Route, Link) {
  claim is_best_extension(result.0, result.1, routes, setting, due_ms)

  extended = List.filled_by(routes.size, from => {
    changeover = machine.forecast(routes[from].last_ball, setting.pose)
    route = Route {
      last_ball: setting.pose,
      wait_ms: routes[from].wait_ms + changeover.wait_ms(due_ms),
      height: routes[from].height + setting.arc.clearance_mm,
      roll_offset: routes[from].roll_offset + setting.roll_offset,
    }

    (route, Link { from, changeover })
  })

  extended.min_by(((route, _)) => route.cost()) else panic("there's always a route")
}
