// Chooses a setting for each shot, so that the whole drill waits as little as it can.
//
// A shot has a setting for each arc that can reach it, and a higher arc needs slower wheels. So the
// time that a change of spin takes depends on the arcs on both sides of it. It depends on shortcuts
// in the same way, since they give the same ball from another roll of the head.

import ./drill { Shot }
import ./machine { Changeover, Millis }
import ./pose { Pose }
import ./solver { Obstacle, Setting, Solution }

// The changeover is a forecast, which supposes that the last ball left exactly on its setting.
pub type Action = throw(Setting, Changeover) | skip(Obstacle)

// A shot is due this long after the last ball, or after the start if there was none.
pub data Step { shot: Shot, due_ms: Millis, action: Action }

// Whether each shot is due after its own interval and those of the shots skipped just before it.
pub spec fn keeps_intervals(steps: [Step]) -> Bool {
  every i, step in steps { step.due_ms == skipped_ms(steps, i) + step.shot.interval_ms }
}

// The time that skipped shots pass on to the step at this position.
pub spec fn skipped_ms(steps: [Step], at: Int) -> Int {
  if steps.get(at - 1) is some(before) and before.action is :skip(_) { before.due_ms } else { 0 }
}

// The best way found to reach one setting of a shot: from which setting of the last shot that's
// thrown, and how long that change takes.
data Link { from: Size, changeover: Changeover }

// Where a series of choices leaves the machine. Less waiting wins, then lower arcs, and then rolls
// that are nearer the usual ones.
type Route { last_ball: Pose?, wait_ms: Int, height: Int, roll_offset: Int }

fn Route.cost(self) -> (Int, Int, Int) { (@wait_ms, @height, @roll_offset) }

pub fn plan(shots: [Shot]) -> List<Step> {
  claim terminates
  claim result.size == shots.size
  claim every i, step in result { step.shot == shots[i] }
  claim keeps_intervals(result)

  // A shot is skipped only if the solver found nothing, and otherwise gets one of its own settings.
  claim every step in result {
    match step.action {
      :throw(setting, _) => solver.delivers(setting.pose, step.shot.spot, step.shot.spin)
        and solver.solve(step.shot.spot, step.shot.spin) is :found(settings)
        and settings.has(setting)
      :skip(obstacle) => solver.solve(step.shot.spot, step.shot.spin) == :not_found(obstacle)
    }
  }

  solutions = shots.map(shot => solver.solve(shot.spot, shot.spin))
  due_ms = due_times(shots, solutions)
  choices = choose(solutions, due_ms)
  var steps = List<Step>()
  for i, shot in shots {
    action: Action = match solutions[i] {
      :found(settings) => {
        choice = choices[i] else panic("a shot that has settings has a choice")
        :throw(settings[choice.setting], choice.changeover)
      }
      :not_found(obstacle) => :skip(obstacle)
    }

    steps.push(Step { shot, due_ms: due_ms[i], action })
  }

  steps
}

// A shot with no setting passes its time on to the next one.
fn due_times(shots: [Shot], solutions: [Solution]) -> List<Millis> {
  claim result.size == shots.size
  claim every i, due_ms in result {
    due_ms
      == shots[i].interval_ms
        + if i > 0 and solutions[i - 1] is :not_found(_) { result[i - 1] } else { 0 }
  }

  var times = List<Millis>(), due_ms = 0
  for i, shot in shots {
    invariant due_ms == if i > 0 and solutions[i - 1] is :not_found(_) { times[i - 1] } else { 0 }

    due_ms += shot.interval_ms
    times.push(due_ms)
    if solutions[i] is :found(_) { due_ms = 0 }
  }

  times
}

data Choice { setting: Size, changeover: Changeover }

// Finds the cheapest route through the shots' settings. It goes forward, keeping the best route to
// each setting of the latest shot, and then follows the links back from the best of the last.
fn choose(solutions: [Solution], due_ms: [Millis]) -> List<Choice?> {
  var routes: List<Route> = [Route { last_ball: none, wait_ms: 0, height: 0, roll_offset: 0 }]
  var links = List<List<Link>>()
  for i, solution in solutions {
    :found(settings) = solution else {
      links.push([])
      continue
    }

    best = settings.map(setting => best_route(routes, setting, due_ms[i]))
    routes = best.map(((route, _)) => route)
    links.push(best.map(((_, link)) => link))
  }

  var setting = routes.find_min_by(route => route.cost()) else panic("there's always a route")
  var choices: List<Choice?> = List.filled(solutions.size, none)
  for i, shot_links in reverse links {
    if shot_links.is_empty() { continue }
    link = shot_links[setting]
    choices[i] = Choice { setting, changeover: link.changeover }
    setting = link.from
  }

  choices
}

// Extends each route to this setting, and returns the cheapest.
fn best_route(routes: [Route], setting: Setting, due_ms: Millis) -> (Route, Link) {
  extended = List.filled_by(routes.size, from => {
    changeover = machine.forecast(routes[from].last_ball, setting.pose)
    route = Route {
      last_ball: setting.pose,
      wait_ms: routes[from].wait_ms + changeover.wait_ms(due_ms),
      height: routes[from].height + setting.arc.clearance_mm,
      roll_offset: routes[from].roll_offset + setting.roll_offset,
    }

    (route, Link { from, changeover })
  })

  extended.min_by(((route, _)) => route.cost()) else panic("there's always a route")
}
