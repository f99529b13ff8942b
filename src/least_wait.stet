// The proof that `choose` finds the plan that waits least.
part of planner

// The actions that the links lead back through, from this setting of the last shot that's thrown.
spec fn traced(links: [List<Link>], solutions: [Solution], setting: Int) -> [Action] {
  shot_links = links.last() else return []
  before = links[..links.size - 1]
  solution = solutions.get(before.size) else return []
  if solution is :not_found(obstacle) {
    return traced(before, solutions, setting) + [Action.skip(obstacle)]
  }

  :found(settings) = solution else return []
  link = shot_links.get(setting) else return []
  thrown = settings.get(setting) else return []
  traced(before, solutions, link.from) + [Action.throw(thrown, link.changeover)]
}

// Whether each route's links lead back through a real plan, which ends and waits as the route says.
spec fn are_traced(
  routes: [Route],
  links: [List<Link>],
  solutions: [Solution],
  due_ms: [Millis],
) -> Bool {
  every setting, route in routes {
    actions = traced(links, solutions, setting)
    actions.size == links.size
      and is_possible(actions, solutions)
      and route.last_ball == last_ball_in(actions)
      and route.wait_ms == total_wait_ms(actions, due_ms)
  }
}

// Whether every plan for the first few shots is matched by a route that ends on the same ball.
spec fn are_best(routes: [Route], count: Int, solutions: [Solution], due_ms: [Millis]) -> Bool {
  every other: List<Action> {
    if other.size == count and is_possible(other, solutions) { is_matched(other, routes, due_ms) }
  }
}

spec fn is_matched(other: [Action], routes: [Route], due_ms: [Millis]) -> Bool {
  any route in routes {
    route.last_ball == last_ball_in(other) and route.wait_ms <= total_wait_ms(other, due_ms)
  }
}

spec fn is_best_extension(
  route: Route,
  link: Link,
  routes: [Route],
  setting: Setting,
  due_ms: Int,
) -> Bool {
  route.last_ball == setting.pose
    and routes.get(link.from) is some(from)
    and link.changeover == machine.forecast(from.last_ball, setting.pose)
    and route.wait_ms == from.wait_ms + max(link.changeover.ms - due_ms, 0)
    and every other in routes {
      route.wait_ms
        <= other.wait_ms + max(machine.forecast(other.last_ball, setting.pose).ms - due_ms, 0)
    }
}

proof fn skip_keeps_routes(
  routes: [Route],
  links: [List<Link>],
  solutions: [Solution],
  due_ms: [Millis],
) {
  require links.size < solutions.size, solutions[links.size] is :not_found(_)
  require are_traced(routes, links, solutions, due_ms),
    are_best(routes, links.size, solutions, due_ms)
  claim are_traced(routes, links + [[]], solutions, due_ms)
  claim are_best(routes, links.size + 1, solutions, due_ms)
}
