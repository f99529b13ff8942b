// Finds the balls that are planned to land too soon after the one before for a player to return.
part of planner

const min_landing_gap_ms = 200

// A shot that lands too soon after the one that's thrown just before it, by their positions.
pub data CloseLanding { shot: Size, after: Size }

pub CloseLanding is Ordered

// The position of the last step before this one that throws a ball, or -1.
spec fn ball_before(steps: [Step], at: Int) -> Int {
  claim -1 <= result < steps.size

  step = steps.get(at - 1) else return -1
  if step.action is :throw(_) { at - 1 } else { ball_before(steps, at - 1) }
}

spec fn pose_of(steps: [Step], at: Int) -> Pose? {
  if steps.get(at) is some(step) and step.action is :throw(setting) { setting.pose } else { none }
}

// All the rests, intervals and forecast waits up to this step, including its own.
spec fn planned_ms(steps: [Step], at: Int) -> Int {
  step = steps.get(at) else return 0
  wait_ms = if step.action is :throw(setting) {
    max(machine.forecast(pose_of(steps, ball_before(steps, at)), setting.pose).ms - step.due_ms, 0)
  } else {
    0
  }

  planned_ms(steps, at - 1) + step.turn.rest_ms + step.shot.interval_ms + wait_ms
}

// Whether this step throws the pair's shot, the ball before it is the other one, and it's planned
// to land less than 0.2 s after that ball.
spec fn lands_too_soon(steps: [Step], at: Int, pair: CloseLanding) -> Bool {
  before = ball_before(steps, at)
  pose_of(steps, at) is some(pose)
    and pose_of(steps, before) is some(last_pose)
    and pair.shot == steps[at].turn.shot
    and pair.after == steps[before].turn.shot
    and planned_ms(steps, at) + fly(pose.launch()).air_ms
      < planned_ms(steps, before) + fly(last_pose.launch()).air_ms + 200
}

// Whether these are just the pairs that land too close in some round, once each and in order.
spec fn are_close_landings(pairs: [CloseLanding], steps: [Step]) -> Bool {
  (every i in 1..pairs.size { pairs[i - 1] < pairs[i] }) and every pair: CloseLanding {
    pairs.has(pair) == any at in 0..steps.size { lands_too_soon(steps, at, pair) }
  }
}

data Ball { shot: Size, pose: Pose, lands_at_ms: Int }

fn find_close_landings(steps: [Step], actions: [Action]) -> List<CloseLanding> {
  proved require keeps_intervals(steps)
  proved require every step in steps { actions.get(step.turn.shot) == step.action }
  claim are_close_landings(result, steps)

  // Each line is flown only once, however many rounds it has.
  air_ms = actions.map(action => {
    if action is :throw(setting) { fly(setting.pose.launch()).air_ms } else { 0 }
  })

  var found = List<CloseLanding>(), release_ms = 0, last_ball: Ball? = none
  for done, step in steps {
    invariant release_ms + skipped_ms(steps, done) == planned_ms(steps, done - 1)
    invariant last_ball?.pose == pose_of(steps, ball_before(steps, done))
    invariant if last_ball is some(ball) {
      at = ball_before(steps, done)
      ball.shot == steps[at].turn.shot
        and ball.lands_at_ms == planned_ms(steps, at) + fly(ball.pose.launch()).air_ms
    }

    invariant every pair: CloseLanding {
      found.has(pair) == any at in 0..done { lands_too_soon(steps, at, pair) }
    }

    :throw(setting) = step.action else continue
    shot = step.turn.shot
    release_ms += step.due_ms + machine.forecast(last_ball?.pose, setting.pose).wait_ms(step.due_ms)
    lands_at_ms = release_ms + air_ms[shot]
    if last_ball is some(last) and lands_at_ms - last.lands_at_ms < min_landing_gap_ms {
      found.push(CloseLanding { shot, after: last.shot })
    }

    last_ball = Ball { shot, pose: setting.pose, lands_at_ms }
  }

  found.sort()
  found.dedup()
  found
}
