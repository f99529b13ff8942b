// Forecasts each ball of a plan: how long the machine needs to get ready for it, and when it lands.
part of planner

// A ball that's thrown, with the positions of its shot and its step. It lands this long after the
// start.
data Ball { shot: Size, step: ProofOnly<Int>, change_ms: Int, wait_ms: Int, lands_at_ms: Int }

// The position of the last step before this one that throws a ball, or -1.
spec fn ball_before(steps: [Step], at: Int) -> Int {
  claim -1 <= result < steps.size

  step = steps.get(at - 1) else return -1
  if step.action is :throw(_) { at - 1 } else { ball_before(steps, at - 1) }
}

spec fn pose_of(steps: [Step], at: Int) -> Pose? {
  if steps.get(at) is some(step) and step.action is :throw(setting) { setting.pose } else { none }
}

// All the rests, intervals and forecast waits up to this step, including its own.
spec fn planned_ms(steps: [Step], at: Int) -> Int {
  step = steps.get(at) else return 0
  wait_ms = if step.action is :throw(setting) {
    max(machine.forecast(pose_of(steps, ball_before(steps, at)), setting.pose).ms - step.due_ms, 0)
  } else {
    0
  }

  planned_ms(steps, at - 1) + step.turn.rest_ms + step.shot.interval_ms + wait_ms
}

// Whether these are just the balls that the first `count` steps throw, in order, and each lands
// when it's planned to.
spec fn are_balls_of(balls: [Ball], steps: [Step], count: Int) -> Bool {
  (every i, ball in balls {
    pose_of(steps, ball.step) is some(pose)
      and ball.shot == steps[ball.step].turn.shot
      and ball.lands_at_ms == planned_ms(steps, ball.step) + fly(pose.launch()).air_ms
      and ball_before(steps, ball.step) == if i == 0 { -1 } else { balls[i - 1].step }
  })
    and every at in 0..count {
      pose_of(steps, at) is none or any ball in balls { ball.step == at }
    }
}

fn forecast_balls(steps: [Step]) -> List<Ball> {
  proved require keeps_intervals(steps)
  claim are_balls_of(result, steps, steps.size)

  // A pose is flown only once, however many rounds it has.
  var air_times = Map<Pose, Int>()
  var balls = List<Ball>(), release_ms = 0, last_pose: Pose? = none
  for done, step in steps {
    invariant every pose, air_ms in air_times { air_ms == fly(pose.launch()).air_ms }
    invariant release_ms + skipped_ms(steps, done) == planned_ms(steps, done - 1)
    invariant last_pose == pose_of(steps, ball_before(steps, done))
    invariant ball_before(steps, done) == if balls.last() is some(last) { last.step } else { -1 }
    invariant are_balls_of(balls, steps, done)

    :throw(setting) = step.action else continue
    changeover = machine.forecast(last_pose, setting.pose)
    wait_ms = changeover.wait_ms(step.due_ms)
    release_ms += step.due_ms + wait_ms
    air_ms = air_times.get_or_insert_by(setting.pose, () => fly(setting.pose.launch()).air_ms)
    balls.push(Ball {
      shot: step.turn.shot,
      step: proof_only(done),
      change_ms: changeover.ms,
      wait_ms,
      lands_at_ms: release_ms + air_ms,
    })

    last_pose = setting.pose
  }

  balls
}
