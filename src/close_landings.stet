// Finds the balls that are planned to land too soon after the one before for a player to return.
part of planner

const min_landing_gap_ms = 200

// A shot that lands too soon after the one that's thrown just before it, by their positions.
pub data CloseLanding { shot: Size, after: Size }

pub CloseLanding is Ordered

// Whether this step throws the pair's shot, the ball before it is the other one, and it's planned
// to land less than 0.2 s after that ball.
spec fn lands_too_soon(steps: [Step], at: Int, pair: CloseLanding) -> Bool {
  before = ball_before(steps, at)
  pose_of(steps, at) is some(pose)
    and pose_of(steps, before) is some(last_pose)
    and pair.shot == steps[at].turn.shot
    and pair.after == steps[before].turn.shot
    and planned_ms(steps, at) + fly(pose.launch()).air_ms
      < planned_ms(steps, before) + fly(last_pose.launch()).air_ms + 200
}

// Whether these are just the pairs that land too close in some round, once each and in order.
spec fn are_close_landings(pairs: [CloseLanding], steps: [Step]) -> Bool {
  (every i in 1..pairs.size { pairs[i - 1] < pairs[i] }) and every pair: CloseLanding {
    pairs.has(pair) == any at in 0..steps.size { lands_too_soon(steps, at, pair) }
  }
}

fn find_close_landings(balls: [Ball]) -> List<CloseLanding> {
  claim every steps: List<Step> {
    if are_balls_of(balls, steps, steps.size) { are_close_landings(result, steps) }
  } by {
    prove every pair: CloseLanding {
      if are_balls_of(balls, steps, steps.size) {
        result.has(pair) == any at in 0..steps.size { lands_too_soon(steps, at, pair) }
      }
    } by {
      neighbors_are_enough(balls, steps, pair)
    }
  }

  var found = List<CloseLanding>()
  for i in 1..balls.size {
    invariant every pair: CloseLanding {
      found.has(pair) == any done in 1..i { is_close_pair(balls, done, pair) }
    }

    if balls[i].lands_at_ms - balls[i - 1].lands_at_ms < min_landing_gap_ms {
      found.push(CloseLanding { shot: balls[i].shot, after: balls[i - 1].shot })
    }
  }

  found.sort()
  found.dedup()
  found
}

// Whether this ball and the one before it are the pair, and land too close.
spec fn is_close_pair(balls: [Ball], i: Int, pair: CloseLanding) -> Bool {
  0 < i < balls.size
    and pair.shot == balls[i].shot
    and pair.after == balls[i - 1].shot
    and balls[i].lands_at_ms < balls[i - 1].lands_at_ms + 200
}

// Comparing each ball with its neighbor finds just the steps that land too soon.
proof fn neighbors_are_enough(balls: [Ball], steps: [Step], pair: CloseLanding) {
  require are_balls_of(balls, steps, steps.size)
  claim (any i in 1..balls.size { is_close_pair(balls, i, pair) })
    == any at in 0..steps.size { lands_too_soon(steps, at, pair) }

  prove every i, ball in balls {
    is_close_pair(balls, i, pair) == lands_too_soon(steps, ball.step, pair)
  }
}
