// Finds the balls that are planned to land too soon after the one before for a player to return.
part of planner

const min_landing_gap_ms = 200

// A shot that lands too soon after the one that's thrown just before it, by their positions.
pub data CloseLanding { shot: Size, after: Size }

pub CloseLanding is Ordered

data Ball { shot: Size, pose: Pose, lands_at_ms: Int }

// Returns each pair of shots once, however often it comes up, and in order.
fn find_close_landings(steps: [Step], actions: [Action]) -> List<CloseLanding> {
  // Each line is flown only once, however many rounds it has.
  air_ms = actions.map(action => {
    if action is :throw(setting) { fly(setting.pose.launch()).air_ms } else { 0 }
  })

  var found = List<CloseLanding>(), release_ms = 0, last_ball: Ball? = none
  for step in steps {
    :throw(setting) = step.action else continue
    shot = step.turn.shot
    release_ms += step.due_ms + machine.forecast(last_ball?.pose, setting.pose).wait_ms(step.due_ms)
    lands_at_ms = release_ms + air_ms[shot]
    if last_ball is some(last) and lands_at_ms - last.lands_at_ms < min_landing_gap_ms {
      found.push(CloseLanding { shot, after: last.shot })
    }

    last_ball = Ball { shot, pose: setting.pose, lands_at_ms }
  }

  found.sort()
  found.dedup()
  found
}
