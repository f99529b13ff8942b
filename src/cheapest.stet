// Picks one setting for each shot, so that all of a drill's changes cost as little as they can.
//
// Without repeats, the changes form a chain, and it's enough to keep the best way to reach each
// setting of the latest shot. A repeat also leads back to its first ball, whose setting can't be
// judged until then. So a stretch of shots keeps its least cost for each pair of settings at its
// two ends, and two stretches are joined once no change to come involves the shot between them.

import ./machine { Millis }
import ./pose { Pose }
import ./solver { Setting }

// This stands for the machine at rest, where a shot's position would be.
pub const start = -1

// A change from one shot's ball to another's, which is due this long after it.
pub data Change { from: Int, to: Size, due_ms: Millis }

// How many times each change happens, in the order that they first do.
pub data Tally { change: Change, times: Size }

// Less waiting wins, then lower arcs, and then rolls that are nearer the usual ones.
data Cost { wait_ms: Int = 0, height: Int = 0, roll_offset: Int = 0 }

fn Cost.plus(self, other: Cost) -> Cost {
  Cost {
    wait_ms: @wait_ms + other.wait_ms,
    height: @height + other.height,
    roll_offset: @roll_offset + other.roll_offset,
  }
}

fn Cost.rank(self) -> (Int, Int, Int) { (@wait_ms, @height, @roll_offset) }

// The least cost of the changes from one shot to a later one, by the settings of those two.
type Stretch { first: Int, last: Size, costs: List<List<Cost>> }

// The best setting for a shot, by the settings of one before it and one after it.
type Decision { before: Int, shot: Size, after: Size, picks: List<List<u8>> }

// Returns the position of each shot's pick among its settings, or 0 for a shot that has none.
pub fn choose(settings: [List<Setting>], tallies: [Tally]) -> List<Size> {
  var last_needed = List.filled(settings.size, 0)
  for at, tally in tallies { last_needed[tally.change.to] = at }

  // Each stretch begins where the one before it ends.
  var stretches = List<Stretch>(), decisions = List<Decision>()
  for at, tally in tallies {
    latest = stretches.last()?.last else start
    var stretch = if tally.change.to > latest {
      Stretch.new(latest, tally.change.to, settings)
    } else {
      stretches.pop() else panic("a change only leads back to a shot that has been reached")
    }

    stretch.add(tally, settings)
    while stretch.first != start and last_needed[stretch.first] <= at {
      before = stretches.pop() else panic("the first stretch begins at the start")
      (joined, decision) = join(before, stretch)
      stretch = joined
      decisions.push(decision)
    }

    stretches.push(stretch)
  }

  var picks = List<Size>.filled(settings.size, 0)
  whole = stretches.pop() else return picks
  picks[whole.last] = whole.costs[0].find_min_by(cost => cost.rank()) else panic("no setting")
  for decision in decisions.reversed() {
    before = pick_of(decision.before, picks)
    picks[decision.shot] = decision.picks[before][picks[decision.after]]
  }

  picks
}

fn pick_of(shot: Int, picks: [Size]) -> Size {
  if shot == start { 0 } else { picks[shot] }
}

fn Stretch.new(first: Int, last: Size, settings: [List<Setting>]) -> Stretch {
  row = List.filled(settings[last].size, Cost {})
  Stretch {
    first,
    last,
    costs: List.filled(if first == start { 1 } else { settings[first].size }, row),
  }
}

// Since repeats nest, a change is always between the two ends, or from the last to itself.
fn Stretch.add(edit self, tally: Tally, settings: [List<Setting>]) {
  require tally.change.from == @first or tally.change.from == @last
  require tally.change.to == @first or tally.change.to == @last

  change = tally.change
  for first_pick, edit row in @costs {
    for last_pick, edit cost in row {
      from = if change.from == @last { last_pick } else { first_pick }
      to = if change.to == @last { last_pick } else { first_pick }
      last_ball: Pose? = if change.from == start { none } else { settings[change.from][from].pose }
      cost = cost.plus(tally.cost(last_ball, settings[change.to][to]))
    }
  }
}

fn Tally.cost(self, last_ball: Pose?, setting: Setting) -> Cost {
  Cost {
    wait_ms: @times * machine.forecast(last_ball, setting.pose).wait_ms(@change.due_ms),
    height: @times * setting.arc.clearance_mm,
    roll_offset: @times * setting.roll_offset,
  }
}

// Finds the best setting for the shot where two stretches meet, for each pair at their far ends.
fn join(a: Stretch, b: Stretch) -> (Stretch, Decision) {
  best =
    a.costs.map(row => List.filled_by(b.costs[0].size, last_pick => best_way(row, b, last_pick)))
  costs = best.map(row => row.map(((cost, _)) => cost))
  picks = best.map(row => row.map(((_, pick)) => pick))
  (
    Stretch { first: a.first, last: b.last, costs },
    Decision { before: a.first, shot: a.last, after: b.last, picks },
  )
}

// Of the ways that cost the same, this returns the first.
fn best_way(so_far: [Cost], onward: Stretch, last_pick: Size) -> (Cost, u8) {
  var best = (so_far[0].plus(onward.costs[0][last_pick]), u8(0))
  for pick in 1..so_far.size {
    cost = so_far[pick].plus(onward.costs[pick][last_pick])
    if cost.rank() < best.0.rank() { best = (cost, u8(pick)) }
  }

  best
}
