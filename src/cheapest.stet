// Picks one setting for each shot, so that all of a drill's changes cost as little as they can. A
// shot's offer is the list of settings that it may have, and its pick is a position in that list.
//
// Without repeats, the changes form a chain, and it's enough to keep the best way to reach each
// setting of the latest shot. A repeat also leads back to its first ball, whose setting can't be
// judged until then. So a stretch of shots keeps its least cost for each pair of settings at its
// two ends, and two stretches are joined once no change to come involves the shot between them.

part least_wait

import ./machine { Millis }
import ./pose { Pose }
import ./solver { Setting }

// This stands for the machine at rest, where a shot's position would be.
pub const start = -1

// A change from one shot's ball to another's, which is due this long after it.
pub data Change { from: Int, to: Size, due_ms: Millis }

// How many times each change happens, in the order that they first do.
pub data Tally { change: Change, times: Size }

// Whether each shot that has settings is given the position of one of them.
pub spec fn are_picks(picks: [Size], offers: [List<Setting>]) -> Bool {
  picks.size == offers.size
    and every shot, offered in offers { offered.size == 0 or picks[shot] < offered.size }
}

pub spec fn picked_pose(offers: [List<Setting>], shot: Int, pick: Int) -> Pose? {
  (try (try offers.get(shot)).get(pick)).pose
}

// How long a change is forecast to make its ball wait, with these settings of its two shots.
pub spec fn Change.wait_at(self, offers: [List<Setting>], from_pick: Int, to_pick: Int) -> Int {
  pose = picked_pose(offers, @to, to_pick) else return 0
  max(machine.forecast(picked_pose(offers, @from, from_pick), pose).ms - @due_ms, 0)
}

pub spec fn Change.wait_ms(self, offers: [List<Setting>], picks: [Size]) -> Int {
  @wait_at(offers, specified_pick(picks, @from), specified_pick(picks, @to))
}

pub spec fn total_wait_ms(tallies: [Tally], offers: [List<Setting>], picks: [Size]) -> Int {
  tallies.sum(tally => tally.times * tally.change.wait_ms(offers, picks))
}

// Less waiting wins, then lower arcs, and then rolls that are nearer the usual ones.
data Cost { wait_ms: Int = 0, height: Int = 0, roll_offset: Int = 0 }

fn Cost.plus(self, other: Cost) -> Cost {
  Cost {
    wait_ms: @wait_ms + other.wait_ms,
    height: @height + other.height,
    roll_offset: @roll_offset + other.roll_offset,
  }
}

fn Cost.rank(self) -> (Int, Int, Int) { (@wait_ms, @height, @roll_offset) }

// The least cost of the changes from one shot to a later one, by the settings of those two.
type Stretch { first: Int, last: Size, costs: List<List<Cost>> }

// The best setting for a shot, by the settings of one before it and one after it.
type Decision { before: Int, shot: Size, after: Size, picks: List<List<u8>> }

// Returns the position of each shot's pick in its offer, or 0 for a shot that has no settings.
pub fn choose(offers: [List<Setting>], tallies: [Tally]) -> List<Size> {
  proved require every tally in tallies {
    offers.get(tally.change.to) is some(offered) and offered.size > 0
  }

  claim terminates
  claim are_picks(result, offers)
  claim every other: List<Size> {
    if are_picks(other, offers) {
      total_wait_ms(tallies, offers, result) <= total_wait_ms(tallies, offers, other)
    }
  }

  var last_needed = List.filled(offers.size, 0)
  for at, tally in tallies {
    invariant every needed in last_needed { needed <= max(at - 1, 0) }

    last_needed[tally.change.to] = at
  }

  // Each stretch begins where the one before it ends.
  var stretches = List<Stretch>(), decisions = List<Decision>()
  for at, tally in tallies {
    invariant are_sound(stretches, decisions, offers, tallies[..at])
    invariant at < tallies.size or stretches.size <= 1

    latest = stretches.last()?.last else start
    if tally.change.to > latest {
      empty = Stretch.new(latest, tally.change.to, offers)
      proof starting_is_sound(stretches, empty, decisions, offers, tallies[..at])
      stretches.push(empty)
    }

    spec whole_chain = stretches
    latest_stretch =
      stretches.pop() else panic("a change only leads back to a shot that was reached")
    prove whole_chain == stretches + [latest_stretch]
    var stretch = latest_stretch.plus(tally, offers)
    proof adding_is_sound(
      stretches,
      latest_stretch,
      stretch,
      decisions,
      offers,
      tallies[..at],
      tally,
    )
    prove tallies[..at + 1] == tallies[..at] + [tally]

    while stretch.first != start and last_needed[stretch.first] <= at {
      decreases stretches.size
      invariant are_sound(stretches + [stretch], decisions, offers, tallies[..at + 1])

      spec chain = stretches
      before = stretches.pop() else panic("the first stretch begins at the start")
      prove chain == stretches + [before]
      (joined, decision) = join(before, stretch)
      proof joining_is_sound(
        stretches,
        before,
        stretch,
        joined,
        decisions,
        decision,
        offers,
        tallies[..at + 1],
      )
      stretch = joined
      decisions.push(decision)
    }

    stretches.push(stretch)
  }

  prove tallies[..tallies.size] == tallies
  whole = stretches.last() else return List.filled(offers.size, 0)
  follow(whole, decisions, offers)
}

// Picks the best setting for the last shot, and then follows the decisions back from there.
fn follow(whole: Stretch, decisions: [Decision], offers: [List<Setting>]) -> List<Size> {
  proved require whole.fits(offers) and whole.first == start and are_in_order(decisions)
  proved require every decision in decisions {
    decision.fits(offers) and decision.shot != whole.last
  }

  claim are_picks(result, offers) and are_followed(decisions, result)
  claim every other: List<Size> {
    if are_picks(other, offers) { whole.wait_ms(result) <= whole.wait_ms(other) }
  }

  var picks = List<Size>.filled(offers.size, 0)
  best = whole.costs[0].find_min_by(cost => cost.rank()) else panic("a thrown shot has a setting")
  picks[whole.last] = best
  for at, decision in reverse decisions {
    // A pick never disturbs the decisions that have been followed already.
    invariant every later in at..decisions.size { decisions[later].is_followed(picks) }

    before = pick_of(decision.before, picks)
    picks[decision.shot] = decision.picks[before][picks[decision.after]]
  }

  picks
}

fn pick_of(shot: Int, picks: [Size]) -> Size {
  if shot == start { 0 } else { picks[shot] }
}

fn Stretch.new(first: Int, last: Size, offers: [List<Setting>]) -> Stretch {
  proved require start <= first < last < offers.size
    and choices(offers, first) > 0
    and offers[last].size > 0
  claim result.first == first and result.last == last and result.fits(offers)
  claim every row in result.costs {
    every cost in row { cost.wait_ms == 0 }
  }

  row = List.filled(offers[last].size, Cost {})
  Stretch {
    first,
    last,
    costs: List.filled(if first == start { 1 } else { offers[first].size }, row),
  }
}

// Since repeats nest, a change is always between the two ends, or from the last to itself.
fn Stretch.plus(self, tally: Tally, offers: [List<Setting>]) -> Stretch {
  require tally.change.from == @first or tally.change.from == @last
  require tally.change.to == @first or tally.change.to == @last
  proved require @fits(offers)
  claim is_added(result, self, tally, offers)

  costs = List.filled_by(@costs.size, first_pick => {
    List.filled_by(@costs[first_pick].size, last_pick => {
      from_pick = if tally.change.from == @last { last_pick } else { first_pick }
      to_pick = if tally.change.to == @last { last_pick } else { first_pick }
      @costs[first_pick][last_pick].plus(tally.cost(offers, from_pick, to_pick))
    })
  })

  Stretch { first: @first, last: @last, costs }
}

fn Tally.cost(self, offers: [List<Setting>], from_pick: Size, to_pick: Size) -> Cost {
  claim result.wait_ms == @times * @change.wait_at(offers, from_pick, to_pick)

  last_ball: Pose? = if @change.from == start { none } else { offers[@change.from][from_pick].pose }

  setting = offers[@change.to][to_pick]
  Cost {
    wait_ms: @times * machine.forecast(last_ball, setting.pose).wait_ms(@change.due_ms),
    height: @times * setting.arc.clearance_mm,
    roll_offset: @times * setting.roll_offset,
  }
}

// Finds the best setting for the shot where two stretches meet, for each pair at their far ends.
fn join(a: Stretch, b: Stretch) -> (Stretch, Decision) {
  claim is_joined(result.0, result.1, a, b)

  best =
    a.costs.map(row => List.filled_by(b.costs[0].size, last_pick => best_way(row, b, last_pick)))
  costs = best.map(row => row.map(((cost, _)) => cost))
  picks = best.map(row => row.map(((_, pick)) => pick))
  (
    Stretch { first: a.first, last: b.last, costs },
    Decision { before: a.first, shot: a.last, after: b.last, picks },
  )
}

// Of the ways that cost the same, this returns the first.
fn best_way(so_far: [Cost], onward: Stretch, last_pick: Size) -> (Cost, u8) {
  claim is_best_way(result.0.wait_ms, result.1, so_far, onward, last_pick)

  var best = (so_far[0].plus(onward.costs[0][last_pick]), u8(0))
  for pick in 1..so_far.size {
    cost = so_far[pick].plus(onward.costs[pick][last_pick])
    if cost.rank() < best.0.rank() { best = (cost, u8(pick)) }
  }

  best
}
