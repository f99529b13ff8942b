// The proof that `choose` finds the picks that wait least.
part of cheapest

spec fn specified_pick(picks: [Size], shot: Int) -> Int { picks.get(shot) else 0 }

// The start counts as a shot with one setting.
spec fn choices(offers: [List<Setting>], shot: Int) -> Int {
  if offers.get(shot) is some(offered) { offered.size } else { 1 }
}

spec fn has_shape<T: Exact>(rows: [List<T>], height: Int, width: Int) -> Bool {
  height > 0 and width > 0 and rows.size == height and every row in rows { row.size == width }
}

spec fn Stretch.fits(self, offers: [List<Setting>]) -> Bool {
  start <= @first < @last < offers.size
    and has_shape(@costs, choices(offers, @first), choices(offers, @last))
}

spec fn Stretch.wait_at(self, first_pick: Int, last_pick: Int) -> Int {
  if @costs.get(first_pick) is some(row) and row.get(last_pick) is some(cost) {
    cost.wait_ms
  } else {
    0
  }
}

spec fn Stretch.wait_ms(self, picks: [Size]) -> Int {
  @wait_at(specified_pick(picks, @first), specified_pick(picks, @last))
}

spec fn Decision.fits(self, offers: [List<Setting>]) -> Bool {
  start <= @before < @shot < @after < offers.size and every row in @picks {
    every pick in row { pick < choices(offers, @shot) }
  }
}

spec fn Decision.is_followed(self, picks: [Size]) -> Bool {
  @picks.get(specified_pick(picks, @before)) is some(row)
    and row.get(specified_pick(picks, @after)) is some(pick)
    and pick == specified_pick(picks, @shot)
}

spec fn are_followed(decisions: [Decision], picks: [Size]) -> Bool {
  every decision in decisions { decision.is_followed(picks) }
}

// Whether no decision is about a shot that a later one involves, so that they can be followed from
// the last to the first.
spec fn are_in_order(decisions: [Decision]) -> Bool {
  every i, earlier in decisions {
    every j in i + 1..decisions.size {
      later = decisions[j]
      earlier.shot != later.before and earlier.shot != later.shot and earlier.shot != later.after
    }
  }
}

spec fn end_of(stretches: [Stretch]) -> Int {
  if stretches.last() is some(stretch) { stretch.last } else { start }
}

// Whether the stretches run end to end from the start, and no decision is about any of their ends.
spec fn are_chained(stretches: [Stretch], decisions: [Decision], offers: [List<Setting>]) -> Bool {
  stretch = stretches.last() else return true
  before = stretches[..stretches.size - 1]
  stretch.fits(offers)
    and stretch.first == end_of(before)
    and (every decision in decisions { decision.shot != stretch.last })
    and are_chained(before, decisions, offers)
}

spec fn stretches_wait_ms(stretches: [Stretch], picks: [Size]) -> Int {
  stretch = stretches.last() else return 0
  stretches_wait_ms(stretches[..stretches.size - 1], picks) + stretch.wait_ms(picks)
}

// Whether the stretches say no more than these changes really wait, whatever the picks, and say
// just that for picks that follow the decisions.
spec fn are_best(
  stretches: [Stretch],
  decisions: [Decision],
  offers: [List<Setting>],
  tallies: [Tally],
) -> Bool {
  every picks: List<Size> {
    if are_picks(picks, offers) {
      stretches_wait_ms(stretches, picks) <= total_wait_ms(tallies, offers, picks)
        and if are_followed(decisions, picks) {
          stretches_wait_ms(stretches, picks) == total_wait_ms(tallies, offers, picks)
        }
    }
  }
}

spec fn are_sound(
  stretches: [Stretch],
  decisions: [Decision],
  offers: [List<Setting>],
  tallies: [Tally],
) -> Bool {
  are_chained(stretches, decisions, offers)
    and are_in_order(decisions)
    and (every decision in decisions {
      decision.fits(offers) and decision.shot < end_of(stretches)
    })
    and are_best(stretches, decisions, offers, tallies)
}

spec fn is_added(stretch: Stretch, before: Stretch, tally: Tally, offers: [List<Setting>]) -> Bool {
  change = tally.change
  stretch.first == before.first
    and stretch.last == before.last
    and stretch.fits(offers)
    and (change.from == before.first or change.from == before.last)
    and (change.to == before.first or change.to == before.last)
    and every first_pick, row in stretch.costs {
      every last_pick, cost in row {
        from_pick = if change.from == before.last { last_pick } else { first_pick }
        to_pick = if change.to == before.last { last_pick } else { first_pick }
        cost.wait_ms
          == before.wait_at(first_pick, last_pick)
            + tally.times * change.wait_at(offers, from_pick, to_pick)
      }
    }
}

spec fn is_best_way(
  wait_ms: Int,
  pick: Int,
  so_far: [Cost],
  onward: Stretch,
  last_pick: Int,
) -> Bool {
  0 <= pick < so_far.size
    and wait_ms == so_far[pick].wait_ms + onward.wait_at(pick, last_pick)
    and every other, cost in so_far { wait_ms <= cost.wait_ms + onward.wait_at(other, last_pick) }
}

spec fn is_joined(joined: Stretch, decision: Decision, a: Stretch, b: Stretch) -> Bool {
  joined.first == a.first
    and joined.last == b.last
    and decision.before == a.first
    and decision.shot == a.last
    and decision.after == b.last
    and joined.costs.size == a.costs.size
    and decision.picks.size == a.costs.size
    and every first_pick, row in a.costs {
      costs = joined.costs[first_pick]
      picks = decision.picks[first_pick]
      costs.size == (b.costs.first() else []).size
        and picks.size == costs.size
        and every last_pick, pick in picks {
          is_best_way(costs[last_pick].wait_ms, pick, row, b, last_pick)
        }
    }
}

proof fn starting_is_sound(
  stretches: [Stretch],
  empty: Stretch,
  decisions: [Decision],
  offers: [List<Setting>],
  tallies: [Tally],
) {
  require are_sound(stretches, decisions, offers, tallies)
  require empty.fits(offers), empty.first == end_of(stretches)
  require every row in empty.costs {
    every cost in row { cost.wait_ms == 0 }
  }

  claim are_sound(stretches + [empty], decisions, offers, tallies)
}

proof fn adding_is_sound(
  stretches: [Stretch],
  before: Stretch,
  stretch: Stretch,
  decisions: [Decision],
  offers: [List<Setting>],
  tallies: [Tally],
  tally: Tally,
) {
  require are_sound(stretches + [before], decisions, offers, tallies)
  require is_added(stretch, before, tally, offers)
  claim are_sound(stretches + [stretch], decisions, offers, tallies + [tally])

  prove every picks: List<Size> {
    if are_picks(picks, offers) {
      stretch.wait_ms(picks)
        == before.wait_ms(picks) + tally.times * tally.change.wait_ms(offers, picks)
    }
  }
}

proof fn joining_is_sound(
  stretches: [Stretch],
  a: Stretch,
  b: Stretch,
  joined: Stretch,
  decisions: [Decision],
  decision: Decision,
  offers: [List<Setting>],
  tallies: [Tally],
) {
  require are_sound(stretches + [a] + [b], decisions, offers, tallies)
  require is_joined(joined, decision, a, b)
  claim are_sound(stretches + [joined], decisions + [decision], offers, tallies)

  later_decision_keeps_chain(stretches, decisions, decision, offers)
}

proof fn later_decision_keeps_chain(
  stretches: [Stretch],
  decisions: [Decision],
  decision: Decision,
  offers: [List<Setting>],
) {
  require are_chained(stretches, decisions, offers), decision.shot > end_of(stretches)
  claim are_chained(stretches, decisions + [decision], offers)

  if stretches.size > 0 {
    later_decision_keeps_chain(stretches[..stretches.size - 1], decisions, decision, offers)
  }
}
