// The proof that a drill's tallied changes wait just as long as its turns do.
part of planner

// Whether these actions throw each shot with the setting that's picked, if it's offered any.
spec fn are_picked(actions: [Action], picks: [Size], offers: [List<Setting>]) -> Bool {
  actions.size == offers.size and cheapest.are_picks(picks, offers) and every i, action in actions {
    match action {
      :throw(setting) => offers[i].get(picks[i]) == setting
      :skip(_, _) => offers[i].size == 0
    }
  }
}

spec fn picks_for(actions: [Action], offers: [List<Setting>]) -> [Size] {
  range_list(0, actions.size).map(i => pick_for(actions.get(i), offers.get(i) else []))
}

spec fn pick_for(action: Action?, offered: [Setting]) -> Size {
  some(:throw(setting)) = action else return 0
  Size.of(offered.find(setting) else 0) else 0
}

spec fn counted_wait_ms(counts: Map<Change, Int>, offers: [List<Setting>], picks: [Size]) -> Int {
  counts.entry_list().sum(entry => entry.value * entry.key.wait_ms(offers, picks))
}

// Whether these counts have the waits of these turns, and `latest` is the last shot that's thrown.
spec fn are_counted(
  counts: Map<Change, Int>,
  latest: Int,
  offers: [List<Setting>],
  turns: [Turn],
  due_ms: [Millis],
) -> Bool {
  every actions: List<Action> {
    every picks: List<Size> {
      if are_picked(actions, picks, offers) {
        counted_wait_ms(counts, offers, picks) == total_wait_ms(turns, due_ms, actions)
          and last_ball_in(turns, actions)
            == cheapest.picked_pose(offers, latest, picks.get(latest) else 0)
      }
    }
  }
}
