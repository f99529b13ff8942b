import random
import ./drill { Arc }

// These settings land nowhere in particular, but their changes take all sorts of times.
fn random_settings(edit rng: random.Rng) -> List<Setting> {
  List.filled_by(1 + rng.below(3), _ => Setting {
    arc: Arc.all[rng.below(3)],
    pose: Pose { top: rng.below(6_000_000), bottom: 0, pan: 0, tilt: 0, roll: rng.below(90_000) },
    roll_offset: 45_000 * rng.below(3),
  })
}

// Adds the changes that lead into and through these shots, with repeats around some of them. In a
// drill with time to spare, most are free, and that leaves ties for the arcs and rolls to break.
fn add_changes(edit tallies: List<Tally>, first: Size, last: Size, edit rng: random.Rng) {
  if first == last {
    tallies.push(random_tally(first - 1, first, edit rng))
  } else {
    middle = first + rng.below(last - first)
    add_changes(edit tallies, first, middle, edit rng)
    add_changes(edit tallies, middle + 1, last, edit rng)
  }

  for _ in 0..rng.below(3) { tallies.push(random_tally(last, first, edit rng)) }
}

fn random_tally(from: Int, to: Size, edit rng: random.Rng) -> Tally {
  Tally { change: Change { from, to, due_ms: 300 + rng.below(1500) }, times: 1 + rng.below(20) }
}

fn total_cost(offers: [List<Setting>], tallies: [Tally], picks: [Size]) -> (Int, Int, Int) {
  var wait_ms = 0, height = 0, roll_offset = 0
  for tally in tallies {
    Change { from, to, due_ms } = tally.change
    last_ball = picks.get(from).map(pick => offers[from][pick].pose)
    setting = offers[to][picks[to]]
    wait_ms += tally.times * max(machine.forecast(last_ball, setting.pose).ms - due_ms, 0)
    height += tally.times * setting.arc.clearance_mm
    roll_offset += tally.times * setting.roll_offset
  }

  (wait_ms, height, roll_offset)
}

// Tries every combination of settings.
fn lowest_cost(offers: [List<Setting>], tallies: [Tally], so_far: List<Size>) -> (Int, Int, Int) {
  next = offers.get(so_far.size) else return total_cost(offers, tallies, so_far)
  costs = List.filled_by(next.size, pick => lowest_cost(offers, tallies, so_far + [pick]))
  costs.min() else panic("no settings")
}

test "no other picks cost less, however the repeats nest" (seed: u32) {
  var rng = random.new(seed), tallies = List<Tally>()
  offers = List.filled_by(1 + rng.below(8), _ => random_settings(edit rng))
  add_changes(edit tallies, 0, offers.size - 1, edit rng)
  expect total_cost(offers, tallies, choose(offers, tallies)) == lowest_cost(offers, tallies, [])
}

test "with no ball to throw, there's nothing to pick" { expect choose([[], []], []) == [0, 0] }
