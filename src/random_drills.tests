// Random shots and drills for the tests. A drill's rounds are written out here without the
// parser's help.
import random
import ./court { Spot }
import ./drill { Drill, Seconds, Shot, Spin, SpinKind, Turn }

// Nearly half of the shots have shortcuts, and some are too near the net for a setting.
pub fn random_shots(
  count: Int,
  seed: u32,
  rate_below: Int = 80,
  shortest_ms: Int = 400,
  spread_ms: Int = 900,
) -> List<Shot> {
  var rng = random.new(seed)
  List.filled_by(count, _ => Shot {
    spot: Spot { across_mm: rng.below(1525) - 762, depth_mm: rng.below(1371) },
    spin: if rng.below(4) == 0 {
      drill.no_spin
    } else {
      Spin { kind: SpinKind.all[rng.below(8)], turns_per_second: u16(rng.below(rate_below)) }
    },
    interval_ms: u32(shortest_ms + rng.below(spread_ms)),
  })
}

pub fn once_each(shots: [Shot]) -> Drill {
  Drill { shots, turns: List.filled_by(shots.size, shot => Turn { shot }) }
}

pub fn line_for(shot: Shot) -> Text {
  interval = Seconds.units(shot.interval_ms)
  arc = if shot.arc is some(named) { named.name } else { "" }
  "{shot.spot.across_mm} {shot.spot.depth_mm} {shot.spin.label()} {interval} {arc}"
}

// A line as it comes up, with its rounds as the drill's table shows them. A shot has its position.
pub data DrawnLine { text: Text, shot: Int?, rounds: Text = "" }

// The lines are as the coach writes them, and `as_run` has every round written out.
pub data DrawnDrill { lines: List<Text> = [], shots: Int = 0, as_run: List<DrawnLine> = [] }

// Returns a drill with these shots in order, and with rests and repeats among them.
pub fn with_repeats(shots: [Text], edit rng: random.Rng) -> DrawnDrill {
  var drawn = DrawnDrill {}
  drawn.as_run = drawn.add(shots, 4, edit rng)
  drawn
}

fn DrawnDrill.add(
  edit self,
  shots: [Text],
  depth_left: Int,
  edit rng: random.Rng,
) -> List<DrawnLine> {
  var as_run = @maybe_rest(edit rng)
  if depth_left > 0 and rng.below(5) < 2 {
    count = 1 + rng.below(3)
    @lines.push("repeat {count}")
    body = @add(shots, depth_left - 1, edit rng)
    @lines.push("end")
    for round in 1..=count {
      for line in body {
        as_run.push(DrawnLine { ..line, rounds: "{round}.{line.rounds}".trim_suffix(".") })
      }
    }
  } else if shots is [text] {
    @lines.push(text)
    as_run.push(DrawnLine { text, shot: @shots })
    @shots += 1
  } else {
    middle = 1 + rng.below(shots.size - 1)
    as_run += @add(shots[..middle], depth_left, edit rng)
    as_run += @add(shots[middle..], depth_left, edit rng)
  }

  as_run + @maybe_rest(edit rng)
}

fn DrawnDrill.maybe_rest(edit self, edit rng: random.Rng) -> List<DrawnLine> {
  if rng.below(6) > 0 { return [] }
  text = "rest 0.{rng.below(400).zero_pad(3)}"
  @lines.push(text)
  [DrawnLine { text, shot: none }]
}

pub fn DrawnDrill.text(self) -> Text { @lines.join("\n") }

pub fn DrawnDrill.text_without_repeats(self) -> Text { @as_run.map(line => line.text).join("\n") }

pub fn DrawnDrill.shot_lines(self) -> List<DrawnLine> {
  @as_run.filter(line => line.shot is not none)
}
