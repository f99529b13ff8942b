// Writes a drill's lines out as the turns that its shots take.
part of drill

// Rests have no limit of their own, but the clock has to count them all. This is 100 million years.
const max_length_ms = 100_000_000 * 31_557_600_000

pub type Length = Int where 0 <= it <= max_length_ms

// One time that a shot comes up: its position among the drill's shots, and all the rests since the
// turn before.
pub data Turn { shot: Size, rest_ms: Length = 0 }

pub data Drill { shots: List<Shot>, turns: List<Turn> }
  where every turn in turns { turn.shot < shots.size }

pub table TooLarge | message: Str {
  too_long         | "the drill would last more than 100 million years"
}

// A line of a drill that's written out in full: a shot, by its position, or a rest.
spec type Cue = shot(Int) | rest(Int)

spec fn written_out(lines: [Line]) -> [Cue] {
  last = lines.last() else return []
  before = lines[..lines.size - 1]
  match last {
    :shot(_) => written_out(before) + [Cue.shot(shots_in(before).size)]
    :rest(ms) => written_out(before) + [Cue.rest(ms)]
    :blank | :bad(_) => written_out(before)
  }
}

spec fn shots_in(lines: [Line]) -> [Shot] {
  last = lines.last() else return []
  shots_in(lines[..lines.size - 1]) + if last is :shot(shot) { [shot] } else { [] }
}

// Each shot that comes up, with the rests since the one before.
spec fn turns_in(cues: [Cue]) -> [(Int, Int)] {
  last = cues.last() else return []
  before = cues[..cues.size - 1]
  turns_in(before) + if last is :shot(shot) { [(shot, last_rests_ms(before))] } else { [] }
}

spec fn last_rests_ms(cues: [Cue]) -> Int {
  if cues.last() is some(:rest(ms)) { last_rests_ms(cues[..cues.size - 1]) + ms } else { 0 }
}

spec fn are_turns_of(turns: [Turn], cues: [Cue]) -> Bool {
  turns.size == turns_in(cues).size and every i, turn in turns {
    turn.shot == turns_in(cues)[i].0 and turn.rest_ms == turns_in(cues)[i].1
  }
}

// Whether a drill has these lines' shots, and they come up as they would if it were written out.
spec fn is_written_out(lines: [Line], drill: Drill) -> Bool {
  drill.shots == shots_in(lines) and are_turns_of(drill.turns, written_out(lines))
}

// Some turns, and the rests since the last of them.
type Series { turns: List<Turn> = [], rest_ms: Length = 0 }

fn write_out(lines: [Line]) -> Drill {
  claim if succeeds {
    is_written_out(lines, result) and not lines.any(line => line is :bad(_))
  }

  var shots = List<Shot>(), series = Series {}
  for at, line in lines {
    match line {
      :shot(shot) => {
        series.add_turn(shots.size)
        shots.push(shot)
      }
      :rest(ms) => series.add_rest(ms)
      :blank => {}
      :bad(mistake) => fail BadLine { number: at + 1, mistake }
    }
  }

  drill = Drill { shots, turns: series.turns }
  drill.check_length()
  drill
}

fn Series.add_turn(edit self, shot: Size) {
  @turns.push(Turn { shot, rest_ms: @rest_ms })
  @rest_ms = 0
}

fn Series.add_rest(edit self, ms: Length) { @rest_ms = add_lengths(@rest_ms, ms) }

fn Drill.check_length(self) {
  var length_ms: Length = 0
  for turn in @turns {
    length_ms = add_lengths(add_lengths(length_ms, turn.rest_ms), @shots[turn.shot].interval_ms)
  }
}

fn add_lengths(a: Length, b: Length) -> Length { Length.of(a + b) else fail TooLarge.too_long }
