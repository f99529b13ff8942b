// Writes a drill's lines out as the turns that its shots take.
part of drill

const max_depth = 4
const max_repeated_turns = 100_000

// Rests have no limit of their own, but the clock has to count them all. This is 100 million years.
const max_length_ms = 100_000_000 * 31_557_600_000

pub type Length = Int where 0 <= it <= max_length_ms

// One time that a shot comes up: its position among the drill's shots, all the rests since the turn
// before, and the round of each repeat that it's in, from the outermost.
pub data Turn { shot: Size, rest_ms: Length = 0, rounds: List<Count> = [] }

pub fn Turn.is_in_repeat(self) -> Bool { not @rounds.is_empty() }

pub data Drill { shots: List<Shot>, turns: List<Turn> }
  where every turn in turns { turn.shot < shots.size }

pub fn Drill.has_repeat(self) -> Bool { @turns.any(turn => turn.is_in_repeat()) }

pub table TooLarge | message: Str {
  too_many_shots   | "a drill with a repeat may come to 100,000 shots at most, counting every round"
  too_long         | "the drill would last more than 100 million years"
}

// A line of a drill that's written out in full: a shot, by its position, or a rest.
spec type Cue = shot(Int) | rest(Int)

// The lines since the last repeat that's still open, or all of them if none is, with every round
// written out.
spec fn written_out(lines: [Line]) -> [Cue] {
  last = lines.last() else return []
  before = lines[..lines.size - 1]
  match last {
    :shot(_) => written_out(before) + [Cue.shot(shots_in(before).size)]
    :rest(ms) => written_out(before) + [Cue.rest(ms)]
    :repeat(_) => []
    :end => {
      at = open_repeat(before)
      some(:repeat(count)) = before.get(at) else return []
      written_out(before[..at]) + repeated(written_out(before), count)
    }
    :blank | :bad(_) => written_out(before)
  }
}

// The position of the last repeat that has no end yet, or -1.
spec fn open_repeat(lines: [Line]) -> Int {
  claim -1 <= result < lines.size

  last = lines.last() else return -1
  before = lines[..lines.size - 1]
  match last {
    :repeat(_) => before.size
    :end => open_repeat(before[..max(open_repeat(before), 0)])
    else => open_repeat(before)
  }
}

spec fn repeated(cues: [Cue], count: Int) -> [Cue] {
  if count <= 0 { [] } else { repeated(cues, count - 1) + cues }
}

spec fn shots_in(lines: [Line]) -> [Shot] {
  last = lines.last() else return []
  shots_in(lines[..lines.size - 1]) + if last is :shot(shot) { [shot] } else { [] }
}

// Each shot that comes up, with the rests since the one before.
spec fn turns_in(cues: [Cue]) -> [(Int, Int)] {
  last = cues.last() else return []
  before = cues[..cues.size - 1]
  turns_in(before) + if last is :shot(shot) { [(shot, last_rests_ms(before))] } else { [] }
}

spec fn last_rests_ms(cues: [Cue]) -> Int {
  if cues.last() is some(:rest(ms)) { last_rests_ms(cues[..cues.size - 1]) + ms } else { 0 }
}

spec fn outline_turns(turns: [Turn]) -> [(Int, Int)] {
  turns.map(turn => (Int(turn.shot), Int(turn.rest_ms)))
}

// Whether a drill has these lines' shots, and they come up as they would if it were written out.
spec fn is_written_out(lines: [Line], drill: Drill) -> Bool {
  open_repeat(lines) == -1
    and drill.shots == shots_in(lines)
    and outline_turns(drill.turns) == turns_in(written_out(lines))
}

// Some turns, and the rests since the last of them.
type Series { turns: List<Turn> = [], rest_ms: Length = 0 }

// A repeat whose end hasn't been reached, with its position among the lines and what came before
// it.
type Repeat { at: Size, count: Count, before: Series }

// A repeat's lines are only read once, and their turns are then copied. So the work depends on the
// number of turns, however many rests there are.
fn write_out(lines: [Line]) -> Drill {
  claim if succeeds {
    is_written_out(lines, result) and not lines.any(line => line is :bad(_))
  }

  claim if succeeds and result.turns.any(turn => turn.is_in_repeat()) {
    result.turns.size <= 100_000
  }

  var shots = List<Shot>(), series = Series {}, open = List<Repeat>()
  for at, line in lines {
    invariant shots == shots_in(lines[..at])
    invariant series.outline() == outline_of(written_out(lines[..at]))
    invariant are_open(open, lines[..at])
    invariant are_below(series.turns, shots.size)
    invariant every repeat in open { are_below(repeat.before.turns, shots.size) }

    match line {
      :shot(shot) => {
        series.add_turn(shots.size, rounds: [])
        shots.push(shot)
      }
      :rest(ms) => series.add_rest(ms)
      :repeat(count) => {
        if open.size == max_depth { fail BadLine { number: at + 1, mistake: :too_deep } }
        open.push(Repeat { at, count, before: replace(edit series, Series {}) })
      }
      :end => {
        repeat = open.pop() else fail BadLine { number: at + 1, mistake: :stray_end }
        proof rounds_are_written_out(
          written_out(lines[..repeat.at]),
          written_out(lines[..at]),
          repeat.count,
        )
        series = repeat.close(series)
      }
      :blank => {}
      :bad(mistake) => fail BadLine { number: at + 1, mistake }
    }
  }

  if open.first() is some(repeat) {
    fail BadLine { number: repeat.at + 1, mistake: :endless_repeat }
  }

  drill = Drill { shots, turns: series.turns }
  drill.check_size()
  drill
}

// Returns what came before the repeat, followed by all of its rounds.
fn Repeat.close(take self, body: Series) -> Series {
  claim if succeeds {
    result.outline() == (old @before).outline().with_rounds(body.outline(), old @count)
  }

  claim every size: Int {
    if succeeds and are_below((old @before).turns, size) and are_below(body.turns, size) {
      are_below(result.turns, size)
    }
  }

  if body.turns.is_empty() { fail BadLine { number: @at + 1, mistake: :empty_repeat } }
  if body.turns.size > (max_repeated_turns - @before.turns.size) / @count {
    fail TooLarge.too_many_shots
  }

  var series = take @before
  for done in 0..@count {
    invariant series.outline() == (old @before).outline().with_rounds(body.outline(), done)

    series.add_round(body, done + 1)
  }

  series
}

fn Series.add_round(edit self, body: Series, round: Count) {
  claim if succeeds {
    @outline() == (old self).outline().with_round(body.outline())
  }

  claim every size: Int {
    if are_below(old @turns, size) and are_below(body.turns, size) { are_below(@turns, size) }
  }

  for done, turn in body.turns {
    invariant @outline() == (old self).outline().with_turns(outline_turns(body.turns)[..done])

    @add_rest(turn.rest_ms)
    @add_turn(turn.shot, [round] + turn.rounds)
  }

  @add_rest(body.rest_ms)
}

fn Series.add_turn(edit self, shot: Size, take rounds: List<Count>) {
  claim @outline() == (old self).outline().with_turn(shot)

  @turns.push(Turn { shot, rest_ms: @rest_ms, rounds })
  @rest_ms = 0
}

fn Series.add_rest(edit self, ms: Length) { @rest_ms = add_lengths(@rest_ms, ms) }

fn Drill.check_size(self) {
  if @turns.size > max_repeated_turns and @has_repeat() { fail TooLarge.too_many_shots }

  var length_ms: Length = 0
  for turn in @turns {
    length_ms = add_lengths(add_lengths(length_ms, turn.rest_ms), @shots[turn.shot].interval_ms)
  }
}

fn add_lengths(a: Length, b: Length) -> Length { Length.of(a + b) else fail TooLarge.too_long }
