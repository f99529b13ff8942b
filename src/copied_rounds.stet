// The proof that copying a repeat's turns comes to the same as writing its lines out.
part of drill

// A Series, without its rounds and with no limit on its size.
spec data Outline { turns: List<(Int, Int)>, rest_ms: Int }

spec fn Series.outline(self) -> Outline {
  Outline { turns: outline_turns(@turns), rest_ms: @rest_ms }
}

spec fn outline_of(cues: [Cue]) -> Outline {
  Outline { turns: turns_in(cues), rest_ms: last_rests_ms(cues) }
}

spec fn Outline.with_rest(self, ms: Int) -> Outline {
  Outline { turns: @turns, rest_ms: @rest_ms + ms }
}

spec fn Outline.with_turn(self, shot: Int) -> Outline {
  Outline { turns: @turns + [(shot, @rest_ms)], rest_ms: 0 }
}

spec fn Outline.with_turns(self, turns: [(Int, Int)]) -> Outline {
  last = turns.last() else return self
  @with_turns(turns[..turns.size - 1]).with_rest(last.1).with_turn(last.0)
}

spec fn Outline.with_round(self, body: Outline) -> Outline {
  @with_turns(body.turns).with_rest(body.rest_ms)
}

spec fn Outline.with_rounds(self, body: Outline, count: Int) -> Outline {
  if count <= 0 { self } else { @with_rounds(body, count - 1).with_round(body) }
}

// Whether these are the repeats that are open after these lines, each with what came before it.
spec fn are_open(open: [Repeat], lines: [Line]) -> Bool {
  repeat = open.last() else return open_repeat(lines) == -1
  open_repeat(lines) == repeat.at
    and lines[repeat.at] == :repeat(repeat.count)
    and repeat.before.outline() == outline_of(written_out(lines[..repeat.at]))
    and are_open(open[..open.size - 1], lines[..repeat.at])
}

proof fn round_is_written_out(before: [Cue], body: [Cue]) {
  claim outline_of(before + body) == outline_of(before).with_round(outline_of(body))
  decreases body.size

  if body.size > 0 { round_is_written_out(before, body[..body.size - 1]) }
}

proof fn rounds_are_written_out(before: [Cue], body: [Cue], count: Int) {
  claim outline_of(before + repeated(body, count))
    == outline_of(before).with_rounds(outline_of(body), count)
  decreases max(count, 0)

  if count > 0 {
    rounds_are_written_out(before, body, count - 1)
    round_is_written_out(before + repeated(body, count - 1), body)
  }
}

spec fn are_below(turns: [Turn], size: Int) -> Bool {
  every turn in turns { turn.shot < size }
}
