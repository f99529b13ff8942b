// Reads a coach's drill, which has a shot, a rest or one end of a repeat on each line:
//
//   # across  depth  spin    interval  arc
//   repeat 20
//     -400    1100   top:40  1.2
//      400    1100   top:40  1.2       medium
//   end
//   rest 30

must not panic

part turns, copied_rounds

import ./court { Across, Depth, Spot }

// The wheels give a ball topspin or backspin, and rolling the head turns some or all of that into
// sidespin. A ball with left spin curves to the player's left.
pub table SpinKind | word: Str    | is_backward: Bool | roll_degrees: Int {
  top              | "top"        | false             | 0
  back             | "back"       | true              | 0
  left             | "left"       | false             | -90
  right            | "right"      | false             | 90
  top_left         | "top-left"   | false             | -45
  top_right        | "top-right"  | false             | 45
  back_left        | "back-left"  | true              | 45
  back_right       | "back-right" | true              | -45
}

pub data Spin { kind: SpinKind, turns_per_second: u16 }

pub const no_spin = Spin { kind: :top, turns_per_second: 0 }

// How high a ball passes over the net. A higher ball is slower.
pub table Arc | clearance_mm: Int {
  low         | 70
  medium      | 160
  high        | 250
}

// The interval is the time from the ball before this one, or from the start of the drill. The plan
// chooses the arc, unless the coach named one.
pub data Shot { spot: Spot, spin: Spin, interval_ms: u32, arc: Arc? = none }

// How many rounds a repeat has, or which of them it's in.
pub type Count = Int where 1 <= it <= 1000

// What a line says. A blank one may have a comment.
type Line = shot(Shot) | rest(u32) | repeat(Count) | end | blank | bad(Mistake)

pub type Seconds = Decimal(3)

pub table Mistake | message: Str {
  not_utf8        | "the line isn't UTF-8"
  stray_break     | "lines must end with LF or CR LF, and not with CR alone or another line break"
  bad_shot        | "expected ACROSS DEPTH SPIN INTERVAL, as in -400 1100 top:40 1.2"
  bad_across      | "ACROSS must be a whole number of millimeters from -762 to 762"
  bad_depth       | "DEPTH must be a whole number of millimeters from 0 to 1370"
  bad_spin        | "SPIN must be none, or a kind and its turns per second, as in top:40"
  bad_spin_kind   | "a spin's kind is top, back, left, right, or a pair such as back-left"
  bad_spin_rate   | "a spin's turns per second must be a whole number from 0 to 65535"
  bad_interval    | "INTERVAL must be from 0 to 4294967.295 seconds, with up to three decimals"
  bad_arc         | "a shot may only end with its arc, which is low, medium or high"
  bad_rest        | "expected rest SECONDS, from 0 to 4294967.295 with up to three decimals"
  bad_repeat      | "expected repeat N, with a whole number from 1 to 1000"
  bad_end         | "expected end, with nothing after it"
  stray_end       | "this end has no repeat"
  too_deep        | "repeats may only nest four deep"
  empty_repeat    | "this repeat holds no shot"
  endless_repeat  | "this repeat has no end"
}

pub data BadLine { number: Int, mistake: Mistake }

// Whether a drill has just the shots and the rests that this text spells.
pub spec fn spells_drill(input: [u8], drill: Drill) -> Bool {
  any lines: List<Line> {
    spell_lines(input.parts('\n'), lines) and is_written_out(lines, drill)
  }
}

spec fn spell_lines(texts: [List<u8>], lines: [Line]) -> Bool {
  lines.size == texts.size and every i, line in lines { spells_line(words_of(texts[i]), line) }
}

// Whether some text has none of the characters, other than LF, that end a line in Unicode.
spec fn is_one_line(text: [u8]) -> Bool {
  not text.contains("\r")
    and not text.contains("\u{b}")
    and not text.contains("\u{c}")
    and not text.contains("\u{85}")
    and not text.contains("\u{2028}")
    and not text.contains("\u{2029}")
}

spec fn words_of(line: [u8]) -> List<List<u8>> {
  text = line.cut('#').0
  (if text.starts_with("\u{feff}") { text[3..] } else { text }).word_list()
}

spec fn spells_line(words: [List<u8>], line: Line) -> Bool {
  match line {
    :shot(shot) => spells_shot(words, shot)
    :rest(ms) => words.size == 2 and words[0] == "rest" and spells_time(words[1], ms)
    :repeat(count) => words.size == 2 and words[0] == "repeat" and spells_number(words[1], count)
    :end => words.size == 1 and words[0] == "end"
    :blank => words.size == 0
    :bad(_) => false
  }
}

spec fn spells_shot(words: [List<u8>], shot: Shot) -> Bool {
  (if shot.arc is some(arc) { words.size == 5 and words[4] == arc.name } else { words.size == 4 })
    and parsed_int(words[0]) == shot.spot.across_mm
    and parsed_int(words[1]) == shot.spot.depth_mm
    and spells_spin(words[2], shot.spin)
    and spells_time(words[3], shot.interval_ms)
}

spec fn spells_time(word: [u8], ms: u32) -> Bool {
  word.utf8() is some(seconds) and Seconds.read(seconds) == Seconds.units(ms)
}

spec fn spells_number(digits: [u8], number: Int) -> Bool {
  digits.size > 0
    and (every digit in digits { '0' <= digit <= '9' })
    and number == value_of_digits(digits, 10)
}

spec fn spells_spin(word: [u8], spin: Spin) -> Bool {
  (name, some(digits)) = word.cut(':') else return word == "none" and spin == no_spin
  spells_number(digits, spin.turns_per_second) and any kind: SpinKind {
    name == kind.word
      and if spin.turns_per_second == 0 { spin == no_spin } else { spin.kind == kind }
  }
}

pub fn parse(input: [u8]) -> Drill {
  claim if succeeds { spells_drill(input, result) }

  claim if succeeds and result.turns.any(turn => turn.is_in_repeat()) {
    result.turns.size <= 100_000
  }

  // No shot is hidden in what an editor would show as a line of its own.
  claim if succeeds {
    every line in input.parts('\n') { is_one_line(line.trim()) }
  }

  write_out(input.split('\n').list().map(text => parse_line(text) catch mistake { :bad(mistake) }))
}

fn parse_line(line: [u8]) -> Line {
  claim if succeeds {
    spells_line(words_of(line), result) and is_one_line(line.trim())
  }

  // A line that spells something is only refused for its encoding or a line break.
  claim every spelled: Line {
    if spells_line(words_of(line), spelled) { succeeds or fails :not_utf8 or fails :stray_break }
  }

  // A comment before a line break would silently swallow the shot after it.
  if has_line_break(line.trim()) { fail Mistake.stray_break }

  (before_comment, _) = line.cut('#')
  text = before_comment.utf8() else fail Mistake.not_utf8
  words = text.trim_prefix("\u{feff}").words().list()  // Some editors write a byte-order mark.
  match words {
    [] => :blank
    ["rest", seconds] => :rest(parse_interval(seconds) else fail Mistake.bad_rest)
    ["rest", ..] => fail Mistake.bad_rest
    ["repeat", count] => :repeat(parse_count(count) else fail Mistake.bad_repeat)
    ["repeat", ..] => fail Mistake.bad_repeat
    ["end"] => :end
    ["end", ..] => fail Mistake.bad_end
    else => :shot(parse_shot(words))
  }
}

fn parse_shot(words: [Str]) -> Shot {
  [across, depth, spin, interval, ..] = words else fail Mistake.bad_shot
  arc = parse_arc(words[4..])
  across_mm = parse_across(across) else fail Mistake.bad_across
  depth_mm = parse_depth(depth) else fail Mistake.bad_depth
  Shot {
    spot: Spot { across_mm, depth_mm },
    spin: parse_spin(spin),
    interval_ms: parse_interval(interval) else fail Mistake.bad_interval,
    arc,
  }
}

// An editor may show any of these as a new line: CR, a vertical tab, a form feed, NEL, and the line
// and paragraph separators.
const line_breaks: [Str; 6] = ["\r", "\u{b}", "\u{c}", "\u{85}", "\u{2028}", "\u{2029}"]

fn has_line_break(text: [u8]) -> Bool {
  claim result != is_one_line(text)

  line_breaks.any(line_break => text.contains(line_break))
}

fn parse_across(word: Str) -> Across? { Across.of(try word.to_int()) }

fn parse_depth(word: Str) -> Depth? { Depth.of(try word.to_int()) }

fn parse_count(word: Str) -> Count? { Count.of(try word.to_u64()) }

fn parse_interval(word: Str) -> u32? { u32.of((try Seconds.read(word)).units) }

// Reads the words after a shot's interval. A number there is likelier to be the interval, pushed
// along by a stray space, than a try at an arc.
fn parse_arc(words: [Str]) -> Arc? {
  match words {
    [] => none
    [word] if parse_interval(word) is none => some(Arc.from_name(word) else fail Mistake.bad_arc)
    else => fail Mistake.bad_shot
  }
}

fn parse_spin(word: Str) -> Spin {
  claim if succeeds { spells_spin(word, result) }
  claim every spin: Spin {
    if spells_spin(word, spin) { succeeds }
  }

  if word == "none" { return no_spin }

  (name, some(digits)) = word.cut(':') else fail Mistake.bad_spin
  kind = SpinKind.all.first_where(kind => kind.word == name) else fail Mistake.bad_spin_kind
  rate = digits.to_u64() else fail Mistake.bad_spin_rate
  turns_per_second = u16.of(rate) else fail Mistake.bad_spin_rate

  // There's no reason to roll the head for a ball that doesn't spin.
  if turns_per_second == 0 { no_spin } else { Spin { kind, turns_per_second } }
}

// Writes a spin as the coach does.
pub fn Spin.label(self) -> Text {
  if @turns_per_second == 0 { "none" } else { "{@kind.word}:{@turns_per_second}" }
}
