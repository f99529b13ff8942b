import random
import ./random_drills

test "a drill with comments, blank lines and Windows line endings" {
  shots =
    parse("\u{feff}# warm-up\r\n\r\n-400 1100 top:40 1.2 # backhand\r\n\t0  300\tnone 2").shots
  expect shots == [
    Shot {
      spot: Spot { across_mm: -400, depth_mm: 1100 },
      spin: Spin { kind: :top, turns_per_second: 40 },
      interval_ms: 1200,
    },
    Shot { spot: Spot { across_mm: 0, depth_mm: 300 }, spin: no_spin, interval_ms: 2000 },
  ]
}

test "every shot that's written is read back, in order" (shots: List<Shot>) {
  lines = shots.map(shot => random_drills.line_for(shot))
  expected = shots.map(shot => {
    if shot.spin.turns_per_second == 0 { Shot { ..shot, spin: no_spin } } else { shot }
  })

  expect parse(lines.join("\n")).shots == expected
}

fn mistake_in(line: [u8]) -> Mistake? {
  _ = parse(line) catch BadLine(bad) { return bad.mistake }
  none
}

test mistake_in {
  "762 1370 back-left:65535 4294967.295" => none
  "-762 0 left:0 0"                      => none
  [0xff]                                 => :not_utf8
  "0 900 none 1\r0 800 none 1"           => :stray_break
  "0 900 none"                           => :bad_shot
  "0 900 top 40 1"                       => :bad_shot
  "763 900 none 1"                       => :bad_across
  "-763 900 none 1"                      => :bad_across
  "1.5 900 none 1"                       => :bad_across
  "0 1371 none 1"                        => :bad_depth
  "0 -1 none 1"                          => :bad_depth
  "0 900 top 1"                          => :bad_spin
  "0 900 up:40 1"                        => :bad_spin_kind
  "0 900 top:-40 1"                      => :bad_spin_rate
  "0 900 top:65536 1"                    => :bad_spin_rate
  "0 900 none -1"                        => :bad_interval
  "0 900 none 0.0005"                    => :bad_interval
  "0 900 none 4294967.296"               => :bad_interval
  "0 900 none 1 high # a lob"            => none
  "0 900 none 1 lob"                     => :bad_arc
  "0 900 none 1 Low"                     => :bad_arc
  "0 900 none low"                       => :bad_interval
  "0 900 none 1 low high"                => :bad_shot
  " rest 4294967.295 # a long one"       => none
  "rest 0"                               => none
  "rest"                                 => :bad_rest
  "rest -1"                              => :bad_rest
  "rest 0.0005"                          => :bad_rest
  "rest 4294967.296"                     => :bad_rest
  "rest 1 low"                           => :bad_rest
  "repeat"                               => :bad_repeat
  "repeat 0"                             => :bad_repeat
  "repeat 1001"                          => :bad_repeat
  "repeat -1"                            => :bad_repeat
  "repeat 2.0"                           => :bad_repeat
  "repeat 18446744073709551617"          => :bad_repeat
  "repeat 2 times"                       => :bad_repeat
  "end repeat"                           => :bad_end
}

test "rests go to the next shot's turn, and the last ones go nowhere" {
  expect parse("rest 1\nrest 0.5\n0 900 none 1\n0 900 none 1\nrest 2\n0 900 none 1\nrest 9").turns
    == [Turn { shot: 0, rest_ms: 1500 }, Turn { shot: 1 }, Turn { shot: 2, rest_ms: 2000 }]
}

test "a mistake's line number counts comments and blank lines" {
  expect parse("# one\n\n0 900 none 1\noops\n") fails BadLine { number: 4, .. }
}

test "a comment can't swallow the shots after a CR" {
  expect parse("0 900 none 1 # first\r0 800 none 1\r0 700 none 1\r") fails BadLine {
    number: 1,
    mistake: :stray_break,
  }

  expect parse("0 900 none 1\n# second\r0 800 none 1\n") fails BadLine {
    number: 2,
    mistake: :stray_break,
  }
}

test "a comment can't swallow the shot after a soft return or a page break" {
  line_break = each("\u{b}", "\u{c}", "\u{85}", "\u{2028}", "\u{2029}")
  expect parse("0 900 none 1 # first{line_break}0 800 none 1\n") fails BadLine { number: 1, .. }
}

// The claim that no shot is hidden lists the line breaks, so this checks that list against Unicode.
test "a comment may have any character in it, except one that ends a line" {
  for code in 0..=0x10ffff {
    char = Char.of(u32(code)) else continue

    // Of Unicode's white space, the line breaks and the tab are what a terminal can't just print.
    ends_line = char.is_space() and char.is_unsafe_to_print() and char != '\t'
    expect (mistake_in("# a{char}b") is not none) == ends_line
  }
}

// A drill's lines are separated by semicolons here, and `o` is a shot.
fn sketch(lines: Str) -> Text {
  lines.split(';').map(line => if line.trim() == "o" { "0 900 none 1" } else { line }).join("\n")
}

fn refusal_of(lines: Str) -> (Int, Mistake)? {
  _ = parse(sketch(lines)) catch BadLine(bad) { return (bad.number, bad.mistake) }
  none
}

test refusal_of {
  "repeat 1000 # many; o; end # done"      => none
  "repeat 1; repeat 1; repeat 1; repeat 1; o; end; end; end; end" => none
  "repeat 1; repeat 1; repeat 1; repeat 1; o; repeat 1; o" => (6, :too_deep)
  "o; end"                                 => (2, :stray_end)
  "repeat 2; o; end; end; oops"            => (4, :stray_end)
  "o; repeat 2; rest 1; # o; end; o"       => (2, :empty_repeat)
  "repeat 2; o; repeat 2; end; end"        => (3, :empty_repeat)
  "o; repeat 3; repeat 2; o; end; rest 20" => (2, :endless_repeat)
  "repeat 3; repeat 2; o"                  => (1, :endless_repeat)
  "repeat 3; o; edn"                       => (3, :bad_shot)
}

test "a drill with a repeat may come to 100,000 shots, wherever they stand" {
  most = "repeat 100; repeat 1000; o; end; end"
  expect parse(sketch(most)).turns.size == 100_000
  expect parse(sketch("o; repeat 3; repeat 41; repeat 813; o; end; end; end")).turns.size == 100_000
  for lines in ["o; {most}", "{most}; o", "{most}; repeat 1; o; end", "repeat 2; {most}; end"] {
    expect parse(sketch(lines)) fails TooLarge.too_many_shots
  }
}

test "only a drill with a repeat has that limit" {
  plain = "o;".repeat(100_001)
  expect parse(sketch(plain)).turns.size == 100_001
  expect parse(sketch("{plain} repeat 1; o; end")) fails TooLarge.too_many_shots
}

test "rests add up in every round, until the clock couldn't count them" {
  rests = "rest 4294967.295;".repeat(7000)
  turns = parse(sketch("repeat 100; repeat 1000; o; {rests} end; end")).turns
  expect turns[99_999].rest_ms == 7000 * 4_294_967_295
  expect parse(
    sketch("repeat 100; repeat 1000; o; {rests.repeat(4)} end; end")
  ) fails TooLarge.too_long
}

test "shots and rests come up just as if every round were written out" (seed: u32) {
  var rng = random.new(seed)
  drawn =
    random_drills.with_repeats(List.filled_by(1 + rng.below(8), i => "{i} 900 none 1"), edit rng)
  drill = parse(drawn.text())
  plain = parse(drawn.text_without_repeats())
  expect drill.turns.map(turn => drill.shots[turn.shot]) == plain.shots
  expect drill.turns.map(turn => turn.rest_ms) == plain.turns.map(turn => turn.rest_ms)
  expect drill.turns.map(turn => turn.rounds.map(round => "{round}").join("."))
    == drawn.shot_lines().map(line => line.rounds)
}
