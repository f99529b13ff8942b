#!/bin/sh
# Runs the largest drills that a repeat allows: many rounds of a few lines, and a few of very many.
set -eu

# Runs a drill, sets $took to its time in seconds, and checks that it comes to 100,000 shots.
run_drill() {
  start=$(date +%s)
  "$PROGRAM" "$@" > out
  took=$(($(date +%s) - start))
  grep -q '^Threw 100,000 of 100,000 shots' out || { echo "$1: $(tail -1 out)"; exit 1; }
}

# Each round has 20,000 rests, which would be a billion lines if they were all written out.
awk 'BEGIN {
  print "repeat 50\nrepeat 1000\n-500 1150 none 0.3\n500 400 left:20 0.5"
  for (i = 0; i < 20000; i++) print "rest 0.001"
  print "end\nrest 30\nend"
}' > rounds
run_drill rounds
rounds_took=$took

awk '
  function refuse(why) { print why ": " $0; refused = 1; exit 1 }

  /^Drill$/ { started = 1 }
  started && /^ *[0-9]+ / {
    if ($1 != done % 2 + 1) refuse("out of order")
    if ($2 "" != (int(done / 2000) + 1) "." (int(done % 2000 / 2) + 1)) refuse("in the wrong round")
    due = $1 == 2 ? 0.5 : done == 0 ? 0.3 : done % 2000 == 0 ? 50.3 : 20.3
    waited = /waited/ ? $9 : 0
    if (($3 - last_time - due - waited) ^ 2 > 0.0005 ^ 2) refuse("at the wrong time")
    last_time = $3
    done++
  }
  END { if (refused || done != 100000) exit 1 }
' out

# The first line's low arc is too fast for this limit, though there's time to spin up for it.
balls_above() {
  awk -v limit="$1" '/^Drill$/ { started = 1 } started && /^ *[0-9]+ / && $4 > limit' out | wc -l
}

printf 'repeat 50\nrepeat 1000\n-500 1150 top:30 2\n500 400 left:20 0\nend\nend\n' > fast
run_drill fast
[ "$(balls_above 8)" -eq 50000 ] || { echo "the drill isn't fast without a limit"; exit 1; }
run_drill fast --max-speed 8
[ "$(balls_above 8)" -eq 0 ] || { echo "a ball was faster than the limit"; exit 1; }

# Every other ball lands too soon. That's one pair of shots in a repeat, and 50,000 if written out.
pair='0 300 top:30 2 high
0 700 top:30 0.5 low'
expect_close_pairs() {
  awk -v count="$1" 'BEGIN {
    for (i = 1; i <= count; i++) print "Shot " 2 * i " lands less than 0.2 s after shot " 2 * i - 1 "."
  }' > expected
  grep '^Shot ' out | cmp - expected
}

printf 'repeat 50\nrepeat 1000\n%s\nend\nend\n' "$pair" > close
run_drill close
expect_close_pairs 1
yes "$pair" | head -100000 > close
run_drill close
expect_close_pairs 50000

# Balls with no spin have the most settings, and each of these lines has to be solved by itself.
spinless() {
  awk -v count="$1" 'BEGIN {
    for (i = 0; i < count; i++) {
      printf "%d %d none %.3f\n", i * 733 % 1401 - 700, 250 + i * 389 % 1051, i * 613 % 1500 / 1000
    }
  }'
}

{ echo repeat 2; spinless 50000; echo end; } > lines
run_drill lines

# The limits are relative, so that a slow computer passes and a slow planner doesn't.
[ "$rounds_took" -le $((took + 2)) ] || { echo "two lines took $rounds_took s"; exit 1; }

lines_took=$took
spinless 10000 > plain
start=$(date +%s)
"$PROGRAM" plain > out
plain_took=$(($(date +%s) - start))
[ "$lines_took" -le $((15 * plain_took + 15)) ] || { echo "many lines took $lines_took s"; exit 1; }
