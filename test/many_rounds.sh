#!/bin/sh
# Runs the largest drills that a repeat allows: many rounds of a few lines, and a few of very many.
set -eu
. "$(dirname "$0")/helpers.sh"

# Runs a command, and prints how many seconds it took.
seconds_for() {
  start=$(date +%s)
  "$@" || fail "$*: exit code $?"
  echo $(($(date +%s) - start))
}

run_plain() { "$PROGRAM" "$1" > out; }

# Balls with no spin have the most settings, and each of these lines has to be solved by itself.
spinless() {
  awk -v count="$1" 'BEGIN {
    for (i = 0; i < count; i++) {
      printf "%d %d none %.3f\n", i * 733 % 1401 - 700, 250 + i * 389 % 1051, i * 613 % 1500 / 1000
    }
  }'
}

# 1. In many rounds of two lines, every ball has its place, its round and its time. Each round has
# 20,000 rests, which would be a billion lines if they were all written out.
awk 'BEGIN {
  print "repeat 50\nrepeat 1000\n-500 1150 none 0.3\n500 400 left:20 0.5"
  for (i = 0; i < 20000; i++) print "rest 0.001"
  print "end\nrest 30\nend"
}' > rounds
rounds_took=$(seconds_for run_largest rounds)

awk '
  function refuse(why) { print why ": " $0; refused = 1; exit 1 }

  /^Drill$/ { started = 1 }
  started && /^ *[0-9]+ / {
    if ($1 != done % 2 + 1) refuse("out of order")
    if ($2 "" != (int(done / 2000) + 1) "." (int(done % 2000 / 2) + 1)) refuse("in the wrong round")
    due = $1 == 2 ? 0.5 : done == 0 ? 0.3 : done % 2000 == 0 ? 50.3 : 20.3
    waited = /waited/ ? $9 : 0
    if (($3 - last_time - due - waited) ^ 2 > 0.0005 ^ 2) refuse("at the wrong time")
    last_time = $3
    done++
  }
  END { if (refused || done != 100000) exit 1 }
' out

# 2. Two rounds of 50,000 lines are all thrown.
{ echo repeat 2; spinless 50000; echo end; } > lines
lines_took=$(seconds_for run_largest lines)

# 3. Neither drill is slow. The limits are relative, so that a slow computer passes and a slow
# planner doesn't.
spinless 10000 > plain
plain_took=$(seconds_for run_plain plain)
[ "$rounds_took" -le $((lines_took + 2)) ] || fail "two lines took $rounds_took s"
[ "$lines_took" -le $((15 * plain_took + 15)) ] || fail "many lines took $lines_took s"
