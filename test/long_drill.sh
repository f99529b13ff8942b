#!/bin/sh
# Runs 20,000 hurried shots, which is hours of play, spread over the whole table and every spin.
set -eu

awk 'BEGIN {
  split("top back left right top-left top-right back-left back-right", kinds)
  for (i = 0; i < 20000; i++) {
    printf "%d %d %s:%d %.3f\n",
      i * 733 % 1525 - 762, i * 389 % 1371, kinds[i % 8 + 1], i * 37 % 101, i * 613 % 1500 / 1000
  }
}' > drill

# Runs a drill, sets $took to its time in seconds, and checks every row.
run_drill() {
  # Some of the spots are at the net or on an edge, so the exit code is 1.
  code=0
  start=$(date +%s)
  "$PROGRAM" "$1" > out || code=$?
  took=$(($(date +%s) - start))
  [ "$code" = 1 ] || { echo "expected exit code 1, but got $code"; exit 1; }

  awk '
    function refuse(why) { print why ": " $0; refused = 1; exit 1 }

    NR == FNR { across[NR] = $1; depth[NR] = $2; interval[NR] = $4; next }
    /^No setting for shot/ && !started { reported[$5 + 0] = 1 }
    /^Drill$/ { started = 1 }
    started && /^ *[0-9]+ / {
      if ($1 != ++shots) refuse("out of order")
      if (/skipped/ != (shots in reported)) refuse("skipped and reported shots differ")
      due += interval[shots]
      if (/skipped/) next
      thrown++
      if (/missed/ || ($4 - across[shots]) ^ 2 + ($5 - depth[shots]) ^ 2 > 25 ^ 2) refuse("off its spot")
      waited = /waited/ ? $8 : 0
      if (($2 - last_time - due - waited) ^ 2 > 0.0005 ^ 2) refuse("at the wrong time")
      last_time = $2
      due = 0
    }
    END {
      if (refused) exit 1
      if (shots != 20000 || thrown < 17000) { print shots " rows, and " thrown " thrown"; exit 1 }
    }
  ' "$1" out
}

run_drill drill
varied_took=$took

# A ball with no spin has the most settings to choose from, which takes two or three times as long.
# The limit is relative, so that a slow computer passes and a slow planner doesn't.
awk '{ $3 = "none"; print }' drill > spinless
run_drill spinless
[ "$took" -le $((5 * varied_took + 10)) ] || { echo "no spin took $took s"; exit 1; }
