#!/bin/sh
# Checks the warnings for 100,000 balls, of which every other one lands too soon.
set -eu
. "$(dirname "$0")/helpers.sh"

expect_close_pairs() {
  awk -v count="$1" 'BEGIN {
    for (i = 1; i <= count; i++) print "Shot " 2 * i " lands less than 0.2 s after shot " 2 * i - 1 "."
  }' > expected
  grep '^Shot ' out | cmp - expected
}

pair='0 300 top:30 2 high
0 700 top:30 0.5 low'

# In a repeat, that's one pair of shots.
printf 'repeat 50\nrepeat 1000\n%s\nend\nend\n' "$pair" > repeated
run_largest repeated
expect_close_pairs 1

# Written out, it's 50,000.
yes "$pair" | head -100000 > plain
run_largest plain
expect_close_pairs 50000
