#!/bin/sh
# Checks that none of 100,000 balls is faster than the limit.
set -eu
. "$(dirname "$0")/helpers.sh"

balls_above() {
  awk -v limit="$1" '/^Drill$/ { started = 1 } started && /^ *[0-9]+ / && $4 > limit' out | wc -l
}

# The first line's low arc is too fast for the limit, though there's time to spin up for it.
printf 'repeat 50\nrepeat 1000\n-500 1150 top:30 2\n500 400 left:20 0\nend\nend\n' > fast

run_largest fast
[ "$(balls_above 8)" -eq 50000 ] || fail "the drill isn't fast without a limit"

run_largest fast --max-speed 8
[ "$(balls_above 8)" -eq 0 ] || fail "a ball was faster than the limit"
