# What the scripts for the largest drills share. Each of them runs in an empty folder.

fail() {
  echo "$*" >&2
  exit 1
}

# Runs a drill, saves what it prints in the file out, and checks that it throws 100,000 balls.
run_largest() {
  "$PROGRAM" "$@" > out || fail "$1: exit code $?"
  grep -q '^Threw 100,000 of 100,000 shots' out || fail "$1: $(tail -1 out)"
}
