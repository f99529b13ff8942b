#!/bin/sh
# Tests the output and exit codes of the built program, $PROGRAM. It runs in an empty folder.
set -eu

# Runs a command, saves what it prints in the files out and err, and checks its exit code.
expect_exit() {
  expected_code=$1
  shift
  code=0
  "$@" > out 2> err || code=$?
  if [ "$code" != "$expected_code" ]; then
    echo "$*: expected exit code $expected_code, but got $code: $(cat err)"
    exit 1
  fi
}

expect_text() {
  grep -qF -- "$2" "$1" || { echo "expected '$2' in $1, but got: $(head -20 "$1")"; exit 1; }
}

printf '0 900 top:40 1\n' > drill
expect_exit 0 "$PROGRAM" drill
expect_text out 'Threw 1 of 1 shot in 1.000 s.'

expect_exit 2 "$PROGRAM" missing
expect_text err 'no such file or folder'

expect_exit 0 "$PROGRAM" --help
expect_text out usage

# Help that's lost is reported as a lost plan is.
to_full_disk() { "$@" > /dev/full; }
if [ -c /dev/full ]; then
  expect_exit 3 to_full_disk "$PROGRAM" --help
  expect_text err 'drill-robot: the output is incomplete: "standard output": the disk is full'
fi
