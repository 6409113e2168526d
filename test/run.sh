#!/bin/sh
# Tests the output and exit codes of the built program, $PROGRAM. It runs in an empty folder.
set -eu

# Runs a command, saves what it prints in the files out and err, and checks its exit code.
expect_exit() {
  expected_code=$1
  shift
  code=0
  "$@" > out 2> err || code=$?
  if [ "$code" != "$expected_code" ]; then
    echo "$*: expected exit code $expected_code, but got $code: $(cat err)"
    exit 1
  fi
}

expect_text() {
  grep -qF -- "$2" "$1" || { echo "expected '$2' in $1, but got: $(cat "$1")"; exit 1; }
}

printf 'time,trough,tag\n2026-03-01 06:00,north,a1\n2026-03-01 06:04,north,a2\n' > log.csv
expect_exit 0 "$PROGRAM" visits log.csv
expect_text out 'a1 a2'

expect_exit 2 "$PROGRAM" visits missing.csv
expect_text err 'no such file or folder'

# A list that was cut short mustn't pass for a whole one.
if [ -c /dev/full ]; then
  expect_exit 3 sh -c '"$PROGRAM" visits log.csv > /dev/full'
  expect_text err 'the output is incomplete'
fi

expect_exit 0 "$PROGRAM" --help
expect_text out usage
