#!/bin/sh
# Tests the output and exit codes of the built program, $PROGRAM. It runs in an empty folder.
set -e

# Runs a command, saves what it prints in the files out and err, and checks its exit code.
expect_exit() {
  expected_code=$1
  shift
  code=0
  "$@" > out 2> err || code=$?
  if [ "$code" != "$expected_code" ]; then
    echo "$*: expected exit code $expected_code, but got $code: $(cat err)"
    exit 1
  fi
}

expect_text() {
  grep -qF -- "$2" "$1" || { echo "expected '$2' in $1, but got: $(cat "$1")"; exit 1; }
}

week="$(dirname "$0")/../examples/week.txt"

expect_exit 0 "$PROGRAM" run "$week"
expect_text out 'extend Ames 2: room 201; moved Dubois from 201 to 203'
expect_text out 'checkin Haddad: room 103; moved Haddad from 101 to 103'

expect_exit 0 "$PROGRAM" run --old "$week"
expect_text out 'extend Ames 2: refused'
expect_text out "checkin Haddad: refused, as the room hasn't been cleaned"

expect_exit 0 "$PROGRAM" compare "$week"
expect_text out 'The desks first part ways at line 28, Tue 2027-01-05: extend Ames 2'

expect_exit 2 "$PROGRAM" run missing
expect_text err 'no such file or folder'

if [ -c /dev/full ]; then
  expect_exit 3 sh -c '"$PROGRAM" compare "$1" > /dev/full' sh "$week"
  expect_text err 'the output is incomplete'
fi

expect_exit 0 "$PROGRAM" --help
expect_text out usage
