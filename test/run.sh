#!/bin/sh
# Tests the output and exit codes of the built program, $PROGRAM. It runs in an empty folder.
set -eu

# Runs a command, saves what it prints in the files out and err, and checks its exit code.
expect_exit() {
  expected_code=$1
  shift
  code=0
  "$@" > out 2> err || code=$?
  if [ "$code" != "$expected_code" ]; then
    echo "$*: expected exit code $expected_code, but got $code: $(cat err)"
    exit 1
  fi
}

expect_text() {
  grep -qF -- "$2" "$1" || { echo "expected '$2' in $1, but got: $(cat "$1")"; exit 1; }
}

printf 'signal x: 0 to 10, increasing\nscore = if x < 5 then x else x + 1\n' > rising
expect_exit 0 "$PROGRAM" rising
expect_text out 'x: proved increasing'

printf 'signal x: 0 to 10, increasing\nscore = if x < 5 then x else x - 2\n' > dropping
expect_exit 1 "$PROGRAM" - < dropping
expect_text out 'A = 4, B = 3'

printf 'signal x: 0 to 2, increasing\nscore = x + 1 / (x^2 - 2)^2 * 0\n' > doubtful
expect_exit 3 "$PROGRAM" doubtful
expect_text out 'score: UNDECIDED whether it divides by zero'

# A proof that nobody could read mustn't pass for a success.
if [ -w /dev/full ]; then
  expect_exit 4 sh -c '"$PROGRAM" rising > /dev/full'
  expect_text err 'the report is incomplete'
fi

expect_exit 2 "$PROGRAM" missing
expect_text err 'no such file or folder'

printf 'score = 1 # \377\n' > binary
expect_exit 2 "$PROGRAM" binary
expect_text err "isn't UTF-8"

expect_exit 0 "$PROGRAM" --help
expect_text out usage
