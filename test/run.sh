#!/bin/sh
# Tests the output and exit codes of the built program, $PROGRAM. It runs in an empty folder.
set -eu

# Runs a command, saves what it prints in the files out and err, and checks its exit code.
expect_exit() {
  expected_code=$1
  shift
  code=0
  "$@" > out 2> err || code=$?
  if [ "$code" != "$expected_code" ]; then
    echo "$*: expected exit code $expected_code, but got $code: $(cat err)"
    exit 1
  fi
}

expect_text() {
  grep -qF -- "$2" "$1" || { echo "expected '$2' in $1, but got: $(cat "$1")"; exit 1; }
}

examples=$(dirname "$0")/../examples

expect_exit 0 "$PROGRAM" "$examples"/lind/*.txt
diff "$examples/lind.out" out

expect_exit 1 "$PROGRAM" "$examples"/lind/*.txt "$examples"/disputed/*.txt
diff "$examples/disputed.out" out

expect_exit 2 "$PROGRAM" missing
expect_text err 'no such file or folder'

# A report that couldn't be written mustn't pass for a clean one.
expect_exit 2 sh -c '"$@" > /dev/full' sh "$PROGRAM" "$examples"/lind/*.txt
expect_text err 'the output is incomplete'

expect_exit 0 "$PROGRAM" --help
expect_text out usage
