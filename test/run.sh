#!/bin/sh
# Tests the output and exit codes of the built program, $PROGRAM. It runs in an empty folder.
set -eu

# Runs a command, saves what it prints in the files out and err, and checks its exit code.
expect_exit() {
  expected_code=$1
  shift
  code=0
  "$@" > out 2> err || code=$?
  if [ "$code" != "$expected_code" ]; then
    echo "$*: expected exit code $expected_code, but got $code: $(cat err)"
    exit 1
  fi
}

expect_text() {
  grep -qF -- "$2" "$1" || { echo "expected '$2' in $1, but got: $(cat "$1")"; exit 1; }
}

examples=$(dirname "$0")/../examples

# README.md's first run.
expect_exit 0 "$PROGRAM" "$examples"/siblings/*.txt
diff "$examples/siblings.out" out

expect_exit 0 "$PROGRAM" "$examples"/lind/*.txt
diff "$examples/lind.out" out

expect_exit 1 "$PROGRAM" "$examples"/lind/*.txt "$examples"/disputed/*.txt
diff "$examples/disputed.out" out

# Even a pipe is a copy of itself.
cat "$examples/lind/2.txt" | expect_exit 0 "$PROGRAM" "$examples/lind/1.txt" /dev/stdin /dev/stdin
sed '1a Skipped 1 copy.' "$examples/lind.out" | diff - out

# A name in Latin-1 isn't the one that spells it out, as messages do.
latin=$(printf 'M\344rta.txt')
cp "$examples/lind/1.txt" "$latin"
cp "$examples/lind/2.txt" 'M\x{e4}rta.txt'
expect_exit 0 "$PROGRAM" "$latin" 'M\x{e4}rta.txt'
diff "$examples/lind.out" out

# README.md's example of proofreading, carried on until nothing is suggested.
cp "$examples"/overlap/*.txt .
write_at() { sed "s/^$1\\. .*/& | $2/" 2.txt > edited && mv edited 2.txt; }

expect_exit 1 "$PROGRAM" --proofread --no-lines 1.txt 2.txt
diff "$examples/overlap.out" out
cmp "$examples/overlap/2.txt" 2.txt

write_at 2 'same as sheet 1 no. 4'
write_at 4 'same as sheet 1 no. 8'
write_at 3 'same as sheet 1 no. 5'
expect_exit 1 "$PROGRAM" --proofread --no-lines 1.txt 2.txt
expect_text out 'References to write (1)'
expect_text out 'Olof Holm [2:6] | same as sheet 1 no. 10'

write_at 6 'same as sheet 1 no. 10'
expect_exit 0 "$PROGRAM" --proofread --no-lines 1.txt 2.txt
expect_text out 'People with different names (1)'
if grep 'References to write' out; then exit 1; fi

expect_exit 2 "$PROGRAM" missing
expect_text err 'no such file or folder'

# A report that couldn't be written mustn't pass for a clean one.
expect_exit 2 sh -c '"$@" > /dev/full' sh "$PROGRAM" "$examples"/lind/*.txt
expect_text err 'the output is incomplete'

expect_exit 0 "$PROGRAM" --help
expect_text out usage
