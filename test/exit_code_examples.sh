#!/bin/sh
# Tests the output and exit codes of the built program, $PROGRAM. It runs in an empty folder.
set -eu

# Runs a command, saves what it prints in the files out and err, and checks its exit code.
expect_exit() {
  expected_code=$1
  shift
  code=0
  "$@" > out 2> err || code=$?
  if [ "$code" != "$expected_code" ]; then
    echo "$*: expected exit code $expected_code, but got $code: $(cat err)"
    exit 1
  fi
}

expect_text() {
  grep -qF -- "$2" "$1" || { echo "expected '$2' in $1, but got: $(cat "$1")"; exit 1; }
}

line='n in 1..9, k in 1..n'
printf '3 2\n' > good
printf '3 4\n' > bad
expect_exit 0 "$PROGRAM" check "$line" good
expect_exit 1 "$PROGRAM" check "$line" good bad
expect_text out 'bad:1:3: k is 4'
expect_exit 2 "$PROGRAM" check "$line" missing
expect_text err 'no such file or folder'

expect_exit 0 "$PROGRAM" --help
expect_text out usage

# Output that's lost is an ordinary failure, whichever command wrote it.
to_full_disk() { "$PROGRAM" "$@" > /dev/full; }
if [ -c /dev/full ]; then
  expect_exit 2 to_full_disk gen "$line"
  expect_exit 2 to_full_disk words "$line"
  expect_exit 2 to_full_disk check "$line" good
  expect_exit 2 to_full_disk check "$line" bad
  expect_text err 'the disk is full'
fi
