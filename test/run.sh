#!/bin/sh
# Tests the output and exit codes of the built program, $PROGRAM. It runs in an empty folder.
set -eu

# Runs a command, saves what it prints in the files out and err, and checks its exit code.
expect_exit() {
  expected_code=$1
  shift
  code=0
  "$@" > out 2> err || code=$?
  if [ "$code" != "$expected_code" ]; then
    echo "$*: expected exit code $expected_code, but got $code: $(cat err)"
    exit 1
  fi
}

expect_text() {
  grep -qF -- "$2" "$1" || { echo "expected '$2' in $1, but got: $(cat "$1")"; exit 1; }
}

printf 'pole,east,north\n1,0,0\n2,100,0\n' > poles.csv
expect_exit 0 "$PROGRAM" poles.csv poles.csv

expect_exit 2 "$PROGRAM" poles.csv missing.csv
expect_text err 'no such file or folder'

expect_exit 0 "$PROGRAM" --help
expect_text out usage
expect_text out brief

# Lost output is an error, so that a cut-off report isn't taken for a clean one.
if [ -w /dev/full ]; then
  expect_exit 3 sh -c '"$PROGRAM" poles.csv poles.csv > /dev/full'
  expect_text err 'the output is incomplete'
fi
