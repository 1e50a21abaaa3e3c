#!/bin/sh
# Tests the output and exit codes of the built program, $PROGRAM. It runs in an empty folder.
set -eu

# Runs a command, saves what it prints in the files out and err, and checks its exit code.
expect_exit() {
  expected_code=$1
  shift
  code=0
  "$@" > out 2> err || code=$?
  if [ "$code" != "$expected_code" ]; then
    echo "$*: expected exit code $expected_code, but got $code: $(cat err)"
    exit 1
  fi
}

expect_text() {
  grep -qF -- "$2" "$1" || { echo "expected '$2' in $1, but got: $(cat "$1")"; exit 1; }
}

example=$(dirname "$0")/../example
expect_exit 0 "$PROGRAM" "$example/tonight.json" "$example/scores.csv"
expect_text out 'Rating gap: 0'
expect_text out "Old draft's gap: 15"

echo '{"roles": {"tank": 1}, "friends": [{"name": "Ann"}]}' > alone.json
expect_exit 1 "$PROGRAM" alone.json "$example/scores.csv"
expect_text err 'no lineup'

expect_exit 2 "$PROGRAM" alone.json missing
expect_text err 'no such file or folder'

expect_exit 0 "$PROGRAM" --help
expect_text out usage
