#!/bin/sh
# Tests the output and exit codes of the built program, $PROGRAM. It runs in an empty folder.
set -eu

# Runs a command, saves what it prints in the files out and err, and checks its exit code.
expect_exit() {
  expected_code=$1
  shift
  code=0
  "$@" > out 2> err || code=$?
  if [ "$code" != "$expected_code" ]; then
    echo "$*: expected exit code $expected_code, but got $code: $(cat err)"
    exit 1
  fi
}

expect_text() {
  grep -qF -- "$2" "$1" || { echo "expected '$2' in $1, but got: $(cat "$1")"; exit 1; }
}

# The example in README.md, whose report has to be the one that's shown there.
project=$(dirname "$0")/..
cp "$project/examples/beaches.csv" .
expect_exit 0 "$PROGRAM" read "$project"/examples/buoy/*.csv
expect_text out 'The buoy was down at 2024-01-10 00:00 UTC'
expect_exit 0 "$PROGRAM" show
sed -n '/^    Reading of/,/^      Beaches: Long Strand$/s/^ \{0,4\}//p' "$project/README.md" > expected
diff expected out

# So does its forecast, which leaves every file as it was and makes none.
before=$(ls -AR; cksum swells.json)
expect_exit 0 "$PROGRAM" forecast --days 1 'long strand' 'north cove'
sed -n '/^    Forecast from/,/UTC  1.0 m: Bruno-2/s/^ \{0,4\}//p' "$project/README.md" > expected
diff expected out
expect_exit 0 "$PROGRAM" forecast --state none.json
test "$(ls -AR; cksum swells.json)" = "$before"

# One run for each table ends in the same state.
for table in "$project"/examples/buoy/*.csv; do
  expect_exit 0 "$PROGRAM" read --state stepwise.json "$table"
done
cmp swells.json stepwise.json

expect_exit 2 "$PROGRAM" read missing
expect_text err 'no such file or folder'

expect_exit 0 "$PROGRAM" --help
expect_text out usage
