#!/bin/sh
# Runs the built program, $PROGRAM, on the example and where it has to fail. It runs in an empty
# folder.
set -eu
examples=$(dirname "$0")/../examples

# Runs the program, saves what it prints in the files out and err, and checks its exit code.
expect_exit() {
  expected_code=$1
  shift
  code=0
  "$PROGRAM" "$@" > out 2> err || code=$?
  if [ "$code" != "$expected_code" ]; then
    echo "$*: expected exit code $expected_code, but got $code: $(cat err)"
    exit 1
  fi
}

expect_text() {
  grep -qF -- "$2" "$1" || { echo "expected '$2' in $1, but got: $(head -n 20 "$1")"; exit 1; }
}

expect_exit 0 plan "$examples/rooms.csv" "$examples/stock.csv"
diff "$examples/plan.txt" out

# A plan that can't be written isn't a success.
code=0
"$PROGRAM" plan "$examples/rooms.csv" "$examples/stock.csv" >&- 2> err || code=$?
[ "$code" = 3 ] || { echo "expected exit code 3 with no output to write to, but got $code"; exit 1; }
expect_text err 'the output is incomplete'

expect_exit 2 plan missing "$examples/stock.csv"
expect_text err 'no such file or folder'
