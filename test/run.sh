#!/bin/sh
# Runs the built program, $PROGRAM, on the example and at the ends of every range. It runs in an
# empty folder.
set -eu
examples=$(dirname "$0")/../examples

# Runs the program, saves what it prints in the files out and err, and checks its exit code.
expect_exit() {
  expected_code=$1
  shift
  code=0
  "$PROGRAM" "$@" > out 2> err || code=$?
  if [ "$code" != "$expected_code" ]; then
    echo "$*: expected exit code $expected_code, but got $code: $(cat err)"
    exit 1
  fi
}

expect_text() {
  grep -qF -- "$2" "$1" || { echo "expected '$2' in $1, but got: $(head -n 20 "$1")"; exit 1; }
}

expect_exit 0 plan "$examples/rooms.csv" "$examples/stock.csv"
diff "$examples/plan.txt" out

# A plan that can't be written isn't a success.
code=0
"$PROGRAM" plan "$examples/rooms.csv" "$examples/stock.csv" >&- 2> err || code=$?
[ "$code" = 3 ] || { echo "expected exit code 3 with no output to write to, but got $code"; exit 1; }
expect_text err 'the output is incomplete'

expect_exit 2 plan missing "$examples/stock.csv"
expect_text err 'no such file or folder'

{
  head -n 1 "$examples/rooms.csv"
  echo "Most,30000,100000,1000,100,100,10,5000,10000,100,0.01,"
  echo "Loose,30000,100000,1000,100,100,10,5000,1,100,1000,"
  echo "Least,1,100000,0,0,0,1,2,1,0,,"
} > rooms.csv
{
  head -n 1 "$examples/stock.csv"
  echo "Most,1000,2000,100000,100000000,200,200,100000,2000"
  echo "Least,1,1,1,100000000,0.01,0.01,1,1"
} > stock.csv
expect_exit 0 compare rooms.csv stock.csv --spacings 1-5000
expect_text out 'Most: 0 of 10000 pass'
expect_text out 'Least: 1 of 10000 pass'
expect_exit 1 plan rooms.csv stock.csv --spacings 1-5000
expect_text out 'At depth 1, nothing passes in: Most, Loose'

# The dearest room there can be has 50,000 joists and a last one, each from its own board.
grep -e ^room -e ^Least rooms.csv > least.csv
expect_exit 0 plan least.csv stock.csv --spacings 2
expect_text out '5000100000000.00'
