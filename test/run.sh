#!/bin/sh
# Takes the example campaign through the built program, $PROGRAM, in an empty folder.
set -eu
example=$(dirname "$0")/../example

expect_line() {
  line=$1
  shift
  "$PROGRAM" "$@" > out
  grep -qxF -- "$line" out || { echo "$*: expected '$line', but got: $(cat out)"; exit 1; }
}

"$PROGRAM" setup "$example/setup.json"
"$PROGRAM" request "$example/points.csv"
expect_line 'Points: 5 done, 6 remaining, 0 waived.' load monday "$example/monday.csv"
expect_line 'Points: 5 planned, 1 left for later shifts.' plan --minutes 100

# Several engineers at once lose none of each other's changes.
for id in C4 L1 L2 L3 G1 G2; do "$PROGRAM" waive "$id" --reason 'out of time' & done
wait
expect_line 'No points remain.' plan --minutes 100

# A campaign can be kept in another folder.
mkdir elsewhere
expect_line 'Set up 4 configurations.' setup "$example/setup.json" --campaign elsewhere/wing.json
