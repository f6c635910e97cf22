#!/bin/sh
# Runs the built program, $PROGRAM, on real files.
set -eu
example=$(dirname "$0")/../example

# Runs a command, saves what it prints in the files out and err, and checks its exit code.
expect_exit() {
  expected_code=$1
  shift
  code=0
  "$@" > out 2> err || code=$?
  if [ "$code" != "$expected_code" ]; then
    echo "$*: expected exit code $expected_code, but got $code: $(cat err)"
    exit 1
  fi
}

expect_text() {
  grep -qF -- "$2" "$1" || { echo "expected '$2' in $1, but got: $(cat "$1")"; exit 1; }
}

expect_exit 2 "$PROGRAM" missing
expect_text err 'no such file or folder'

expect_exit 0 "$PROGRAM" --help
expect_text out usage

expect_exit 0 "$PROGRAM" "$example" --history history.csv
expect_text history.csv 'date,Glenroy homestead level m,'
expect_text out 'Every stage is dry.'
expect_text out 'Pumps (6 owned, at most 5 running)'

# README.md shows that report in full.
awk '/^```/ { inside = !inside; next } inside' "$example/../README.md" | diff - out

# The example needs all five of those pumps.
cp -R "$example" four
sed 's/"pumps_owned": 6/"pumps_owned": 4/' "$example/project.json" > four/project.json
expect_exit 1 "$PROGRAM" four
expect_text out 'WET stages: 1 of 4.'

# With half the fleet, the deeper stages can't be dried.
cp -R "$example" short
sed 's/"pumps_owned": 6/"pumps_owned": 3/' "$example/project.json" > short/project.json
expect_exit 1 "$PROGRAM" short
expect_text out 'Pumps (3 owned, at most 3 running)'
expect_text out 'WET by'

# A farm 29 m from the Eastern fault, on the pit's side, falls with the pit.
cp -R "$example" moved
sed 's/\[643750, 6381850\]/[643210, 6381850]/' "$example/project.json" > moved/project.json
expect_exit 0 "$PROGRAM" moved
grep '^Kurrajong Downs' out | awk '{ print "due to pumps: " $6 }' > well
expect_text well 'due to pumps: 58.65'
