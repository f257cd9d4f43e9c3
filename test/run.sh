#!/bin/sh
# Tests the output and exit codes of the built program, $PROGRAM. It runs in an empty folder.
set -eu

# Runs a command, saves what it prints in the files out and err, and checks its exit code.
expect_exit() {
  expected_code=$1
  shift
  code=0
  "$@" > out 2> err || code=$?
  if [ "$code" != "$expected_code" ]; then
    echo "$*: expected exit code $expected_code, but got $code: $(cat err)"
    exit 1
  fi
}

expect_text() {
  grep -qF -- "$2" "$1" || { echo "expected '$2' in $1, but got: $(cat "$1")"; exit 1; }
}

example=$(dirname "$0")/../example
cp "$example/firm.json" "$example/log.csv" .

expect_exit 0 "$PROGRAM" firm.json log.csv --on 2027-01-08
diff "$example/standing.txt" out

# With no --on, the day is the local one. These zones are 26 hours apart, so their dates always
# differ. Reading the date before and after allows for a run that crosses midnight.
for zone in EAST-14 WEST+12; do
  before=$(TZ=$zone date +%F)
  expect_exit 0 env TZ=$zone "$PROGRAM" firm.json log.csv
  grep -qx -e "Standing on $before" -e "Standing on $(TZ=$zone date +%F)" out
done

expect_exit 2 env TZ=Nowhere/Unknown "$PROGRAM" firm.json log.csv
expect_text err 'Nowhere/Unknown'

expect_exit 1 "$PROGRAM" firm.json firm.json
expect_text err 'the header has no column called date'

expect_exit 2 "$PROGRAM" firm.json missing
expect_text err 'no such file or folder'

expect_exit 0 "$PROGRAM" --help
expect_text out usage
