#!/bin/sh
# Tests the output and exit codes of the built program, $PROGRAM. It runs in an empty folder.
set -eu

# Runs a command, saves what it prints in the files out and err, and checks its exit code.
expect_exit() {
  expected_code=$1
  shift
  code=0
  "$@" > out 2> err || code=$?
  if [ "$code" != "$expected_code" ]; then
    echo "$*: expected exit code $expected_code, but got $code: $(cat err)"
    exit 1
  fi
}

expect_text() {
  grep -qF -- "$2" "$1" || { echo "expected '$2' in $1, but got: $(cat "$1")"; exit 1; }
}

cards=$(dirname "$0")/../cards
expect_exit 0 "$PROGRAM" "$cards/autumn.json" -o autumn.svg
expect_text autumn.svg 'Warm wishes'

# Another run gives the same bytes.
expect_exit 0 "$PROGRAM" - < "$cards/autumn.json"
cmp autumn.svg out

# The output never replaces the card that it's made from.
cp "$cards/autumn.json" card.json
expect_exit 2 "$PROGRAM" - -o card.json < card.json
cmp card.json "$cards/autumn.json"

expect_exit 2 "$PROGRAM" missing
expect_text err 'no such file or folder'

expect_exit 0 "$PROGRAM" --help
expect_text out usage

# A card of the longest time, with deep piles.
sed -e 's/"flakes": 1200/"flakes": 20000/' -e 's/"seconds": 26/"seconds": 3600/' \
  "$cards/winter.json" > long.json
expect_exit 0 "$PROGRAM" long.json --counts
expect_text out '20024 released, 0 held back'
