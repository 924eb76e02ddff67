#!/bin/sh
# Tests the output and exit codes of the built program, $PROGRAM. It runs in an empty folder.
set -eu

# Runs a command, saves what it prints in the files out and err, and checks its exit code.
expect_exit() {
  expected_code=$1
  shift
  code=0
  "$@" > out 2> err || code=$?
  if [ "$code" != "$expected_code" ]; then
    echo "$*: expected exit code $expected_code, but got $code: $(cat err)"
    exit 1
  fi
}

expect_text() {
  grep -qF -- "$2" "$1" || { echo "expected '$2' in $1, but got: $(cat "$1")"; exit 1; }
}

cards=$(dirname "$0")/../cards
expect_exit 0 "$PROGRAM" "$cards/autumn.json" -o autumn.svg
expect_text autumn.svg 'Warm wishes'

# Another run gives the same bytes.
expect_exit 0 "$PROGRAM" - < "$cards/autumn.json"
cmp autumn.svg out

# The output never replaces the card that it's made from, however each of them is named.
cp "$cards/autumn.json" card.json
ln -s card.json soft.json
ln card.json hard.json
for input in card.json soft.json hard.json /dev/stdin -; do
  for output in card.json "$PWD/card.json" soft.json hard.json; do
    expect_exit 2 "$PROGRAM" "$input" -o "$output" < card.json
    cmp "$output" "$cards/autumn.json"
  done

  # Any other file is replaced.
  cp card.json other
  expect_exit 0 "$PROGRAM" "$input" -o other < card.json
  cmp other autumn.svg
done

cat card.json | expect_exit 0 "$PROGRAM" - -o /dev/stdout
cmp out autumn.svg

# An output that can't be written isn't a mistake in the card.
ln -s loop loop
for input in card.json -; do
  for output in "$(printf %0300d 0)" loop loop/out nowhere/out card.json/out . /dev/full; do
    expect_exit 3 "$PROGRAM" "$input" -o "$output" < card.json
    expect_text err "couldn't write the output"
  done
done

expect_exit 2 "$PROGRAM" missing
expect_text err 'no such file or folder'

expect_exit 0 "$PROGRAM" --help
expect_text out usage

# A card of the longest time, with deep piles.
sed -e 's/"flakes": 1200/"flakes": 20000/' -e 's/"seconds": 26/"seconds": 3600/' \
  "$cards/winter.json" > long.json
expect_exit 0 "$PROGRAM" long.json --counts
expect_text out '20024 released, 0 held back'

# The same in the longest loop, and in one that ends as the last pieces are released.
for seconds in 7200 3600; do
  sed "s/\"seconds\": 3600/&, \"loop\": $seconds/" long.json | expect_exit 0 "$PROGRAM" - --counts
  [ "$(tail -n 3 out | head -n 1 | awk '{ print $1, $3 }')" = "$((seconds - 1)) 0" ]
done

# The most pieces that the tallest card can have, and one more.
tall_card() {
  echo '{"height": 10000, "mix": {"seeds": '"$1"', "leaves": 1000, "flakes": 1000},
    "greeting": {"text": "Happy holidays", "x": 250, "y": 150, "width": 300, "height": 100}}'
}

tall_card 0 | expect_exit 0 "$PROGRAM" - -o tall.svg
[ ! -s out ]
[ "$(grep -c '<use ' tall.svg)" = 2000 ]
cp tall.svg earlier.svg
tall_card 1 | expect_exit 2 "$PROGRAM" - -o tall.svg
expect_text err 'at most 2000'
cmp tall.svg earlier.svg

# The strongest parting air, round a greeting that's most of the largest card's width.
echo '{"width": 10000, "height": 10000, "mix": {"leaves": 1000, "flakes": 1000},
  "greeting": {"text": "Happy holidays", "x": 1000, "y": 4000, "width": 8000, "height": 1000},
  "wind": {"around": 1000}}' | expect_exit 0 "$PROGRAM" - --counts
expect_text out '2000 released, 0 held back'
