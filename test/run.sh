#!/bin/sh
# Tests the output and exit codes of the built program, $PROGRAM. It runs in an empty folder.
set -eu

# Runs the program, and checks its exit code and that it printed some text. A run that takes more
# than a minute is stopped, with exit code 124.
check() {
  expected_code=$1
  expected_text=$2
  shift 2
  code=0
  timeout 60 "$PROGRAM" "$@" > out 2>&1 || code=$?
  if [ "$code" != "$expected_code" ] || ! grep -qF -- "$expected_text" out; then
    echo "$*: expected exit code $expected_code and '$expected_text', but got $code:"
    head -20 out
    exit 1
  fi
}

printf 'board\n###\npiece domino\n##\n' > strip
check 0 'But the board totals 3, which is 1 modulo 2.' strip
printf 'piece dot\n#\n' >> strip
check 0 'Possible.' strip
check 1 'Unknown.' --steps 0 strip
check 2 'no such file or folder' missing
check 0 usage --help
check 0 "'x<=3'" --help

examples=$(dirname "$0")/../examples
check 0 'But the board totals 2.' "$examples/chessboard.txt"
check 0 'But the board totals 300, which is 4 modulo 8.' "$examples/ten-by-ten.txt"
check 0 'But the board totals 10, which is 0 modulo 2.' "$examples/tetrominoes.txt"
check 0 'L (any number, may be turned and flipped) covers at most 0' "$examples/corners.txt"
check 0 'would total at most 3 × 1 = 3.' "$examples/up-to.txt"
check 0 'Possible.' "$examples/pentominoes.txt"

# Prints $2 rows of $1 squares.
rows() {
  awk -v columns="$1" -v rows="$2" 'BEGIN {
    for (i = 0; i < columns; i++) row = row "#"
    for (i = 0; i < rows; i++) print row
  }'
}

# These boards are far larger than anyone would draw by hand.
{ echo board; printf .; rows 299 1; rows 300 298; rows 299 1; printf 'piece domino\n##\n'; } > large
check 0 'But the board totals 2.' large
{ echo board; rows 200 200; printf 'piece domino\n##\n'; } > large
check 0 'domino: 20,000 copies' large
check 0 'domino: 20,000 copies' --steps 20000 large
check 1 'stopped after 19,999 steps' --steps 19999 large
{ echo board; rows 1000 1000; printf 'piece domino\n##\n'; } > large
check 0 'domino: 500,000 copies' large
{ echo board; rows 102 102; printf 'piece T\n###\n.#\n'; } > large
check 0 'which is 4 modulo 8.' large

# T tetrominoes can't tile this, but no numbering says so, and the search runs to its default bound.
{ echo board; rows 24 22; printf 'piece T\n###\n.#\n'; } > large
check 1 'stopped after 1,000,000 steps' large
check 1 'No "at most" numbering was found either.' large

{ echo board; rows 20 20; printf 'piece S\n.##\n##\n'; } > large
check 0 'would total at most 0.' large
{ echo board; rows 300 300; printf 'piece S\n.##\n##\n'; } > large
check 0 'would total at most 0.' large
{ echo board; rows 300 300; printf 'piece domino x45001\n##\npiece dot\n#\n'; } > large
check 0 'would total at most 45001 × -2 = -90002.' large
{ echo board; rows 300 300; printf 'piece domino x<=44999\n##\n'; } > large
check 0 'would total at most 44999 × 2 = 89998.' large
{ echo board; rows 300 300; printf 'piece domino x<=45000\n##\n'; } > large
check 0 'domino: 45,000 copies' large
{ echo board; rows 101 101; printf 'piece O\n##\n##\npiece dot x<=200\n#\n'; } > large
check 0 'dot (up to 200, may be turned and flipped) covers at most' large

# The estimate for a long strip settles too slowly, so this uses all of the hunt's work.
{ echo board; rows 100000 1; printf 'piece domino\n##\n'; } > large
check 1 'The hunt for an "at most" numbering gave up, as the board is large.' --steps 0 large

if [ -w /dev/full ]; then
  code=0
  "$PROGRAM" strip > /dev/full 2> out || code=$?
  [ "$code" = 3 ] || { echo "lost output gave exit code $code: $(cat out)"; exit 1; }
fi
