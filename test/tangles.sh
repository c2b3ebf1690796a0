#!/bin/sh
# An outline that crosses or retraces itself gets the tile of its outer edge.
set -eu

# Takes a pattern for the first tile's distance, and then the outline's coordinates.
expect_first() {
  pattern=$1
  shift
  printf '%s %s\n' "$@" > sketch
  "$PROGRAM" sketch -n 1 -o out.svg 2> ranking || { cat ranking; exit 1; }
  grep -q " $pattern%\$" ranking || { echo "$*: $(cat ranking)"; exit 1; }
}

# A fish in one line, a kite that's traced twice, a brick with half a lap more, and two bow ties.
expect_first '1\.94' 55 -10  25 10  10 10  0 0  10 -10  25 -10  55 10
expect_first '0\.00' 0 0  10 5  0 25  -10 5  0 0  10 5  0 25  -10 5
expect_first '0\.00' 0 0  30 0  30 20  0 20  0 0  30 0  30 20
expect_first '0\.0[0-9]' 0 0  10 10  10 0  0 10
expect_first '0\.[0-9][0-9]' 0 0  10 10  10 0  0 10.1
