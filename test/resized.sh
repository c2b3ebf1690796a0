#!/bin/sh
# A symmetric sketch gives the very same drawing and ranking at any size and place.
set -eu

# Takes a scale and a shift.
bat() {
  printf '%s %s\n' 0 -12  8 -22  10 -8  36 -22  64 -6  48 0  42 14  26 8  14 20  0 26 \
    -14 20  -26 8  -42 14  -48 0  -64 -6  -36 -22  -10 -8  -8 -22 |
    awk -v scale="$1" -v shift="$2" '{ printf "%.12g %.12g\n", $1 * scale + shift, $2 * scale + shift }'
}

bat 1 0 > bat
bat 0.1 10 > small
bat 314.159 -77777 > large
for sketch in bat small large; do "$PROGRAM" $sketch > $sketch.svg 2> $sketch.ranking; done
for sketch in small large; do
  diff bat.ranking $sketch.ranking
  cmp bat.svg $sketch.svg
done
