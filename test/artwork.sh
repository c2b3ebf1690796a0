#!/bin/sh
# Takes tiles away as artwork with the built program, up to the largest page that's allowed.
set -eu

cp "$(dirname "$0")/../examples/fish.svg" fish
printf '%s %s\n' 0 0  30 0  30 20  0 20 > brick
printf '%s %s\n' 0 0  20 0  20 10  10 10  10 30  0 30 > ell
printf '%s %s\n' 0 0  1 0.7  1 0.70001  0 0.00001 > sliver

# Takes an exit code, some words of standard error, and then the command's arguments.
expect() {
  wanted=$1 words=$2 code=0
  shift 2
  echo "interlock $*"
  echo 'as it was' > out.svg
  timeout 120 "$PROGRAM" "$@" -o out.svg > printed 2> report || code=$?
  test "$code" -eq "$wanted"
  test ! -s printed
  grep -F "$words" report
  if [ "$code" -eq 0 ]; then last='</svg>'; else last='as it was'; fi
  test "$(tail -n 1 out.svg)" = "$last"
}

expect 0 '2. half-turn        2.60%' fish --draw page --pick 2 -n 1 --page 297x420 --size 62.5
grep -q ' width="297mm" height="420mm" ' out.svg
expect 0 'repeat of 24 tiles, 76.24 x 165.48 mm' fish --draw repeat --pick 2
expect 0 'repeat of 36 tiles' fish --scheme sixth-turn --effort quick --draw repeat \
  --color '#102A43' --color '#f0b429' --color '#ffffff' --ink '#000000'
expect 0 '1. flip-across      0.00%' brick --draw tile --size 90
expect 0 '1. flip-across      0.00%' brick --draw page --page 10x10 --size 500
expect 1 'only 2 tiles' fish --scheme sixth-turn --effort quick --draw tile --pick 3
expect 2 'three different' brick --draw page --color '#aa0000' --color '#00aa00' --color '#AA0000'
expect 1 'too many' brick --draw page --page 10000x10000 --size 1

# Just under 50,000 copies, and just over.
expect 0 '1. crossed-flips' fish --draw page --page 5300x5300
test "$(grep -c '<use' out.svg)" -gt 49000
expect 1 'too many' fish --draw page --page 5320x5320

# This strip has the area of only a few thousand slivers, but far more of them cross it.
expect 1 'too many' sliver --draw page --page 10000x1 --size 400
expect 0 'repeat of 6 tiles' sliver --draw repeat --size 1

expect 0 'cut of 90.20 x 60.20 mm' brick --draw tile --size 90 --kerf 0.2
expect 0 'cut of 40.00 x 30.00 mm' brick --draw tile --size 30 --kerf 10
expect 0 'cut of 200.50 x 300.50 mm' ell --draw tile --size 300 --kerf 0.5
expect 0 'cut of 200.20 x 132.35 mm' fish --draw tile --size 200 --kerf 0.2
expect 0 '1. flip-across      0.00%' brick --draw tile --kerf 0
test "$(wc -l < report)" -eq 1
expect 0 'repeat of 24 tiles, 76.24 x 165.48 mm' fish --draw repeat --pick 2 --kerf 0.2
expect 2 kerf brick --draw tile --kerf 10.01
expect 2 kerf brick --kerf 0.2

# A kerf that's wider than the keyhole's mouth, and one that only just fits.
printf '%s %s\n' 0 0  14 0  14 -3  10 -3  10 -9  20 -9  20 -3  16 -3  16 0  30 0 \
  30 30  16 30  16 27  20 27  20 21  10 21  10 27  14 27  14 30  0 30 > keyhole
expect 0 'cut of ' keyhole --draw tile --size 39 --kerf 2.5
test "$(tail -n +3 report)" = 'warning: the cut leaves wood 8.98 mm deep'
expect 0 'cut of ' keyhole --draw tile --size 39 --kerf 1.99
test "$(wc -l < report)" -eq 2
for options in '--draw tile' '--draw page --kerf 2.5' '--draw repeat --kerf 2.5'; do
  expect 0 '1. ' keyhole --size 39 $options
  test "$(grep -c warning report)" -eq 0
done

# The widest kerf on the largest tile, and on one that's far smaller than the kerf.
expect 0 'cut of 10010.00 x ' fish --draw tile --effort thorough --size 10000 --kerf 10
expect 0 'cut of 11.00 x 10.70 mm' sliver --draw tile --size 1 --kerf 10
