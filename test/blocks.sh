#!/bin/sh
# Shapes that already tile get a whole drawing, whose first tile is less than 0.1% from the sketch.
set -eu

printf '%s %s\n' 0 0  30 0  30 20  0 20 > brick
echo '<svg xmlns="http://www.w3.org/2000/svg"><path d="M0 0h30v20H0z"/></svg>' > brick.svg
printf '%s %s\n' 0 0  30 0  30 10  20 10  20 20  10 20  10 10  0 10 > tee
printf '%s %s\n' 0 0  20 0  20 10  30 10  30 20  10 20  10 10  0 10 > ess
printf '%s %s\n' 0 0  10 0  10 10  0 10 > square
printf '%s %s\n' 0 0  2 0  2 1  1 1  1 2  0 2 > ell
printf '%s %s\n' 0 0  10 0  13 4  10 8  0 8  3 4 > chevron

# Takes a pattern for the end of the ranking's first line, and then the command's arguments.
expect_first() {
  pattern=$1
  shift
  echo "interlock $*"
  rm -f out.svg
  timeout 60 "$PROGRAM" "$@" -o out.svg > printed 2> ranking
  test ! -s printed
  head -n 1 ranking | grep "^1\..* $pattern%\$"
  test "$(grep -c '<g id="tile' out.svg)" -eq "$(wc -l < ranking)"
  tail -n 1 out.svg | grep -q '</svg>'
}

expect_first '0\.00' brick
expect_first '0\.00' brick.svg
expect_first '0\.00' tee
expect_first '0\.00' ess
expect_first 'slide  *0\.0[0-9]' square --effort quick --scheme slide
expect_first 'flip-adjacent  *0\.0[0-9]' square --effort thorough --scheme flip-adjacent
expect_first '0\.0[0-9]' ell --effort quick -n 1
expect_first '0\.0[0-9]' chevron --effort quick -n 1

# Runs that compete for the cores give the same drawing as one that doesn't.
"$PROGRAM" tee --effort quick > alone.svg
for run in 1 2 3 4 5 6 7 8; do "$PROGRAM" tee --effort quick > "busy$run.svg" & done
wait
for drawing in busy*.svg; do cmp alone.svg "$drawing"; done
