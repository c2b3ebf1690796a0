#!/bin/sh
# More effort keeps a good tile that less effort found.
set -eu

printf '%s %s\n' 100 0  198 31  95 31  178 91  81 59  141 141  59 81  91 178  31 95  31 198 \
  0 100  -31 198  -31 95  -91 178  -59 81  -141 141  -81 59  -178 91  -95 31  -198 31 \
  -100 0  -198 -31  -95 -31  -178 -91  -81 -59  -141 -141  -59 -81  -91 -178  -31 -95  -31 -198 \
  0 -100  31 -198  31 -95  91 -178  59 -81  141 -141  81 -59  178 -91  95 -31  198 -31 > urchin
cp "$(dirname "$0")/../examples/fish.svg" fish

# Prints the arguments, and the first tile's distance.
first() {
  "$PROGRAM" "$@" -n 1 -o out.svg 2> ranking
  echo "$*: $(awk '{ print $3 }' ranking)"
}

{
  first urchin --effort quick
  first urchin
  first fish --scheme crossed-flips
  first fish --scheme crossed-flips --effort thorough
} > distances

diff - distances <<'END'
urchin --effort quick: 3.69%
urchin: 3.69%
fish --scheme crossed-flips: 2.43%
fish --scheme crossed-flips --effort thorough: 2.43%
END
