#!/bin/sh
# These sums are a record of today's drawings, byte for byte.
set -eu

examples=$(dirname "$0")/../examples
for animal in fish bird cat; do
  for kind in sheet page repeat tile; do
    "$PROGRAM" "$examples/$animal.svg" --effort quick --draw $kind -o out.svg 2> report
    echo "$animal, $kind: $(cat out.svg report | cksum)"
  done
done > sums

diff - sums <<'END'
fish, sheet: 3114943405 75890
fish, page: 2287838641 25501
fish, repeat: 1042167207 11649
fish, tile: 2768800329 7136
bird, sheet: 1009585012 71433
bird, page: 1924923626 25865
bird, repeat: 2230097143 9595
bird, tile: 4084381662 6402
cat, sheet: 3993569257 73646
cat, page: 1305143893 20046
cat, repeat: 2039218899 10290
cat, tile: 508627898 6912
END

# This fish has an eye, a stripe, a tap of the pen, and a closed lone point that's no dot.
cat > fish.svg <<'END'
<svg xmlns="http://www.w3.org/2000/svg" viewBox="0 0 400 320" fill="none" stroke="#333" stroke-linecap="round">
<path d="M30 160 L150 90 L290 140 L370 90 V230 L290 180 L150 230 Z"/>
<path d="M80 150 h8 v8 h-8 Z"/>
<path d="M270 120 V200"/>
<path d="M150 160 h0"/>
<path d="M200 160 Z"/>
</svg>
END

# Takes a line of the report, the drawing's sum, and then the options.
expect() {
  line=$1 sum=$2
  shift 2
  "$PROGRAM" fish.svg --effort quick "$@" > out.svg 2> report
  grep -Fx "$line" report
  test "$(cksum < out.svg)" = "$sum"
}

expect 'cut of 120.20 x 47.50 mm' '3523905103 3156' \
  --scheme half-turn --draw tile --size 120 --kerf 0.2 --ink '#C00000'
expect 'repeat of 12 tiles, 41.24 x 123.73 mm' '764839181 5474' \
  --scheme quarter-turn --draw repeat --color '#f4e6c8' --color '#e2795a' --color '#4f9aa6'
expect '1. crossed-flips    1.62%' '673998585 10991' --scheme crossed-flips -n 1
