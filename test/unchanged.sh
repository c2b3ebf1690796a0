#!/bin/sh
# Without a kerf, drawings are byte for byte what they were before there was a --kerf. These sums
# come from the program as it was then.
set -eu

examples=$(dirname "$0")/../examples
for animal in fish bird cat; do
  for drawing in sheet page repeat tile; do
    "$PROGRAM" "$examples/$animal.svg" --effort quick --draw $drawing -o out.svg 2> report
    echo "$animal, $drawing: $(cat out.svg report | cksum)"
  done
done > sums

diff - sums <<'END'
fish, sheet: 3114943405 75890
fish, page: 2287838641 25501
fish, repeat: 1042167207 11649
fish, tile: 2768800329 7136
bird, sheet: 1009585012 71433
bird, page: 1924923626 25865
bird, repeat: 2230097143 9595
bird, tile: 4084381662 6402
cat, sheet: 3993569257 73646
cat, page: 1305143893 20046
cat, repeat: 2039218899 10290
cat, tile: 508627898 6912
END
