#!/bin/sh
# Runs $PROGRAM on a traced outline of 500,000 points, on a sliver that needs many copies, and on
# other large sketches.
set -eu

awk 'BEGIN {
  for (i = 0; i < 500000; i++) {
    angle = i * 6.283185307 / 500000
    radius = 100 + 30 * sin(3 * angle) + 12 * cos(5 * angle)
    printf "%.6f %.6f\n", radius * cos(angle), radius * sin(angle)
  }
}' > traced
"$PROGRAM" traced -o traced.svg 2> ranking
test "$(wc -l < ranking)" -eq 4
LC_ALL=C sort -c -s -n -k 3 ranking
tail -n 1 traced.svg | grep -q '</svg>'

# The same with half a lap more, which is closed by a line through the inside.
{ cat traced; head -n 250000 traced; } > retraced
timeout 120 "$PROGRAM" retraced -o retraced.svg 2> again
diff ranking again
cmp traced.svg retraced.svg

# Details all over it mustn't each be tried against every side of the outline.
awk 'BEGIN {
  for (i = 0; i < 40000; i++) printf "\n%d %d\n%d %d\n", i % 200 - 100, i / 200 - 100, i % 200 - 97, i / 200 - 96
}' | cat traced - > shaded
timeout 60 "$PROGRAM" shaded --effort quick --draw tile --kerf 10 -o shaded.svg 2> report
test "$(grep -c '<path' shaded.svg)" -gt 20000

# A spiral of 100,000 sides doesn't touch itself, and finding that out mustn't try each pair.
awk 'function corner(i, r) { print r * ((i % 4 == 0) - (i % 4 == 2)), r * ((i % 4 == 1) - (i % 4 == 3)) }
BEGIN {
  for (i = 0; i < 50000; i++) corner(i, 2 * i + 2)
  for (i = 49999; i >= 0; i--) corner(i, 2 * i + 1)
}' > spiral
code=0
timeout 15 "$PROGRAM" spiral --effort quick --scheme half-turn 2> reason || code=$?
test "$code" -eq 1
grep -q 'every tile that was tried crosses itself' reason

printf '0 0\n1 0.7\n1 0.70001\n0 0.00001\n' > sliver
"$PROGRAM" sliver -n 1 2> ranking | tail -n 1 | grep -q '</svg>'

# A sketch with a class for each of its shapes, as Illustrator saves it.
awk 'BEGIN {
  print "<svg><path d=\"M0 0h300v200H0z\"/><style>"
  for (i = 0; i < 20000; i++) printf ".st%d{fill:#%06x;stroke:#000;opacity:.9}\n", i, i
  print "</style>"
  for (i = 0; i < 20000; i++) printf "<path class=\"st%d\" d=\"M%d 5000h3\"/>\n", i, i
  print "</svg>"
}' > styled
timeout 30 "$PROGRAM" styled --effort quick -n 1 -o styled.svg 2> ranking
grep -q ' 0\.00%' ranking
