#!/bin/sh
# Tries the built program, $PROGRAM, in an empty folder.
set -eu

printf '0 0\n4 -2\n10 0\n4 3\n' > kite
"$PROGRAM" kite -o kite.svg 2> ranking
test "$(wc -l < ranking)" -eq 4
"$PROGRAM" kite 2> /dev/null | cmp - kite.svg

# A link is another name for the sketch.
cp kite original
ln -s kite link
ln kite hard
ln -s . here
for names in 'kite -o link' 'link -o kite' 'kite -o hard' 'kite -o here/kite'; do
  code=0
  "$PROGRAM" $names 2> err || code=$?
  test "$code" -eq 2
  grep -q 'would overwrite the sketch' err
  cmp kite original
done

"$PROGRAM" --help | grep -q usage
