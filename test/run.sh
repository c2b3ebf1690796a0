#!/bin/sh
# Tries the built program, $PROGRAM, in an empty folder.
set -eu

printf '0 0\n4 -2\n10 0\n4 3\n' > kite
"$PROGRAM" kite -o kite.svg 2> ranking
test "$(wc -l < ranking)" -eq 4
"$PROGRAM" kite 2> /dev/null | cmp - kite.svg

# A link is another name for the sketch.
ln -s kite link
code=0
"$PROGRAM" kite -o link 2> err || code=$?
test "$code" -eq 2
grep -q 'would overwrite the sketch' err

"$PROGRAM" --help | grep -q usage
