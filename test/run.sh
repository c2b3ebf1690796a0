#!/bin/sh
# Tries the built program, $PROGRAM, in an empty folder.
set -eu

printf '0 0\n4 -2\n10 0\n4 3\n' > kite
"$PROGRAM" kite | grep -q '^1\. '
"$PROGRAM" --help | grep -q usage
