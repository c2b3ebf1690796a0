#!/bin/sh
# The fish, the bird and the cat keep their rankings.
set -eu

examples=$(dirname "$0")/../examples
for animal in fish bird cat; do
  for effort in quick normal; do
    "$PROGRAM" "$examples/$animal.svg" --effort $effort -o out.svg 2> ranking
    echo "$animal, $effort:" $(cut -c 4- ranking)
  done
done > rankings

diff - rankings <<'END'
fish, quick: half-turn 2.69% half-turn-flip 2.78% half-turn 2.91% flip-across 2.96%
fish, normal: crossed-flips 2.43% half-turn 2.60% half-turn-flip 2.74% crossed-flips 2.75%
bird, quick: half-turn 2.47% crossed-flips 2.48% half-turn 3.18% sixth-turn-other 3.44%
bird, normal: half-turn 2.31% half-turn 2.40% crossed-flips 2.44% half-turn 2.50%
cat, quick: half-turn-flip 3.06% half-turn 3.43% half-turn 3.44% crossed-flips 3.45%
cat, normal: half-turn-flip 2.47% half-turn-flip 3.03% half-turn 3.10% crossed-flips 3.36%
END
