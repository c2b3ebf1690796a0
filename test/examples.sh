#!/bin/sh
# The fish, the bird and the cat keep their rankings.
set -eu

examples=$(dirname "$0")/../examples
for animal in fish bird cat; do
  for effort in quick normal; do
    "$PROGRAM" "$examples/$animal.svg" --effort $effort -o out.svg 2> ranking
    echo "$animal, $effort:" $(cut -c 4- ranking)
  done
done > rankings

diff - rankings <<'END'
fish, quick: half-turn 2.66% half-turn-flip 2.74% half-turn 2.90% flip-across 2.95%
fish, normal: crossed-flips 2.43% half-turn 2.60% half-turn-flip 2.73% crossed-flips 2.75%
bird, quick: crossed-flips 2.46% half-turn 2.48% half-turn 3.18% sixth-turn-other 3.42%
bird, normal: half-turn 2.30% half-turn 2.42% crossed-flips 2.44% crossed-flips 2.46%
cat, quick: half-turn-flip 3.04% half-turn 3.41% half-turn 3.44% crossed-flips 3.45%
cat, normal: half-turn-flip 2.48% half-turn-flip 3.02% half-turn 3.11% crossed-flips 3.37%
END
