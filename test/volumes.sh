#!/bin/sh
# Makes ten volumes from one list. No two of their 2,000 mazes may have the same seed or walls.
set -eu

echo '200 medium 4 rectangle 12 12' > list
for seed in 1 2 3 4 5 6 7 8 9 10; do
  "$PROGRAM" --book list --pages "volume-$seed" --seed "$seed" > contents
done

puzzles=$(grep -l '>Key on page' volume-*/page-*.svg)
grep -ho 'seed [0-9]*' $puzzles > seeds
awk '/class=.walls/ { walls[FILENAME] = walls[FILENAME] $0 }
  END { for (page in walls) print walls[page] }' $puzzles > walls

echo "Repeated: $(sort seeds | uniq -d)"
test "$(sort -u seeds | wc -l)" -eq 2000
test "$(sort -u walls | wc -l)" -eq 2000
