#!/bin/sh
# Makes two very tall buildings and a very wide one, and counts the plans and legs in their keys.
set -eu

check() {
  floors=$1
  shift
  "$PROGRAM" --floors "$floors" "$@" --grade fiendish --seed 1 --out maze.svg --key key.svg
  changes=$(sed -n 's/.*takes \([0-9]*\) floor changes.*/\1/p' maze.svg)
  test "$(grep -c 'class=.plan' key.svg)" -eq "$floors"
  test "$(grep -c 'class=.leg' key.svg)" -eq "$((changes + 1))"
}

check 1000
check 4000 --shape u --width 8 --depth 8
check 4 --shape courtyard --width 200 --depth 200
