#!/bin/sh
# The outline, the puzzle and the key each need a file of their own, however it's named.
set -eu

printf '######\n######\n##########\n##########\n##########\n' > drawing
cp drawing file
ln -s file symbolic
ln file hard

expect_refusal() {
  code=0
  eval "\"\$PROGRAM\" --seed 7 $1" 2> err || code=$?
  if [ "$code" != 2 ] || ! grep -q 'same file' err || ! cmp -s drawing file; then
    echo "$1: expected a refusal that leaves the file alone, but got $code: $(cat err)"
    exit 1
  fi
}

for name in file ./file "'$PWD/file'" symbolic hard; do
  expect_refusal "--outline file --key $name > /dev/null"
  for puzzle in "--out file" "--out /dev/stdout >> file" ">> file"; do
    expect_refusal "$puzzle --outline $name"
    expect_refusal "$puzzle --key $name"
  done
done
expect_refusal "--key /dev/stdout >> file"

# Nothing is lost if the puzzle isn't printed, or isn't printed into a file.
"$PROGRAM" --seed 7 --key key.svg > maze.svg
"$PROGRAM" --seed 7 --key key.svg | cmp - maze.svg
"$PROGRAM" --seed 7 --out maze.svg --key /dev/stdout > printed.svg
cmp printed.svg key.svg
"$PROGRAM" --seed 7 --key /dev/null > /dev/null
