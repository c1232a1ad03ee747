#!/bin/sh
# The outline, the puzzle and the key each need a file of their own, however it's named.
set -eu
. "$(dirname "$0")/helpers.sh"

printf '######\n######\n##########\n##########\n##########\n' > drawing
cp drawing file
ln -s file symbolic
ln file hard

expect_same_file() {
  expect_failure 2 "\"\$PROGRAM\" --seed 7 $1"
  expect_text err 'same file'
  cmp -s drawing file || { echo "$1: the file was changed"; return 1; }
}

for name in file ./file "'$PWD/file'" symbolic hard; do
  expect_same_file "--outline file --key $name > /dev/null"
  for puzzle in "--out file" "--out /dev/stdout >> file" ">> file"; do
    expect_same_file "$puzzle --outline $name"
    expect_same_file "$puzzle --key $name"
  done
done
expect_same_file "--key /dev/stdout >> file"

# Nothing is lost if the puzzle isn't printed, or isn't printed into a file.
"$PROGRAM" --seed 7 --key key.svg > maze.svg
"$PROGRAM" --seed 7 --key key.svg | cmp - maze.svg
"$PROGRAM" --seed 7 --out maze.svg --key /dev/stdout > printed.svg
cmp printed.svg key.svg
"$PROGRAM" --seed 7 --key /dev/null > /dev/null
