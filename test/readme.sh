#!/bin/sh
# Runs the examples in README.md as they're shown, one after another.
set -eu

mkdir tmp
ln -s "$PROGRAM" tmp/main
sed -n '/^```sh$/,/^```$/{/^```/!p;}' "$(dirname "$0")/../README.md" > examples.sh
sh -eu examples.sh > out

for saved in maze.svg key.svg book/page-001.svg later/page-005.svg; do
  grep -q '</svg>' "$saved"
done
