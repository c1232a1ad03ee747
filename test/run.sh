#!/bin/sh
# Tests the output and exit codes of the built program, $PROGRAM. It runs in an empty folder.
set -eu
. "$(dirname "$0")/helpers.sh"

expect_exit 0 "$PROGRAM" --seed 7
expect_text out '</svg>'
mv out printed.svg
expect_exit 0 "$PROGRAM" --seed 7 -o maze.svg
cmp printed.svg maze.svg

printf '######\n######\n##########\n##########\n##########\n' > outline.txt
expect_exit 0 "$PROGRAM" --outline outline.txt --floors 3 --seed 7

expect_exit 3 "$PROGRAM" --outline missing
expect_text err 'no such file or folder'

expect_exit 0 "$PROGRAM" --help
expect_text out usage
