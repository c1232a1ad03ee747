#!/bin/sh
# Tries a book's folder on a real disk, and makes a book of more than 999 pages.
set -eu
. "$(dirname "$0")/helpers.sh"

book() { "$PROGRAM" --book "$1" --pages "$2" --seed 1; }

echo '1 easy 2 rectangle 8 8' > short
mkdir empty hidden
book short empty > contents
test "$(ls -A empty | tr '\n' ' ')" = 'page-001.svg page-002.svg page-003.svg '
book short deep/down | cmp - contents
diff empty deep/down

touch hidden/.keep
expect_failure 2 'book short hidden'
expect_failure 2 'book short deep'
expect_failure 3 'book short contents'

printf '1 easy 2 rectangle 8 8\n1 fiendish 2 rectangle 2 2\n' > cramped
printf '1 easy 2 rectangle 8 8\n1 fiendish 4 rectangle 14 39\n' > crowded
expect_failure 1 'book cramped new'
expect_failure 2 'book crowded new'

expect_failure 2 'book short new >> short'
test "$(cat short)" = '1 easy 2 rectangle 8 8'
test ! -e new

echo '500 fiendish 4 rectangle 12 12' > long
book long thick > contents
test "$(tail -n 1 contents)" = '1001 pages'
test "$(ls thick | wc -l)" -eq 1001
grep -q '>Key on page 1001<' thick/page-501.svg
grep -q '>Key to maze 500<' thick/page-1001.svg

"$PROGRAM" --book short --pages late --seed 1 --first-page 9999 > contents
test "$(LC_ALL=C ls -A late | tr '\n' ' ')" = 'page-10000.svg page-10001.svg page-9999.svg '
