#!/bin/sh
# Tries a book's folder on a real disk, and makes a book of more than 999 pages.
set -eu

expect_refusal() {
  code=0
  "$PROGRAM" --book "$2" --pages "$3" --seed 1 > out 2> err || code=$?
  if [ "$code" != "$1" ] || [ -s out ]; then
    echo "$2 into $3: expected exit code $1 and no output, but got $code: $(cat out err)"
    exit 1
  fi
}

echo '1 easy 2 rectangle 8 8' > short
mkdir empty hidden
"$PROGRAM" --book short --pages empty --seed 1 > contents
test "$(ls -A empty | tr '\n' ' ')" = 'page-001.svg page-002.svg page-003.svg '
"$PROGRAM" --book short --pages deep/down --seed 1 | cmp - contents
diff empty deep/down

touch hidden/.keep
expect_refusal 2 short hidden
expect_refusal 2 short deep
expect_refusal 3 short contents

printf '1 easy 2 rectangle 8 8\n1 fiendish 2 rectangle 2 2\n' > cramped
printf '1 easy 2 rectangle 8 8\n1 fiendish 4 rectangle 14 39\n' > crowded
expect_refusal 1 cramped new
expect_refusal 2 crowded new

code=0
"$PROGRAM" --book short --pages new >> short || code=$?
test "$code" = 2
test "$(cat short)" = '1 easy 2 rectangle 8 8'
test ! -e new

echo '500 fiendish 4 rectangle 12 12' > long
"$PROGRAM" --book long --pages thick --seed 1 > contents
test "$(tail -n 1 contents)" = '1001 pages'
test "$(ls thick | wc -l)" -eq 1001
grep -q '>Key on page 1001<' thick/page-501.svg
grep -q '>Key to maze 500<' thick/page-1001.svg

"$PROGRAM" --book short --pages late --seed 1 --first-page 9999 > contents
test "$(LC_ALL=C ls -A late | tr '\n' ' ')" = 'page-10000.svg page-10001.svg page-9999.svg '
