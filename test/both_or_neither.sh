#!/bin/bash
# Saves a puzzle and its key on a real disk, with links, pipes and devices. A run that fails has to
# leave the folder as it was.
set -Eeu
. "$(dirname "$0")/helpers.sh"
trap 'echo "line $LINENO failed: $(cat "$top/err")"' ERR

"$PROGRAM" --seed 2 --out puzzle --key key 2> err
mkdir work
cd work
"$PROGRAM" --seed 1 --out m.svg --key k.svg 2> ../err
touch -t 202001010000 m.svg k.svg
chmod 640 m.svg k.svg
mkdir folder
ln -s ../m.svg folder/to_m
ln -s ../k.svg folder/to_k
ln -s folder/new.svg dangling

look() {
  ls -lA m.svg k.svg dangling folder/*
  ls -A . folder
  cksum m.svg k.svg
}

# The command is run by bash, with `maze` standing for the program.
maze() { "$PROGRAM" --seed 2 "$@"; }
expect_no_change() {
  before=$(look)
  expect_failure "$1" "$2"
  test "$(look)" = "$before" || { echo "$2: the folder was changed"; return 1; }
}

expect_no_change 3 'ulimit -f 32; maze --out m.svg --key k.svg'
expect_no_change 3 'ulimit -f 32; maze --key k.svg'
expect_no_change 2 'maze --out n.svg --key ./n.svg'
expect_no_change 2 'maze --out dangling --key folder/new.svg'
expect_no_change 2 'maze --out folder/new.svg --key dangling'

for bad in missing/x.svg folder m.svg/x.svg /dev/full; do
  expect_no_change 3 "maze --key $bad"
  expect_no_change 3 "maze --out /dev/stdout --key $bad"
  for good in m.svg folder/to_k n.svg dangling; do
    expect_no_change 3 "maze --out $good --key $bad"
    expect_no_change 3 "maze --out $bad --key $good"
  done
done

# Nobody reads this pipe.
exec 5> >(true)
wait $!
for key in k.svg n.svg; do
  expect_no_change 3 "maze --key $key > /dev/full"
  expect_no_change 141 "maze --key $key >&5"
  expect_no_change 141 "maze --out $key --key /dev/stdout >&5"
done

# Links stay links, and files keep their modes.
maze --out folder/to_m --key dangling 2> ../err
test -L folder/to_m
test -L dangling
cmp m.svg ../puzzle
cmp folder/new.svg ../key
ls -l m.svg | grep -q '^-rw-r-----'

# If both go into pipes, the puzzle comes first.
cat ../puzzle ../key > both
maze --key /dev/stdout 2> ../err | cmp - both
maze --key /dev/stderr 2>&1 | sed '$d' | cmp - both
mkfifo first second
timeout 60 cat first second > received &
maze --out first --key second 2> ../err
wait
cmp received both

maze --out >(cat) --key k2.svg 2> ../err | cmp - ../puzzle
cmp k2.svg ../key
maze --out m2.svg --key >(cat) 2> ../err | cmp - ../key
cmp m2.svg ../puzzle
maze --out /dev/fd/3 --key /dev/fd/4 3> m3.svg 4> k3.svg 2> ../err
cat m3.svg k3.svg | cmp - both
ln -s /dev/stdout to_stdout
maze --out to_stdout --key k4.svg > m4.svg 2> ../err
cat m4.svg k4.svg | cmp - both
test "$(wc -l < ../err)" -eq 1
