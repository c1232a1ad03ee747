#!/bin/bash
# Pauses a run at page 100 of 801 on a real disk, and interferes with it.
set -Eeu
. "$(dirname "$0")/helpers.sh"
trap 'echo "line $LINENO failed: $(cat run.err)"' ERR
trap 'kill -KILL $(jobs -p) 2> /dev/null || true' EXIT

echo '400 easy 2 rectangle 8 8' > list
"$PROGRAM" --book list --pages whole --seed 1 > contents 2> run.err
"$PROGRAM" --book list --pages other --seed 2 > run.out 2> run.err

# On a busy machine the run may get too far before it's paused, and then it's started again.
start_and_pause() {
  for _ in 1 2 3 4 5; do
    env --default-signal "$PROGRAM" --book list --pages book --seed 1 > run.out 2> run.err &
    run=$!
    until [ -e book/page-100.svg ]; do kill -0 $run; done
    kill -STOP $run || true
    sleep 0.2
    [ -e book/page-700.svg ] || return 0
    kill -CONT $run || true
    wait $run
    rm book/*
  done
  return 1
}

resume_and_expect() {
  kill -CONT $run
  expect_exit "$1" wait $run
  if [ "$1" = 0 ]; then cmp run.out contents; else test ! -s run.out; fi
}

echo 'The folder is deleted, and another book is made in its place.'
start_and_pause
rm -r book
"$PROGRAM" --book list --pages book --seed 2 > /dev/null 2>&1
resume_and_expect 3
diff -rq other book
rm -r book

echo 'The folder is moved, and a book with other page numbers is made in its place.'
start_and_pause
mv book moved
"$PROGRAM" --book list --pages book --seed 2 --first-page 1001 > /dev/null 2>&1
resume_and_expect 0
diff -rq whole moved
test "$(ls -A book | wc -l)" -eq 801
rm -r book moved

echo 'The link is pointed at a finished book.'
mkdir linked
ln -s linked book
cp -R other finished
start_and_pause
ln -sfn finished book
resume_and_expect 0
diff -rq whole linked
diff -rq other finished
rm book

for signal in INT TERM HUP; do
  echo "The run gets SIG$signal."
  start_and_pause
  kill -$signal $run
  resume_and_expect $((128 + $(kill -l $signal)))
  test -z "$(ls -A book)"
  test "$(cat run.err)" = 'book seed 1'
done
rmdir book

echo 'The run gets Ctrl-C while it makes mazes that would take minutes.'
echo '50000 fiendish 4 rectangle 12 12' > list
expect_exit 130 timeout --preserve-status --signal INT --kill-after 10 1 \
  env --default-signal "$PROGRAM" --book list --pages book
test ! -e book
