#!/bin/bash
# Pauses a run at page 100 of 801 on a real disk, and interferes with it.
set -Eeu
trap 'echo "line $LINENO failed: $(cat err)"' ERR
trap 'kill -KILL $(jobs -p) 2> /dev/null || true' EXIT

echo '400 easy 2 rectangle 8 8' > list
"$PROGRAM" --book list --pages whole --seed 1 > contents 2> err
"$PROGRAM" --book list --pages other --seed 2 > out 2> err

# On a busy machine the run may get too far before it's paused, and then it's started again.
start_and_pause() {
  for _ in 1 2 3 4 5; do
    env --default-signal "$PROGRAM" --book list --pages book --seed 1 > out 2> err &
    run=$!
    until [ -e book/page-100.svg ]; do kill -0 $run; done
    kill -STOP $run || true
    sleep 0.2
    [ -e book/page-700.svg ] || return 0
    kill -CONT $run || true
    wait $run
    rm book/*
  done
  return 1
}

resume_and_expect() {
  kill -CONT $run
  code=0
  wait $run || code=$?
  test "$code" = "$1"
  if [ "$code" = 0 ]; then cmp out contents; else test ! -s out; fi
}

echo 'The folder is deleted, and another book is made in its place.'
start_and_pause
rm -r book
"$PROGRAM" --book list --pages book --seed 2 > /dev/null 2>&1
resume_and_expect 3
diff -rq other book
rm -r book

echo 'The folder is moved, and a book with other page numbers is made in its place.'
start_and_pause
mv book moved
"$PROGRAM" --book list --pages book --seed 2 --first-page 1001 > /dev/null 2>&1
resume_and_expect 0
diff -rq whole moved
test "$(ls -A book | wc -l)" -eq 801
rm -r book moved

echo 'The link is pointed at a finished book.'
mkdir linked
ln -s linked book
cp -R other finished
start_and_pause
ln -sfn finished book
resume_and_expect 0
diff -rq whole linked
diff -rq other finished
rm book

for signal in INT TERM HUP; do
  echo "The run gets SIG$signal."
  start_and_pause
  kill -$signal $run
  resume_and_expect $((128 + $(kill -l $signal)))
  test -z "$(ls -A book)"
  test "$(cat err)" = 'book seed 1'
done
rmdir book

echo 'The run gets Ctrl-C while it makes mazes that would take minutes.'
echo '50000 fiendish 4 rectangle 12 12' > list
code=0
timeout --preserve-status --signal INT --kill-after 10 1 \
  env --default-signal "$PROGRAM" --book list --pages book > out 2> err || code=$?
test "$code" = 130
test ! -e book
