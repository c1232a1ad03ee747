# Helpers for the scripts here, which each start in an empty folder and stop at a failure.
top=$PWD

# Runs a command, saves what it prints in that folder's files out and err, and checks its exit code.
expect_exit() {
  expected_code=$1
  shift
  code=0
  "$@" > "$top/out" 2> "$top/err" || code=$?
  if [ "$code" != "$expected_code" ]; then
    echo "$*: expected exit code $expected_code, but got $code: $(cat "$top/err")"
    return 1
  fi
}

# Like expect_exit, for a line of shell that has to print nothing.
expect_failure() {
  expect_exit "$1" in_subshell "$2"
  test ! -s "$top/out" || { echo "$2: expected no output"; return 1; }
}

in_subshell() { (eval "$1"); }

expect_text() {
  grep -qF -- "$2" "$1" || { echo "expected '$2' in $1, but got: $(cat "$1")"; return 1; }
}
