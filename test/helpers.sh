# What the shell scripts share. This has no #! line, so it isn't run as a script itself.
# Each script runs in an empty folder, with the built program's path in $PROGRAM.
set -eu

examples=$(dirname "$0")/../examples

fail() {
  echo "$*" >&2
  exit 1
}

# Runs a command, saves what it prints in the files out and err, and checks its exit code.
expect_exit() {
  expected_code=$1
  shift
  code=0
  "$@" > out 2> err || code=$?
  if [ "$code" != "$expected_code" ]; then
    fail "$*: expected exit code $expected_code, but got $code: $(head -c 200 err)"
  fi
}

# Each of these takes a file, and then some text.
expect_text() {
  grep -qF -- "$2" "$1" || fail "expected '$2' in $1, but got: $(head -c 200 "$1")"
}

expect_last_line() {
  test "$(tail -n 1 "$1")" = "$2" || fail "expected $1 to end with '$2', but got: $(tail -n 1 "$1")"
}
