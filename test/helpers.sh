# What the scripts in this folder share. Each starts in an empty folder, with the built program in
# $PROGRAM. This file has no #! line, so that it isn't run as a test itself.
set -eu

project=$(dirname "$0")/..

# Runs a command. It saves what that prints in the files out and err, and its exit code in $code.
run() {
  last_command=$*
  code=0
  "$@" > out 2> err || code=$?
}

# Stops the script, and says what was expected of the last command.
fail() {
  echo "$last_command: expected $1"
  echo "It gave exit code $code and $(wc -c < out) bytes, which begin:"
  head -n 40 out | cut -c 1-200
  cat err
  exit 1
}

expect_exit() {
  expected_code=$1
  shift
  run "$@"
  [ "$code" = "$expected_code" ] || fail "exit code $expected_code"
}

expect_text() {
  grep -qF -- "$2" "$1" || fail "'$2' in $1"
}
