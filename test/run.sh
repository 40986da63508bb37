#!/bin/sh
# Tests the output and exit codes of the built program, $PROGRAM. It runs in an empty folder.
set -eu

# Runs a command, saves what it prints in the files out and err, and checks its exit code.
expect_exit() {
  expected_code=$1
  shift
  code=0
  "$@" > out 2> err || code=$?
  if [ "$code" != "$expected_code" ]; then
    echo "$*: expected exit code $expected_code, but got $code: $(cat err)"
    exit 1
  fi
}

expect_text() {
  grep -qF -- "$2" "$1" || { echo "expected '$2' in $1, but got: $(cat "$1")"; exit 1; }
}

expect_exit 0 "$PROGRAM" "$(dirname "$0")/../examples/road-cut.txt"
expect_text out 'Lowest factor of safety: 1.'

cases="$(dirname "$0")/../examples/design-cases.txt"
expect_exit 5 "$PROGRAM" --summary "$cases"
expect_text out 'Governing case: long-term'

# The most slices under the deepest water. Dry, at 9.81 less, this slope's factor is 2.053.
cat > deep <<END
ground 0,10 20,10 40,0 60,0
layer clay weight 20 cohesion 10 friction 25
base 0,-9 60,-9
slices 1000
case deep required 2.05
water 0,1000000 60,1000000
ponded
END
expect_exit 0 "$PROGRAM" deep
expect_text out 'Lowest factor of safety: 2.053'

# A report that couldn't be written mustn't pass for a finished one.
if [ -c /dev/full ]; then
  expect_exit 3 sh -c '"$PROGRAM" "$1" > /dev/full' sh "$(dirname "$0")/../examples/road-cut.txt"
  expect_text err 'the output is incomplete'
  expect_exit 3 sh -c '"$PROGRAM" --summary "$1" > /dev/full' sh "$cases"
fi

echo 'grund 0,0 1,1' > in
expect_exit 1 "$PROGRAM" in
expect_text err "line 1: unknown keyword 'grund'"

expect_exit 2 "$PROGRAM" missing
expect_text err 'no such file or folder'

expect_exit 0 "$PROGRAM" --help
expect_text out usage
