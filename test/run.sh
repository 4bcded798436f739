#!/bin/sh
# Tests the output and exit codes of the built program, $PROGRAM. It runs in an empty folder.
set -eu

# Runs a command, saves what it prints in the files out and err, and checks its exit code.
expect_exit() {
  expected_code=$1
  shift
  code=0
  "$@" > out 2> err || code=$?
  if [ "$code" != "$expected_code" ]; then
    echo "$*: expected exit code $expected_code, but got $code: $(cat err)"
    exit 1
  fi
}

expect_text() {
  grep -qF -- "$2" "$1" || { echo "expected '$2' in $1, but got: $(cat "$1")"; exit 1; }
}

echo 'axis x at 0 motor sx = x travel -1 to 1 speed 4 acceleration 8' > stage
echo 'scan line step x from 0 to 0.5 points 2 exposure 1' > scan
expect_exit 0 "$PROGRAM" check stage scan
expect_text out '2 triggers, 4 segments, 2.5 s in all, 2 s exposed'

# Half a list of segments mustn't look like a whole one.
if [ -w /dev/full ]; then
  expect_exit 3 sh -c '"$PROGRAM" segments stage scan > /dev/full'
  expect_text err 'the output is incomplete'
fi

echo 'move x to 2' >> scan
expect_exit 1 "$PROGRAM" segments stage scan
expect_text err 'past its travel limit of 1'
test ! -s out

expect_exit 2 "$PROGRAM" check stage missing
expect_text err 'no such file or folder'

expect_exit 0 "$PROGRAM" --help
expect_text out usage
