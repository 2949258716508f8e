#!/bin/sh
# Tests the output and exit codes of the built program, $PROGRAM. It runs in an empty folder.
set -eu

# Runs a command, saves what it prints in the files out and err, and checks its exit code.
expect_exit() {
  expected_code=$1
  shift
  code=0
  "$@" > out 2> err || code=$?
  if [ "$code" != "$expected_code" ]; then
    echo "$*: expected exit code $expected_code, but got $code: $(cat err)"
    exit 1
  fi
}

expect_text() {
  grep -qF -- "$2" "$1" || { echo "expected '$2' in $1, but got: $(cat "$1")"; exit 1; }
}

cat > in <<'END'
step double: step step step hop
tune Jig: A: 2 bars
dance Fits:
  tune: Jig
  A: double x2
dance Overruns:
  tune: Jig
  A: double x3
END

expect_exit 0 "$PROGRAM" check in --dance Fits
expect_text out 'Fits: no problems'

expect_exit 1 "$PROGRAM" check in
expect_text out 'bar 2, beat 4 (A): the phrase is overrun by 4 beats'

expect_exit 2 "$PROGRAM" check missing
expect_text err 'no such file or folder'

if [ -w /dev/full ]; then
  expect_exit 3 sh -c '"$PROGRAM" check in --dance Fits > /dev/full'
  expect_text err 'the output is incomplete'
fi

expect_exit 0 "$PROGRAM" --help
expect_text out usage
