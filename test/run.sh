#!/bin/sh
# Tests the output and exit codes of the built program, $PROGRAM. It runs in an empty folder.
set -eu

# Runs a command, saves what it prints in the files out and err, and checks its exit code.
expect_exit() {
  expected_code=$1
  shift
  code=0
  "$@" > out 2> err || code=$?
  if [ "$code" != "$expected_code" ]; then
    echo "$*: expected exit code $expected_code, but got $code: $(cat err)"
    exit 1
  fi
}

expect_text() {
  grep -qF -- "$2" "$1" || { echo "expected '$2' in $1, but got: $(cat "$1")"; exit 1; }
}

expect_exit 0 "$PROGRAM" map
mv out everything
expect_exit 0 "$PROGRAM" plan - < everything
expect_text out "of the port's 12000 words a second"

expect_exit 0 "$PROGRAM" plot everything
expect_text out 'angle[0] = '
expect_text out 'of the 36000 words that it allows'

expect_exit 0 "$PROGRAM" plot everything --trigger 'angle[0] < -12.5'
expect_text out 'Triggered at '

expect_exit 1 "$PROGRAM" plot everything --trigger 'gripper>1' --for 1s
expect_text out 'No trigger.'

expect_exit 2 "$PROGRAM" plot everything --live
expect_text err 'needs a terminal'

expect_exit 2 "$PROGRAM" plan missing
expect_text err 'no such file or folder'

expect_exit 0 "$PROGRAM" --help
expect_text out usage

# Output that can't be written is an error, whether the disk is full or the stream is closed.
to_full_disk() { "$@" > /dev/full; }
to_closed_stream() { "$@" >&-; }

for command in map 'plan everything' 'plot everything' --help 'plot --help' \
  'plot everything --trigger gripper=2 --for 1s'; do
  expect_exit 3 to_closed_stream "$PROGRAM" $command
  expect_text err 'scope: the output is incomplete'

  expect_exit 3 to_full_disk "$PROGRAM" $command
  expect_text err 'scope: the output is incomplete: "standard output": the disk is full'
done
