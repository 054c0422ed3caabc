#!/bin/sh
# Tests the output and exit codes of the built program, $PROGRAM. It runs in an empty folder.
set -eu
. "$(dirname "$0")/helpers.sh"

printf 'set switch 5\ntenant ann\nprocess job of ann\n  work 95\n' > in
expect_exit 0 "$PROGRAM" in
expect_text out 'busy for 100 cycles'

echo 'work 1' > invalid
expect_refusal "line 1: a step has to follow a process or an 'on'" invalid

expect_exit 2 "$PROGRAM" missing
expect_text err 'no such file or folder'

expect_exit 0 "$PROGRAM" --help
expect_text out usage

expect_exit 2 "$PROGRAM" --no-such-option
expect_text err no-such-option

if [ -w /dev/full ]; then
  expect_exit 3 sh -c '"$PROGRAM" in > /dev/full'
  expect_text err 'the output is incomplete'
fi
