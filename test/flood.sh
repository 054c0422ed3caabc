#!/bin/sh
# Tries the real limit on unfinished packets, requests and flushes.
set -eu

expect_line() {
  printf "tenant a\n$1\n" | "$PROGRAM" > out
  grep -qxF -- "$2" out || { echo "$1: expected '$2', but got: $(cat out)"; exit 1; }
}

expect_refusal() {
  code=0
  printf "tenant a\n$1\n" | "$PROGRAM" > out 2> err || code=$?
  if [ "$code" != 1 ] || [ -s out ] || ! grep -q '10,000,000.*waiting' err; then
    echo "$1: expected a refusal, but got exit code $code: $(cat err)"
    exit 1
  fi
}

expect_line 'packets 10_000_000 to 23' 'stray packets     8,000,003,500'
expect_refusal 'packets 10_000_001 to 23'

# A whole run may have more.
expect_line 'packets 10_000_000 to 23\npackets 1 to 23 at 9_000_000_000' \
  'stray packets     8,000,006,300'

# Each of these would take all of the machine's memory, if it weren't stopped at the limit.
most=9223372036854775807
expect_refusal "packets $most to 23"
expect_refusal "set message 0\nserver db\non get\nprocess p of a repeat $most\nsend db.get"
