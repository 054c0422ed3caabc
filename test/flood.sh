#!/bin/sh
# Tries the real limit on unfinished packets, requests and flushes.
set -eu
. "$(dirname "$0")/helpers.sh"

flood='more than 10,000,000 packets, requests and flushes are waiting at once'

printf 'tenant a\npackets 10_000_000 to 23\n' > at_limit
expect_exit 0 "$PROGRAM" at_limit
expect_line out 'stray packets     8,000,003,500'

printf 'tenant a\npackets 10_000_001 to 23\n' > over_limit
expect_refusal "$flood" over_limit

# A whole run may have more.
printf 'tenant a\npackets 10_000_000 to 23\npackets 1 to 23 at 9_000_000_000\n' > one_later
expect_exit 0 "$PROGRAM" one_later
expect_line out 'stray packets     8,000,006,300'

# Each of these would take all of the machine's memory, if it weren't stopped at the limit.
most=9223372036854775807
printf "tenant a\npackets $most to 23\n" > packets
expect_refusal "$flood" packets

printf "tenant a\nset message 0\nserver db\non get\nprocess p of a repeat $most\nsend db.get\n" > sends
expect_refusal "$flood" sends
