#!/bin/sh
# Runs many long jobs at their real size. Each of these would take minutes if every exit or packet
# cost a lap of single turns.
set -eu
. "$(dirname "$0")/helpers.sh"

# Invoices $1 processes of the same work, with $3 packets a second apart.
with_packets() {
  awk -v count="$1" -v work="$2" -v packets="$3" 'BEGIN {
    print "price 1 per 3_000_000_000\ntenant a"
    for (p = 1; p <= count; p++) print "process p" p " of a\nwork " work
    print "packets " packets " to 80 every 3_000_000_000"
  }' | "$PROGRAM" --invoices > out
}

awk 'BEGIN {
  print "tenant a"
  for (p = 1; p <= 100000; p++) print "process p" p " of a\nwork " p * 3 "_000_000"
}' | "$PROGRAM" > out
expect_line out 'The machine was busy for 15,300,152,949,940,000 cycles, and idle for 0.'

with_packets 200 15_000_000_000_000 1_000_000
expect_line out '1,a,3000000000000000,0,300000,0,0,3000000000300000,0,10000.00'
expect_line out '1,declared overhead,,,,,,60004299600000,,'
expect_line out '1,held at close,,,,,,0,,'
expect_line out '1,busy cycles,,,,,,3060004299900000,,'

with_packets 1000 7_776_000_000_000 2_592_000
expect_line out '1,busy cycles,,,,,,7931531145100000,,'
