#!/bin/sh
# Runs 10,000 tenants, 100,000 processes, 2 million requests and a million packets, and adds up the
# printed statement. Each flush has thousands of contributors.
set -eu

awk 'BEGIN {
  print "set flush_delay 50_000_000"
  print "server db\non insert\nwork 700\nwrite 2"
  for (t = 0; t < 10000; t++) print "tenant t" t
  for (p = 0; p < 100000; p++) {
    print "process p" p " of t" p % 10000 " at " p * 1000 " repeat 10"
    print "work 50\ncall db.insert\nsend db.insert"
  }
  print "tenant site\nport 80 of site to db.insert"
  print "packets 1_000_000 to 80 every 9_000\npackets 1_000 to 23 every 700_001"
}' > in

"$PROGRAM" in > out
tr -d , < out | awk '
  function check(holds, what) { if (!holds) { print "wrong " what ": " $0; failed = 1 } }
  /^(Charges by cause|Declared overhead|Bill by process|The two bills compared)$/ {
    section = $1
    getline
    next
  }
  NF == 0 { section = "" }
  section == "Charges" {
    tenants++
    charged += $7
    check($2 + $3 + $4 + $5 + $6 == $7, "total")
    if ($1 == "site") check($3 == 1000000 * 700, "server time")
    else check($2 == 100 * (50 + 2 * 300) && $3 == 200 * 700, "own work or server time")
  }
  section == "Declared" { charged += $NF }
  section == "Bill" { billed += $NF }
  /^The machine was busy/ { busy = $6 }
  END {
    check(tenants == 10001, "number of tenants")
    check(busy > 0 && charged == busy && billed == busy, "sum")
    exit failed
  }'
