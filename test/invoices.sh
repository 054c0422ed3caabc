#!/bin/sh
# Tries the real limit on rows, and adds up the invoices of 100,000 tenants over many periods.
set -eu
. "$(dirname "$0")/helpers.sh"

# Tenant a works through 250,000 periods of four rows, and leaves the last one's last cycle idle.
printf 'period 2\nprice 1 per 3\nset switch 0\ntenant a\nprocess p of a\nwork 499_999\n' > full
"$PROGRAM" --invoices full > out
[ "$(wc -l < out)" -eq 1000001 ]
[ "$(tail -n 1 out)" = '250000,busy cycles,,,,,,1,,' ]

# With a minimum, its 1666.66 comes as 1,666 invoices of 1.00, and then the rest in its last row.
{ cat full; echo 'minimum 100'; } | "$PROGRAM" --invoices > put_off
[ "$(cut -d , -f 1-9 put_off | cksum)" = "$(cut -d , -f 1-9 out | cksum)" ]
[ "$(grep -c ',1\.00$' put_off)" -eq 1666 ]
[ "$(grep -c ',0\.00$' put_off)" -eq 248333 ]
expect_line put_off '250000,a,1,0,0,0,0,1,0,0.66'

# If another tenant uses the idle cycle, there's one row too many.
printf 'tenant b\nprocess q of b at 499_999\nwork 1\n' >> full
expect_refusal 'the invoices would have more than 1,000,000 rows' --invoices full

# A close that looked at every tenant would take minutes here.
awk 'BEGIN {
  print "period 20_000\nprice 7 per 1_000"
  print "server db\non insert\nwork 7_000\nwrite 2"
  for (t = 0; t < 100000; t++) {
    print "tenant t" t "\nprocess p" t " of t" t " at " t * 20000
    print "work 50\nsend db.insert\nread"
  }
  print "packets 1_000 to 23 every 700_001"
}' > in

"$PROGRAM" in | tr -d , > statement
"$PROGRAM" --invoices in > invoices
awk '
  function check(holds, what) { if (!holds) { print "wrong " what ": " $0; failed = 1 } }
  FILENAME == "invoices" {
    if (FNR == 1) next
    split($0, cell, ",")
    if (cell[2] == "busy cycles") {
      check(used == cell[8] + held_before, "balance")
      held_before = held
      used = 0
      next
    }
    used += cell[8]
    if (cell[2] == "held at close") held = cell[8]
    sub(/\./, "", cell[10])
    for (at = 3; at <= 10; at++) sum[cell[2], at] += cell[at]
    next
  }
  NF == 0 { exit }
  FNR > 2 {
    tenants++
    for (at = 3; at <= 9; at++) check(sum[$1, at] == $(at - 1), "column")
    check(sum[$1, 10] == int($7 * 7 / 1000), "amount")
  }
  END {
    check(tenants == 100000 && held == 0, "ending")
    exit failed
  }' invoices statement
