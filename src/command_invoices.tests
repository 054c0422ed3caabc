// Whole invoices, as the command prints them.
import server/scenarios { CommandResult }
import ./main { expect_invoices, expect_statement, heading, run_lines, with_tool }

test "a step or a switch that crosses a close is divided there" with scenarios {
  workload = """
    period 5_000
    price 100 per 1_000
    tenant a
    tenant b
    tenant quiet
    price 250 per 1_000 for b
    server db
      on get
        work 4_000
    process p of a
      work 1_000
      send db.get
    process q of b
      call db.get
    """
  expect_invoices(workload, """
    1,a,1300,0,1900,0,0,3200,400,3.20
    1,b,300,0,1500,0,0,1800,0,4.50
    1,declared overhead,,,,,,0,,
    1,held at close,,,,,,0,,
    1,busy cycles,,,,,,5000,,
    2,a,0,3900,1100,0,0,5000,5000,5.00
    2,declared overhead,,,,,,0,,
    2,held at close,,,,,,0,,
    2,busy cycles,,,,,,5000,,
    3,a,0,100,0,0,0,100,100,0.10
    3,b,0,4000,900,0,0,4900,0,12.25
    3,declared overhead,,,,,,0,,
    3,held at close,,,,,,0,,
    3,busy cycles,,,,,,5000,,
    4,b,0,0,600,0,0,600,0,1.50
    4,declared overhead,,,,,,0,,
    4,held at close,,,,,,0,,
    4,busy cycles,,,,,,600,,
    """)

  // The statement takes no notice of the period or the prices.
  expect_statement(workload, """
    Charges by cause
    tenant  own work  in servers  switches  interrupts  flushes  total  after exit
    a          1,300       4,000     3,000           0        0  8,300       5,500
    b            300       4,000     3,000           0        0  7,300           0
    quiet          0           0         0           0        0      0           0

    Declared overhead
    kind              cycles
    context switches       0
    timer interrupts       0
    stray packets          0

    Bill by process
    process    billed to  cycles
    [kernel]   (nobody)    6,000
    p          a           1,300
    q          b             300
    db         (nobody)    8,000
    [driver]   (nobody)        0
    [flusher]  (nobody)        0

    The two bills compared
    payer              by cause  by process  difference
    a                     8,300       1,300       7,000
    b                     7,300         300       7,000
    quiet                     0           0           0
    declared overhead         0           0           0
    billed to nobody          0      14,000     -14,000
    busy cycles          15,600      15,600           0

    The machine was busy for 15,600 cycles, and idle for 0.
    The bill by process leaves 89.7% of the busy cycles billed to nobody.
    """)
}

test "a flush is held across a close, and idle periods are left out" with scenarios {
  workload = """
    period 505_000
    price 1 per 100
    tenant a
    tenant b
    process p of a
      write 3
    process q of b
      write 4
      sleep 3_000_000
    """
  expect_invoices(workload, """
    1,a,0,0,1500,0,0,1500,0,0.15
    1,b,0,0,1500,0,0,1500,0,0.15
    1,declared overhead,,,,,,0,,
    1,held at close,,,,,,0,,
    1,busy cycles,,,,,,3000,,
    2,declared overhead,,,,,,0,,
    2,held at close,,,,,,8500,,
    2,busy cycles,,,,,,8500,,
    3,a,0,0,0,1843,10414,12257,12257,1.22
    3,b,0,0,0,2457,13886,16343,0,1.63
    3,declared overhead,,,,,,0,,
    3,held at close,,,,,,0,,
    3,busy cycles,,,,,,20100,,
    6,b,0,0,1500,0,0,1500,0,0.15
    6,declared overhead,,,,,,0,,
    6,held at close,,,,,,0,,
    6,busy cycles,,,,,,1500,,
    """)
}

test "an interrupt that's settled exactly at a close is in the closing period" with scenarios {
  workload = """
    period 2_550
    price 1 per 2_000
    tenant a
    server web
      on get
        work 3_000
    port 80 of a to web.get
    packets 1 to 80
    packets 1 to 23
    """
  expect_invoices(workload, """
    1,declared overhead,,,,,,0,,
    1,held at close,,,,,,2550,,
    1,busy cycles,,,,,,2550,,
    2,a,0,0,0,2550,0,2550,0,0.01
    2,declared overhead,,,,,,2550,,
    2,held at close,,,,,,0,,
    2,busy cycles,,,,,,2550,,
    3,a,0,1050,1500,0,0,2550,0,0.01
    3,declared overhead,,,,,,0,,
    3,held at close,,,,,,0,,
    3,busy cycles,,,,,,2550,,
    4,a,0,1950,0,0,0,1950,0,0.01
    4,declared overhead,,,,,,0,,
    4,held at close,,,,,,0,,
    4,busy cycles,,,,,,1950,,
    """)
}

test "without a period, the whole run is one, and a large amount is exact" with scenarios {
  workload = """
    tenant a
    tenant free
    price 9_000_000_000_000 per 7_000_000_000_000 for a
    price 0 per 1 for free
    process p of a
      work 5_000_000_000_000_000_000
    process q of free at 6_000_000_000_000_000_000
      work 10
    """
  expect_invoices(workload, """
    1,a,5000000000000000000,0,1500,0,0,5000000000000001500,0,64285714285714305.00
    1,free,10,0,1500,0,0,1510,0,0.00
    1,declared overhead,,,,,,0,,
    1,held at close,,,,,,0,,
    1,busy cycles,,,,,,5000000000000003010,,
    """)
}

test "a run with no busy cycle has only the heading" with scenarios {
  with_tool(() => {
    expect run_lines("--invoices", "tenant a\nprice 1 per 1")
      == CommandResult { exit_code: 0, stdout: "{heading}\n" }
  })
}
