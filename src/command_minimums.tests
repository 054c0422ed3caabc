// Whole invoices that have minimums, as the command prints them.
import server/scenarios
import ./main { expect_invoices, expect_statement }

test "small amounts are put off until they reach the minimum" with scenarios {
  workload = """
    set switch 0
    period 1_000
    price 1 per 10
    minimum 50
    tenant a
    process p of a
      work 200
      sleep 800
      work 200
      sleep 800
      work 200
      sleep 800
      work 500
    """
  expect_invoices(workload, """
    1,a,200,0,0,0,0,200,0,0.00
    1,declared overhead,,,,,,0,,
    1,held at close,,,,,,0,,
    1,busy cycles,,,,,,200,,
    2,a,200,0,0,0,0,200,0,0.00
    2,declared overhead,,,,,,0,,
    2,held at close,,,,,,0,,
    2,busy cycles,,,,,,200,,
    3,a,200,0,0,0,0,200,0,0.60
    3,declared overhead,,,,,,0,,
    3,held at close,,,,,,0,,
    3,busy cycles,,,,,,200,,
    4,a,500,0,0,0,0,500,0,0.50
    4,declared overhead,,,,,,0,,
    4,held at close,,,,,,0,,
    4,busy cycles,,,,,,500,,
    """)
}

test "each tenant has its own minimum, or else the general one" with scenarios {
  workload = """
    set switch 0
    period 1_000
    price 1 per 10
    tenant a
    tenant b
    tenant c
    minimum 0 for b
    minimum 30 for c
    minimum 20
    process p of a repeat 6
      work 100
      sleep 900
    process q of b at 200 repeat 6
      work 100
      sleep 900
    process r of c at 400 repeat 6
      work 100
      sleep 900
    """
  expect_invoices(workload, """
    1,a,100,0,0,0,0,100,0,0.00
    1,b,100,0,0,0,0,100,0,0.10
    1,c,100,0,0,0,0,100,0,0.00
    1,declared overhead,,,,,,0,,
    1,held at close,,,,,,0,,
    1,busy cycles,,,,,,300,,
    2,a,100,0,0,0,0,100,0,0.20
    2,b,100,0,0,0,0,100,0,0.10
    2,c,100,0,0,0,0,100,0,0.00
    2,declared overhead,,,,,,0,,
    2,held at close,,,,,,0,,
    2,busy cycles,,,,,,300,,
    3,a,100,0,0,0,0,100,0,0.00
    3,b,100,0,0,0,0,100,0,0.10
    3,c,100,0,0,0,0,100,0,0.30
    3,declared overhead,,,,,,0,,
    3,held at close,,,,,,0,,
    3,busy cycles,,,,,,300,,
    4,a,100,0,0,0,0,100,0,0.20
    4,b,100,0,0,0,0,100,0,0.10
    4,c,100,0,0,0,0,100,0,0.00
    4,declared overhead,,,,,,0,,
    4,held at close,,,,,,0,,
    4,busy cycles,,,,,,300,,
    5,a,100,0,0,0,0,100,0,0.00
    5,b,100,0,0,0,0,100,0,0.10
    5,c,100,0,0,0,0,100,0,0.00
    5,declared overhead,,,,,,0,,
    5,held at close,,,,,,0,,
    5,busy cycles,,,,,,300,,
    6,a,100,0,0,0,0,100,0,0.20
    6,b,100,0,0,0,0,100,0,0.10
    6,c,100,0,0,0,0,100,0,0.30
    6,declared overhead,,,,,,0,,
    6,held at close,,,,,,0,,
    6,busy cycles,,,,,,300,,
    """)
}

test "fractions of a cent carry through a minimum, and a name is printed as it is" with scenarios {
  workload = """
    set switch 0
    period 100
    price 1 per 60
    tenant 007
    tenant quiet
    minimum 4 for 007
    minimum 1_000 for quiet
    process p of 007
      work 600
    """
  expect_invoices(workload, """
    1,007,100,0,0,0,0,100,0,0.00
    1,declared overhead,,,,,,0,,
    1,held at close,,,,,,0,,
    1,busy cycles,,,,,,100,,
    2,007,100,0,0,0,0,100,0,0.00
    2,declared overhead,,,,,,0,,
    2,held at close,,,,,,0,,
    2,busy cycles,,,,,,100,,
    3,007,100,0,0,0,0,100,0,0.05
    3,declared overhead,,,,,,0,,
    3,held at close,,,,,,0,,
    3,busy cycles,,,,,,100,,
    4,007,100,0,0,0,0,100,0,0.00
    4,declared overhead,,,,,,0,,
    4,held at close,,,,,,0,,
    4,busy cycles,,,,,,100,,
    5,007,100,0,0,0,0,100,0,0.00
    5,declared overhead,,,,,,0,,
    5,held at close,,,,,,0,,
    5,busy cycles,,,,,,100,,
    6,007,100,0,0,0,0,100,0,0.05
    6,declared overhead,,,,,,0,,
    6,held at close,,,,,,0,,
    6,busy cycles,,,,,,100,,
    """)
}

test "what's put off waits through a period with no row" with scenarios {
  workload = """
    period 505_000
    price 1 per 100
    minimum 100
    tenant ann
    tenant bob
    price 3 per 200 for bob
    process import of ann
      write 3
    process report of bob
      work 1_000
      write 4
      sleep 1_300_000
    """
  expect_invoices(workload, """
    1,ann,0,0,1500,0,0,1500,0,0.00
    1,bob,1000,0,1500,0,0,2500,0,0.00
    1,declared overhead,,,,,,0,,
    1,held at close,,,,,,0,,
    1,busy cycles,,,,,,4000,,
    2,declared overhead,,,,,,0,,
    2,held at close,,,,,,8500,,
    2,busy cycles,,,,,,8500,,
    3,ann,0,0,0,1843,10414,12257,12257,1.37
    3,bob,0,0,1500,2457,13886,17843,0,3.05
    3,declared overhead,,,,,,0,,
    3,held at close,,,,,,0,,
    3,busy cycles,,,,,,21600,,
    """)

  // The statement takes no notice of the minimum.
  expect_statement(workload, """
    Charges by cause
    tenant  own work  in servers  switches  interrupts  flushes   total  after exit
    ann            0           0     1,500       1,843   10,414  13,757      12,257
    bob        1,000           0     3,000       2,457   13,886  20,343           0

    Declared overhead
    kind              cycles
    context switches       0
    timer interrupts       0
    stray packets          0

    Bill by process
    process    billed to  cycles
    [kernel]   (nobody)    9,500
    import     ann             0
    report     bob         1,000
    [driver]   (nobody)      800
    [flusher]  (nobody)   22,800

    The two bills compared
    payer              by cause  by process  difference
    ann                  13,757           0      13,757
    bob                  20,343       1,000      19,343
    declared overhead         0           0           0
    billed to nobody          0      33,100     -33,100
    busy cycles          34,100      34,100           0

    The machine was busy for 34,100 cycles, and idle for 1,271,400.
    The bill by process leaves 97.1% of the busy cycles billed to nobody.
    """)
}

test "the largest minimum can be reached" with scenarios {
  workload = """
    set switch 0
    period 1
    price 9223372036854775807 per 3
    minimum 9223372036854775807
    tenant a
    process p of a
      work 3
    """
  expect_invoices(workload, """
    1,a,1,0,0,0,0,1,0,0.00
    1,declared overhead,,,,,,0,,
    1,held at close,,,,,,0,,
    1,busy cycles,,,,,,1,,
    2,a,1,0,0,0,0,1,0,0.00
    2,declared overhead,,,,,,0,,
    2,held at close,,,,,,0,,
    2,busy cycles,,,,,,1,,
    3,a,1,0,0,0,0,1,0,92233720368547758.07
    3,declared overhead,,,,,,0,,
    3,held at close,,,,,,0,,
    3,busy cycles,,,,,,1,,
    """)
}

test "a tenant's last row has all that it owes, though the run goes on" with scenarios {
  workload = """
    set switch 0
    period 1_000
    price 1 per 10
    minimum 50
    tenant -A1
    tenant b
    process p of -A1 repeat 2
      work 200
      sleep 800
    process q of b at 2_000
      work 70
    """
  expect_invoices(workload, """
    1,-A1,200,0,0,0,0,200,0,0.00
    1,declared overhead,,,,,,0,,
    1,held at close,,,,,,0,,
    1,busy cycles,,,,,,200,,
    2,-A1,200,0,0,0,0,200,0,0.40
    2,declared overhead,,,,,,0,,
    2,held at close,,,,,,0,,
    2,busy cycles,,,,,,200,,
    3,b,70,0,0,0,0,70,0,0.07
    3,declared overhead,,,,,,0,,
    3,held at close,,,,,,0,,
    3,busy cycles,,,,,,70,,
    """)
}

test "a last row under the minimum is invoiced, though an idle period follows" with scenarios {
  workload = """
    set switch 0
    period 1_000
    price 1 per 10
    minimum 50
    tenant a
    tenant b
    process p of a repeat 2 at 100
      work 200
      sleep 800
    process q of b at 3_000
      work 70
    """
  expect_invoices(workload, """
    1,a,200,0,0,0,0,200,0,0.00
    1,declared overhead,,,,,,0,,
    1,held at close,,,,,,0,,
    1,busy cycles,,,,,,200,,
    2,a,200,0,0,0,0,200,0,0.40
    2,declared overhead,,,,,,0,,
    2,held at close,,,,,,0,,
    2,busy cycles,,,,,,200,,
    4,b,70,0,0,0,0,70,0,0.07
    4,declared overhead,,,,,,0,,
    4,held at close,,,,,,0,,
    4,busy cycles,,,,,,70,,
    """)
}
