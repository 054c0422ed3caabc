// These tests run the real main on a simulated machine.
import server/scenarios { CommandResult, run_command, start_command }

pub const small = "set switch 5\ntenant ann\nprocess job of ann at 20\n  work 95"

pub fn with_tool(scene: fn()) {
  scenarios.run(main, autostart: false, files: [("in", "{small}\n")], scene)
}

// Gives the tool a workload on standard input, with its last line ended.
pub fn run_lines(options: Str, lines: Str) -> CommandResult {
  run_command(options, input: "{lines}\n")
}

pub fn expect_statement(lines: Str, statement: Str) {
  with_tool(() => {
    expect run_lines("", lines) == CommandResult { exit_code: 0, stdout: "{statement}\n" }
  })
}

const heading =
  "period,payer,own work,in servers,switches,interrupts,flushes,total,after exit,amount"

fn expect_invoices(lines: Str, rows: Str) {
  with_tool(() => {
    expect run_lines("--invoices", lines)
      == CommandResult { exit_code: 0, stdout: "{heading}\n{rows}\n" }
  })
}

test "prints the statement for a file or for standard input" with scenarios {
  with_tool(() => {
    outcome = run_command("in")
    expect outcome.exit_code == 0 and outcome.stderr == ""
    expect outcome.stdout.contains("\nThe machine was busy for 100 cycles, and idle for 20.\n")
    expect run_lines("", small) == outcome
    expect run_lines("-", small) == outcome
  })
}

test "a file that's missing ends the tool with 2" with scenarios {
  with_tool(() => {
    expect run_command("x")
      == CommandResult { exit_code: 2, stderr: "whocaused: \"x\": no such file or folder\n" }
  })
}

test "--help prints the usage" with scenarios {
  with_tool(() => { expect run_command("--help").stdout.contains("usage") })
}

test "a carriage return ends the last line too" with scenarios {
  input = "price 1 per 100\rtenant a\rprocess p of a\rwork 10_000\r"
  with_tool(() => {
    expect run_command("--invoices", input).stdout.lines()[1] == "1,a,10000,0,1500,0,0,11500,0,1.15"
  })
}

test "a reader that goes away ends the tool with 141" with scenarios {
  with_tool(() => {
    process = start_command("in")
    process.close_output()
    expect process.wait_for_exit(1m) == 141
  })
}

test "a step or a switch that crosses a close is divided there" with scenarios {
  workload = """
    period 5_000
    price 100 per 1_000
    tenant a
    tenant b
    tenant quiet
    price 250 per 1_000 for b
    server db
      on get
        work 4_000
    process p of a
      work 1_000
      send db.get
    process q of b
      call db.get
    """
  expect_invoices(workload, """
    1,a,1300,0,1900,0,0,3200,400,3.20
    1,b,300,0,1500,0,0,1800,0,4.50
    1,declared overhead,,,,,,0,,
    1,held at close,,,,,,0,,
    1,busy cycles,,,,,,5000,,
    2,a,0,3900,1100,0,0,5000,5000,5.00
    2,declared overhead,,,,,,0,,
    2,held at close,,,,,,0,,
    2,busy cycles,,,,,,5000,,
    3,a,0,100,0,0,0,100,100,0.10
    3,b,0,4000,900,0,0,4900,0,12.25
    3,declared overhead,,,,,,0,,
    3,held at close,,,,,,0,,
    3,busy cycles,,,,,,5000,,
    4,b,0,0,600,0,0,600,0,1.50
    4,declared overhead,,,,,,0,,
    4,held at close,,,,,,0,,
    4,busy cycles,,,,,,600,,
    """)

  // The statement takes no notice of the period or the prices.
  expect_statement(workload, """
    Charges by cause
    tenant  own work  in servers  switches  interrupts  flushes  total  after exit
    a          1,300       4,000     3,000           0        0  8,300       5,500
    b            300       4,000     3,000           0        0  7,300           0
    quiet          0           0         0           0        0      0           0

    Declared overhead
    kind              cycles
    context switches       0
    timer interrupts       0
    stray packets          0

    Bill by process
    process    billed to  cycles
    [kernel]   (nobody)    6,000
    p          a           1,300
    q          b             300
    db         (nobody)    8,000
    [driver]   (nobody)        0
    [flusher]  (nobody)        0

    The two bills compared
    payer              by cause  by process  difference
    a                     8,300       1,300       7,000
    b                     7,300         300       7,000
    quiet                     0           0           0
    declared overhead         0           0           0
    billed to nobody          0      14,000     -14,000
    busy cycles          15,600      15,600           0

    The machine was busy for 15,600 cycles, and idle for 0.
    The bill by process leaves 89.7% of the busy cycles billed to nobody.
    """)
}

test "a flush is held across a close, and idle periods are left out" with scenarios {
  workload = """
    period 505_000
    price 1 per 100
    tenant a
    tenant b
    process p of a
      write 3
    process q of b
      write 4
      sleep 3_000_000
    """
  expect_invoices(workload, """
    1,a,0,0,1500,0,0,1500,0,0.15
    1,b,0,0,1500,0,0,1500,0,0.15
    1,declared overhead,,,,,,0,,
    1,held at close,,,,,,0,,
    1,busy cycles,,,,,,3000,,
    2,declared overhead,,,,,,0,,
    2,held at close,,,,,,8500,,
    2,busy cycles,,,,,,8500,,
    3,a,0,0,0,1843,10414,12257,12257,1.22
    3,b,0,0,0,2457,13886,16343,0,1.63
    3,declared overhead,,,,,,0,,
    3,held at close,,,,,,0,,
    3,busy cycles,,,,,,20100,,
    6,b,0,0,1500,0,0,1500,0,0.15
    6,declared overhead,,,,,,0,,
    6,held at close,,,,,,0,,
    6,busy cycles,,,,,,1500,,
    """)
}

test "an interrupt that's settled exactly at a close is in the closing period" with scenarios {
  workload = """
    period 2_550
    price 1 per 2_000
    tenant a
    server web
      on get
        work 3_000
    port 80 of a to web.get
    packets 1 to 80
    packets 1 to 23
    """
  expect_invoices(workload, """
    1,declared overhead,,,,,,0,,
    1,held at close,,,,,,2550,,
    1,busy cycles,,,,,,2550,,
    2,a,0,0,0,2550,0,2550,0,0.01
    2,declared overhead,,,,,,2550,,
    2,held at close,,,,,,0,,
    2,busy cycles,,,,,,2550,,
    3,a,0,1050,1500,0,0,2550,0,0.01
    3,declared overhead,,,,,,0,,
    3,held at close,,,,,,0,,
    3,busy cycles,,,,,,2550,,
    4,a,0,1950,0,0,0,1950,0,0.01
    4,declared overhead,,,,,,0,,
    4,held at close,,,,,,0,,
    4,busy cycles,,,,,,1950,,
    """)
}

test "without a period, the whole run is one, and a large amount is exact" with scenarios {
  workload = """
    tenant a
    tenant free
    price 9_000_000_000_000 per 7_000_000_000_000 for a
    price 0 per 1 for free
    process p of a
      work 5_000_000_000_000_000_000
    process q of free at 6_000_000_000_000_000_000
      work 10
    """
  expect_invoices(workload, """
    1,a,5000000000000000000,0,1500,0,0,5000000000000001500,0,64285714285714305.00
    1,free,10,0,1500,0,0,1510,0,0.00
    1,declared overhead,,,,,,0,,
    1,held at close,,,,,,0,,
    1,busy cycles,,,,,,5000000000000003010,,
    """)
}

test "two tenants that each compute for a month get their invoices promptly" with scenarios {
  workload = """
    period 7_776_000_000_000_000
    price 1 per 3_000_000_000_000
    tenant a
    tenant b
    process p of a
      work 7_776_000_000_000_000
    process q of b
      work 7_776_000_000_000_000
    """
  expect_invoices(workload, """
    1,a,3811764705900000,0,1500,0,0,3811764705901500,0,12.70
    1,b,3811764705864500,0,1500,0,0,3811764705866000,0,12.70
    1,declared overhead,,,,,,152470588232500,,
    1,held at close,,,,,,0,,
    1,busy cycles,,,,,,7776000000000000,,
    2,a,3811764705900000,0,0,0,0,3811764705900000,0,12.71
    2,b,3811764705864000,0,0,0,0,3811764705864000,0,12.71
    2,declared overhead,,,,,,152470588236000,,
    2,held at close,,,,,,0,,
    2,busy cycles,,,,,,7776000000000000,,
    3,a,152470588200000,0,0,0,0,152470588200000,0,0.51
    3,b,152470588271500,0,0,0,0,152470588271500,0,0.51
    3,declared overhead,,,,,,6098823527500,,
    3,held at close,,,,,,0,,
    3,busy cycles,,,,,,311039999999000,,
    """)
}

test "long jobs take turns among packets, requests, flushes and closes" with scenarios {
  jobs = List.filled_by(8, at => {
    n = at + 1
    "process p{n} of {["a", "b"][n % 2]} at {n * 700_000}\nwork {n * 3_000_007}"
  })

  workload = """
    period 40_000_000
    price 1 per 10_000
    tenant a
    tenant b
    server s
      on get
        work 250_000
        write 2
    port 80 of b to s.get
    {jobs.join("\n")}
    packets 9 to 80 at 50_000 every 11_000_003
    packets 4 to 23 every 29_000_000
    """
  expect_invoices(workload, """
    1,a,19900000,0,6000,0,0,19906000,0,19.90
    1,b,17766900,1000000,12000,32900,89200,18901000,0,18.90
    1,declared overhead,,,,,,751600,,
    1,held at close,,,,,,0,,
    1,busy cycles,,,,,,39558600,,
    2,a,20778572,0,0,0,0,20778572,0,20.78
    2,b,17333128,1000000,6000,30100,66900,18436128,0,18.43
    2,declared overhead,,,,,,785300,,
    2,held at close,,,,,,0,,
    2,busy cycles,,,,,,40000000,,
    3,a,19321568,0,0,0,0,19321568,0,19.32
    3,b,12900084,250000,1500,12900,44600,13209084,0,13.21
    3,declared overhead,,,,,,598300,,
    3,held at close,,,,,,0,,
    3,busy cycles,,,,,,33128952,,
    """)
}

test "a run with no busy cycle has only the heading" with scenarios {
  with_tool(() => {
    expect run_lines("--invoices", "tenant a\nprice 1 per 1")
      == CommandResult { exit_code: 0, stdout: "{heading}\n" }
  })
}

test "small amounts are put off until they reach the minimum" with scenarios {
  workload = """
    set switch 0
    period 1_000
    price 1 per 10
    minimum 50
    tenant a
    process p of a
      work 200
      sleep 800
      work 200
      sleep 800
      work 200
      sleep 800
      work 500
    """
  expect_invoices(workload, """
    1,a,200,0,0,0,0,200,0,0.00
    1,declared overhead,,,,,,0,,
    1,held at close,,,,,,0,,
    1,busy cycles,,,,,,200,,
    2,a,200,0,0,0,0,200,0,0.00
    2,declared overhead,,,,,,0,,
    2,held at close,,,,,,0,,
    2,busy cycles,,,,,,200,,
    3,a,200,0,0,0,0,200,0,0.60
    3,declared overhead,,,,,,0,,
    3,held at close,,,,,,0,,
    3,busy cycles,,,,,,200,,
    4,a,500,0,0,0,0,500,0,0.50
    4,declared overhead,,,,,,0,,
    4,held at close,,,,,,0,,
    4,busy cycles,,,,,,500,,
    """)
}

test "each tenant has its own minimum, or else the general one" with scenarios {
  workload = """
    set switch 0
    period 1_000
    price 1 per 10
    tenant a
    tenant b
    tenant c
    minimum 0 for b
    minimum 30 for c
    minimum 20
    process p of a repeat 6
      work 100
      sleep 900
    process q of b at 200 repeat 6
      work 100
      sleep 900
    process r of c at 400 repeat 6
      work 100
      sleep 900
    """
  expect_invoices(workload, """
    1,a,100,0,0,0,0,100,0,0.00
    1,b,100,0,0,0,0,100,0,0.10
    1,c,100,0,0,0,0,100,0,0.00
    1,declared overhead,,,,,,0,,
    1,held at close,,,,,,0,,
    1,busy cycles,,,,,,300,,
    2,a,100,0,0,0,0,100,0,0.20
    2,b,100,0,0,0,0,100,0,0.10
    2,c,100,0,0,0,0,100,0,0.00
    2,declared overhead,,,,,,0,,
    2,held at close,,,,,,0,,
    2,busy cycles,,,,,,300,,
    3,a,100,0,0,0,0,100,0,0.00
    3,b,100,0,0,0,0,100,0,0.10
    3,c,100,0,0,0,0,100,0,0.30
    3,declared overhead,,,,,,0,,
    3,held at close,,,,,,0,,
    3,busy cycles,,,,,,300,,
    4,a,100,0,0,0,0,100,0,0.20
    4,b,100,0,0,0,0,100,0,0.10
    4,c,100,0,0,0,0,100,0,0.00
    4,declared overhead,,,,,,0,,
    4,held at close,,,,,,0,,
    4,busy cycles,,,,,,300,,
    5,a,100,0,0,0,0,100,0,0.00
    5,b,100,0,0,0,0,100,0,0.10
    5,c,100,0,0,0,0,100,0,0.00
    5,declared overhead,,,,,,0,,
    5,held at close,,,,,,0,,
    5,busy cycles,,,,,,300,,
    6,a,100,0,0,0,0,100,0,0.20
    6,b,100,0,0,0,0,100,0,0.10
    6,c,100,0,0,0,0,100,0,0.30
    6,declared overhead,,,,,,0,,
    6,held at close,,,,,,0,,
    6,busy cycles,,,,,,300,,
    """)
}

test "fractions of a cent carry through a minimum, and a name is printed as it is" with scenarios {
  workload = """
    set switch 0
    period 100
    price 1 per 60
    tenant 007
    tenant quiet
    minimum 4 for 007
    minimum 1_000 for quiet
    process p of 007
      work 600
    """
  expect_invoices(workload, """
    1,007,100,0,0,0,0,100,0,0.00
    1,declared overhead,,,,,,0,,
    1,held at close,,,,,,0,,
    1,busy cycles,,,,,,100,,
    2,007,100,0,0,0,0,100,0,0.00
    2,declared overhead,,,,,,0,,
    2,held at close,,,,,,0,,
    2,busy cycles,,,,,,100,,
    3,007,100,0,0,0,0,100,0,0.05
    3,declared overhead,,,,,,0,,
    3,held at close,,,,,,0,,
    3,busy cycles,,,,,,100,,
    4,007,100,0,0,0,0,100,0,0.00
    4,declared overhead,,,,,,0,,
    4,held at close,,,,,,0,,
    4,busy cycles,,,,,,100,,
    5,007,100,0,0,0,0,100,0,0.00
    5,declared overhead,,,,,,0,,
    5,held at close,,,,,,0,,
    5,busy cycles,,,,,,100,,
    6,007,100,0,0,0,0,100,0,0.05
    6,declared overhead,,,,,,0,,
    6,held at close,,,,,,0,,
    6,busy cycles,,,,,,100,,
    """)
}

test "what's put off waits through a period with no row" with scenarios {
  workload = """
    period 505_000
    price 1 per 100
    minimum 100
    tenant ann
    tenant bob
    price 3 per 200 for bob
    process import of ann
      write 3
    process report of bob
      work 1_000
      write 4
      sleep 1_300_000
    """
  expect_invoices(workload, """
    1,ann,0,0,1500,0,0,1500,0,0.00
    1,bob,1000,0,1500,0,0,2500,0,0.00
    1,declared overhead,,,,,,0,,
    1,held at close,,,,,,0,,
    1,busy cycles,,,,,,4000,,
    2,declared overhead,,,,,,0,,
    2,held at close,,,,,,8500,,
    2,busy cycles,,,,,,8500,,
    3,ann,0,0,0,1843,10414,12257,12257,1.37
    3,bob,0,0,1500,2457,13886,17843,0,3.05
    3,declared overhead,,,,,,0,,
    3,held at close,,,,,,0,,
    3,busy cycles,,,,,,21600,,
    """)

  // The statement takes no notice of the minimum.
  expect_statement(workload, """
    Charges by cause
    tenant  own work  in servers  switches  interrupts  flushes   total  after exit
    ann            0           0     1,500       1,843   10,414  13,757      12,257
    bob        1,000           0     3,000       2,457   13,886  20,343           0

    Declared overhead
    kind              cycles
    context switches       0
    timer interrupts       0
    stray packets          0

    Bill by process
    process    billed to  cycles
    [kernel]   (nobody)    9,500
    import     ann             0
    report     bob         1,000
    [driver]   (nobody)      800
    [flusher]  (nobody)   22,800

    The two bills compared
    payer              by cause  by process  difference
    ann                  13,757           0      13,757
    bob                  20,343       1,000      19,343
    declared overhead         0           0           0
    billed to nobody          0      33,100     -33,100
    busy cycles          34,100      34,100           0

    The machine was busy for 34,100 cycles, and idle for 1,271,400.
    The bill by process leaves 97.1% of the busy cycles billed to nobody.
    """)
}

test "the largest minimum can be reached" with scenarios {
  workload = """
    set switch 0
    period 1
    price 9223372036854775807 per 3
    minimum 9223372036854775807
    tenant a
    process p of a
      work 3
    """
  expect_invoices(workload, """
    1,a,1,0,0,0,0,1,0,0.00
    1,declared overhead,,,,,,0,,
    1,held at close,,,,,,0,,
    1,busy cycles,,,,,,1,,
    2,a,1,0,0,0,0,1,0,0.00
    2,declared overhead,,,,,,0,,
    2,held at close,,,,,,0,,
    2,busy cycles,,,,,,1,,
    3,a,1,0,0,0,0,1,0,92233720368547758.07
    3,declared overhead,,,,,,0,,
    3,held at close,,,,,,0,,
    3,busy cycles,,,,,,1,,
    """)
}

test "a tenant's last row has all that it owes, though the run goes on" with scenarios {
  workload = """
    set switch 0
    period 1_000
    price 1 per 10
    minimum 50
    tenant -A1
    tenant b
    process p of -A1 repeat 2
      work 200
      sleep 800
    process q of b at 2_000
      work 70
    """
  expect_invoices(workload, """
    1,-A1,200,0,0,0,0,200,0,0.00
    1,declared overhead,,,,,,0,,
    1,held at close,,,,,,0,,
    1,busy cycles,,,,,,200,,
    2,-A1,200,0,0,0,0,200,0,0.40
    2,declared overhead,,,,,,0,,
    2,held at close,,,,,,0,,
    2,busy cycles,,,,,,200,,
    3,b,70,0,0,0,0,70,0,0.07
    3,declared overhead,,,,,,0,,
    3,held at close,,,,,,0,,
    3,busy cycles,,,,,,70,,
    """)
}
