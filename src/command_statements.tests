// Whole statements, as the command prints them.
import server/scenarios { CommandResult, run_command, write_file }
import ./main { expect_statement, with_tool }

test "a tenant that only yields pays for the whole machine" with scenarios {
  workload = """
    tenant a
    process p of a repeat 1_000
      sleep 0
    process q of a repeat 1_000
      sleep 0
    """
  expect_statement(workload, """
    Charges by cause
    tenant  own work  in servers   switches  interrupts  flushes      total  after exit
    a              0           0  3,003,000           0        0  3,003,000           0

    Declared overhead
    kind              cycles
    context switches       0
    timer interrupts       0
    stray packets          0

    Bill by process
    process    billed to     cycles
    [kernel]   (nobody)   3,003,000
    p          a                  0
    q          a                  0
    [driver]   (nobody)           0
    [flusher]  (nobody)           0

    The two bills compared
    payer               by cause  by process  difference
    a                  3,003,000           0   3,003,000
    declared overhead          0           0           0
    billed to nobody           0   3,003,000  -3,003,000
    busy cycles        3,003,000   3,003,000           0

    The machine was busy for 3,003,000 cycles, and idle for 0.
    The bill by process leaves 100.0% of the busy cycles billed to nobody.
    """)
}

test "a switch to a server is paid for by the request that it begins" with scenarios {
  workload = """
    tenant a
    tenant b
    tenant quiet
    server db
      on get
        work 700
    process p of a
      send db.get
    process q of b
      call db.get
    """
  expect_statement(workload, """
    Charges by cause
    tenant  own work  in servers  switches  interrupts  flushes  total  after exit
    a            300         700     3,000           0        0  4,000       2,200
    b            300         700     3,000           0        0  4,000           0
    quiet          0           0         0           0        0      0           0

    Declared overhead
    kind              cycles
    context switches       0
    timer interrupts       0
    stray packets          0

    Bill by process
    process    billed to  cycles
    [kernel]   (nobody)    6,000
    p          a             300
    q          b             300
    db         (nobody)    1,400
    [driver]   (nobody)        0
    [flusher]  (nobody)        0

    The two bills compared
    payer              by cause  by process  difference
    a                     4,000         300       3,700
    b                     4,000         300       3,700
    quiet                     0           0           0
    declared overhead         0           0           0
    billed to nobody          0       7,400      -7,400
    busy cycles           8,000       8,000           0

    The machine was busy for 8,000 cycles, and idle for 0.
    The bill by process leaves 92.5% of the busy cycles billed to nobody.
    """)
}

test "a switch back after the timer is overhead, but a first turn's isn't" with scenarios {
  workload = """
    tenant a
    tenant b
    process p of a
      work 150_000
    process q of b
      work 150_000
    """
  expect_statement(workload, """
    Charges by cause
    tenant  own work  in servers  switches  interrupts  flushes    total  after exit
    a        150,000           0     1,500           0        0  151,500           0
    b        150,000           0     1,500           0        0  151,500           0

    Declared overhead
    kind              cycles
    context switches   3,000
    timer interrupts   1,000
    stray packets          0

    Bill by process
    process    billed to   cycles
    [kernel]   (nobody)     6,000
    p          a          150,500
    q          b          150,500
    [driver]   (nobody)         0
    [flusher]  (nobody)         0

    The two bills compared
    payer              by cause  by process  difference
    a                   151,500     150,500       1,000
    b                   151,500     150,500       1,000
    declared overhead     4,000           0       4,000
    billed to nobody          0       6,000      -6,000
    busy cycles         307,000     307,000           0

    The machine was busy for 307,000 cycles, and idle for 0.
    The bill by process leaves 2.0% of the busy cycles billed to nobody.
    """)
}

test "a switch to the flusher or the driver is split with its batch" with scenarios {
  workload = """
    tenant a
    tenant b
    process p of a
      write 3
    process q of b
      write 4
      sleep 2_000_000
    """
  expect_statement(workload, """
    Charges by cause
    tenant  own work  in servers  switches  interrupts  flushes   total  after exit
    a              0           0     1,500       1,843   10,414  13,757      12,257
    b              0           0     3,000       2,457   13,886  19,343           0

    Declared overhead
    kind              cycles
    context switches       0
    timer interrupts       0
    stray packets          0

    Bill by process
    process    billed to  cycles
    [kernel]   (nobody)    9,500
    p          a               0
    q          b               0
    [driver]   (nobody)      800
    [flusher]  (nobody)   22,800

    The two bills compared
    payer              by cause  by process  difference
    a                    13,757           0      13,757
    b                    19,343           0      19,343
    declared overhead         0           0           0
    billed to nobody          0      33,100     -33,100
    busy cycles          33,100      33,100           0

    The machine was busy for 33,100 cycles, and idle for 1,971,400.
    The bill by process leaves 100.0% of the busy cycles billed to nobody.
    """)
}

test "a stray packet takes its share of the switch to the driver" with scenarios {
  workload = """
    tenant a
    tenant b
    server web
      on get
        work 1_000
      on load
        read
    port 80 of a to web.get
    port 81 of b to web.load
    packets 1 to 80
    packets 1 to 81
    packets 1 to 23
    """
  expect_statement(workload, """
    Charges by cause
    tenant  own work  in servers  switches  interrupts  flushes  total  after exit
    a              0       1,000     1,500       1,967        0  4,467           0
    b              0           0     1,500       6,267        0  7,767           0

    Declared overhead
    kind              cycles
    context switches       0
    timer interrupts       0
    stray packets      1,966

    Bill by process
    process    billed to  cycles
    [kernel]   (nobody)   10,000
    web        (nobody)    1,000
    [driver]   (nobody)    3,200
    [flusher]  (nobody)        0

    The two bills compared
    payer              by cause  by process  difference
    a                     4,467           0       4,467
    b                     7,767           0       7,767
    declared overhead     1,966           0       1,966
    billed to nobody          0      14,200     -14,200
    busy cycles          14,200      14,200           0

    The machine was busy for 14,200 cycles, and idle for 200,000.
    The bill by process leaves 100.0% of the busy cycles billed to nobody.
    """)
}

test "a tag goes through two servers to the disk, after its sender exits" with scenarios {
  workload = """
    tenant a
    tenant b
    server db
      on get
        work 700
        read
    server web
      on page
        work 40
        call db.get
    process p of a
      send web.page
    process q of b at 1_000_000
      call db.get
    """
  statement = """
    Charges by cause
    tenant  own work  in servers  switches  interrupts  flushes   total  after exit
    a            300       1,040     7,500       4,300        0  13,140      11,340
    b            300         700     6,000       4,300        0  11,300           0

    Declared overhead
    kind              cycles
    context switches       0
    timer interrupts       0
    stray packets          0

    Bill by process
    process    billed to  cycles
    [kernel]   (nobody)   20,500
    p          a             300
    q          b             300
    db         (nobody)    1,400
    web        (nobody)      340
    [driver]   (nobody)    1,600
    [flusher]  (nobody)        0

    The two bills compared
    payer              by cause  by process  difference
    a                    13,140         300      12,840
    b                    11,300         300      11,000
    declared overhead         0           0           0
    billed to nobody          0      23,840     -23,840
    busy cycles          24,440      24,440           0

    The machine was busy for 24,440 cycles, and idle for 1,186,860.
    The bill by process leaves 97.5% of the busy cycles billed to nobody.
    """
  with_tool(() => {
    write_file("host.txt", "{workload}\n")
    expect run_command("host.txt") == CommandResult { exit_code: 0, stdout: "{statement}\n" }
  })
}

test "a flush's spare cycle goes to its first writer, in a workload from Windows" with scenarios {
  input = "\u{feff}tenant a\r\ntenant b\r\ntenant c\r\nset flush 20_001\r\n"
    + "process r of c\r\n\twrite 1 # first\r\n"
    + "process q of b\r\n\twrite 1\r\n"
    + "process p of a\r\n\twrite 1\r\n"
  statement = """
    Charges by cause
    tenant  own work  in servers  switches  interrupts  flushes   total  after exit
    a              0           0     1,500       1,433    7,567  10,500       9,000
    b              0           0     1,500       1,433    7,567  10,500       9,000
    c              0           0     1,500       1,434    7,567  10,501       9,001

    Declared overhead
    kind              cycles
    context switches       0
    timer interrupts       0
    stray packets          0

    Bill by process
    process    billed to  cycles
    [kernel]   (nobody)    9,500
    r          c               0
    q          b               0
    p          a               0
    [driver]   (nobody)      800
    [flusher]  (nobody)   21,201

    The two bills compared
    payer              by cause  by process  difference
    a                    10,500           0      10,500
    b                    10,500           0      10,500
    c                    10,501           0      10,501
    declared overhead         0           0           0
    billed to nobody          0      31,501     -31,501
    busy cycles          31,501      31,501           0

    The machine was busy for 31,501 cycles, and idle for 1,197,000.
    The bill by process leaves 100.0% of the busy cycles billed to nobody.
    """
  with_tool(() => {
    expect run_command("-", input) == CommandResult { exit_code: 0, stdout: "{statement}\n" }
  })
}
