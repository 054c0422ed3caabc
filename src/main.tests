// These tests run the real main on a simulated machine, and try its input, output and options. The
// command_*.tests files use the same helpers.
import server/scenarios { CommandResult, run_command, start_command }

pub const small = "set switch 5\ntenant ann\nprocess job of ann at 20\n  work 95"

pub fn with_tool(scene: fn()) {
  scenarios.run(main, autostart: false, files: [("in", "{small}\n")], scene)
}

// Gives the tool a workload on standard input, with its last line ended.
pub fn run_lines(options: Str, lines: Str) -> CommandResult {
  run_command(options, input: "{lines}\n")
}

pub fn expect_statement(lines: Str, statement: Str) {
  with_tool(() => {
    expect run_lines("", lines) == CommandResult { exit_code: 0, stdout: "{statement}\n" }
  })
}

pub const heading =
  "period,payer,own work,in servers,switches,interrupts,flushes,total,after exit,amount"

pub fn expect_invoices(lines: Str, rows: Str) {
  with_tool(() => {
    expect run_lines("--invoices", lines)
      == CommandResult { exit_code: 0, stdout: "{heading}\n{rows}\n" }
  })
}

test "prints the statement for a file or for standard input" with scenarios {
  with_tool(() => {
    outcome = run_command("in")
    expect outcome.exit_code == 0 and outcome.stderr == ""
    expect outcome.stdout.contains("\nThe machine was busy for 100 cycles, and idle for 20.\n")
    expect run_lines("", small) == outcome
    expect run_lines("-", small) == outcome
  })
}

test "a file that's missing ends the tool with 2" with scenarios {
  with_tool(() => {
    expect run_command("x")
      == CommandResult { exit_code: 2, stderr: "whocaused: \"x\": no such file or folder\n" }
  })
}

test "--help prints the usage" with scenarios {
  with_tool(() => { expect run_command("--help").stdout.contains("usage") })
}

test "a carriage return ends the last line too" with scenarios {
  input = "price 1 per 100\rtenant a\rprocess p of a\rwork 10_000\r"
  with_tool(() => {
    expect run_command("--invoices", input).stdout.lines()[1] == "1,a,10000,0,1500,0,0,11500,0,1.15"
  })
}

test "a reader that goes away ends the tool with 141" with scenarios {
  with_tool(() => {
    process = start_command("in")
    process.close_output()
    expect process.wait_for_exit(1m) == 141
  })
}

test "two tenants that each compute for a month get their invoices promptly" with scenarios {
  workload = """
    period 7_776_000_000_000_000
    price 1 per 3_000_000_000_000
    tenant a
    tenant b
    process p of a
      work 7_776_000_000_000_000
    process q of b
      work 7_776_000_000_000_000
    """
  expect_invoices(workload, """
    1,a,3811764705900000,0,1500,0,0,3811764705901500,0,12.70
    1,b,3811764705864500,0,1500,0,0,3811764705866000,0,12.70
    1,declared overhead,,,,,,152470588232500,,
    1,held at close,,,,,,0,,
    1,busy cycles,,,,,,7776000000000000,,
    2,a,3811764705900000,0,0,0,0,3811764705900000,0,12.71
    2,b,3811764705864000,0,0,0,0,3811764705864000,0,12.71
    2,declared overhead,,,,,,152470588236000,,
    2,held at close,,,,,,0,,
    2,busy cycles,,,,,,7776000000000000,,
    3,a,152470588200000,0,0,0,0,152470588200000,0,0.51
    3,b,152470588271500,0,0,0,0,152470588271500,0,0.51
    3,declared overhead,,,,,,6098823527500,,
    3,held at close,,,,,,0,,
    3,busy cycles,,,,,,311039999999000,,
    """)
}

test "long jobs take turns among packets, requests, flushes and closes" with scenarios {
  jobs = List.filled_by(8, at => {
    n = at + 1
    "process p{n} of {["a", "b"][n % 2]} at {n * 700_000}\nwork {n * 3_000_007}"
  })

  workload = """
    period 40_000_000
    price 1 per 10_000
    tenant a
    tenant b
    server s
      on get
        work 250_000
        write 2
    port 80 of b to s.get
    {jobs.join("\n")}
    packets 9 to 80 at 50_000 every 11_000_003
    packets 4 to 23 every 29_000_000
    """
  expect_invoices(workload, """
    1,a,19900000,0,6000,0,0,19906000,0,19.90
    1,b,17766900,1000000,12000,32900,89200,18901000,0,18.90
    1,declared overhead,,,,,,751600,,
    1,held at close,,,,,,0,,
    1,busy cycles,,,,,,39558600,,
    2,a,20778572,0,0,0,0,20778572,0,20.78
    2,b,17333128,1000000,6000,30100,66900,18436128,0,18.43
    2,declared overhead,,,,,,785300,,
    2,held at close,,,,,,0,,
    2,busy cycles,,,,,,40000000,,
    3,a,19321568,0,0,0,0,19321568,0,19.32
    3,b,12900084,250000,1500,12900,44600,13209084,0,13.21
    3,declared overhead,,,,,,598300,,
    3,held at close,,,,,,0,,
    3,busy cycles,,,,,,33128952,,
    """)
}
