// These tests run the real main on a simulated machine, and try its input, output and options. The
// command_*.tests files use the same helpers.
import server/scenarios { CommandResult, run_command, start_command }

pub const small = "set switch 5\ntenant ann\nprocess job of ann at 20\n  work 95"

pub fn with_tool(scene: fn()) {
  scenarios.run(main, autostart: false, files: [("in", "{small}\n")], scene)
}

// Gives the tool a workload on standard input, with its last line ended.
pub fn run_lines(options: Str, lines: Str) -> CommandResult {
  run_command(options, input: "{lines}\n")
}

pub fn expect_statement(lines: Str, statement: Str) {
  with_tool(() => {
    expect run_lines("", lines) == CommandResult { exit_code: 0, stdout: "{statement}\n" }
  })
}

pub const heading =
  "period,payer,own work,in servers,switches,interrupts,flushes,total,after exit,amount"

pub fn expect_invoices(lines: Str, rows: Str) {
  with_tool(() => {
    expect run_lines("--invoices", lines)
      == CommandResult { exit_code: 0, stdout: "{heading}\n{rows}\n" }
  })
}

test "prints the statement for a file or for standard input" with scenarios {
  with_tool(() => {
    outcome = run_command("in")
    expect outcome.exit_code == 0 and outcome.stderr == ""
    expect outcome.stdout.contains("\nThe machine was busy for 100 cycles, and idle for 20.\n")
    expect run_lines("", small) == outcome
    expect run_lines("-", small) == outcome
  })
}

test "a file that's missing ends the tool with 2" with scenarios {
  with_tool(() => {
    expect run_command("missing.txt") == CommandResult {
      exit_code: 2,
      stderr: "whocaused: \"missing.txt\": no such file or folder\n",
    }
  })
}

test "--help prints the usage" with scenarios {
  with_tool(() => { expect run_command("--help").stdout.contains("usage") })
}

test "a carriage return ends the last line too" with scenarios {
  input = "price 1 per 100\rtenant a\rprocess p of a\rwork 10_000\r"
  with_tool(() => {
    expect run_command("--invoices", input).stdout.lines()[1] == "1,a,10000,0,1500,0,0,11500,0,1.15"
  })
}

test "a reader that goes away ends the tool with 141" with scenarios {
  with_tool(() => {
    process = start_command("in")
    process.close_output()
    expect process.wait_for_exit(1m) == 141
  })
}
