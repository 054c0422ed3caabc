// The workloads that the command refuses, and its message for each.
import server/scenarios { CommandResult, run_command }
import ./main { run_lines, small, with_tool }

const no_tenant = "the workload declares no tenant"
const past_the_clock = "the workload runs past cycle 9223372036854775807, where the clock ends"

fn refused(message: Str) -> CommandResult {
  CommandResult { exit_code: 1, stderr: "whocaused: {message}\n" }
}

fn expect_refusal(options: Str, lines: Str, message: Str) {
  with_tool(() => { expect run_lines(options, lines) == refused(message) })
}

test "a mistake is refused with its line's number" with scenarios {
  expect_refusal("", "tenant a\nwrok 5", "line 2: unknown keyword 'wrok'")
}

test "a mistake in a minimum is refused, with or without invoices" with scenarios {
  (workload, message) = each(
    (
      "tenant a\nprice 1 per 1\nminimum 50\nminimum 10 for a\nminimum 10 for a",
      "line 5: the minimum for 'a' is already set",
    ),
    ("tenant a\nminimum 50\nminimum 10 for b\ntenant b", "line 3: no tenant 'b' is declared above"),
  )
  expect_refusal(each("", "--invoices"), workload, message)
}

test "a step after a minimum is refused" with scenarios {
  workload = "tenant a\nprocess p of a\n  work 5\nminimum 5 for a\n  work 7"
  expect_refusal("", workload, "line 5: a step has to follow a process or an 'on'")
}

test "a workload that's cut off in its last line is refused" with scenarios {
  with_tool(() => {
    expect run_command("--invoices", input: "price 1 per 100\ntenant a\nprocess p of a\nwork 10_00")
      == refused("line 4: the line has no ending, so the workload may have been cut short")
  })
}

test "empty input is refused" with scenarios {
  with_tool(() => { expect run_command("", input: "") == refused(no_tenant) })
}

test "a valid workload gets a statement just if it declares a tenant" with scenarios {
  rest = [
    each("", "\u{feff}", " \r\n\t\n"),
    each("", "# tenant ann\n"),
    each("", "set switch 5\n"),
    each("", "server tenant\non get\nwork 5\n"),
    each("", "packets 3 to 23\n"),
  ].join("")
  with_tool(() => {
    expect run_command("", input: rest) == refused(no_tenant)
    expect run_command("", input: "{rest}oops\n").stderr.ends_with("unknown keyword 'oops'\n")

    // A tenant with no work gets its zeros.
    quiet = run_command("", input: "{rest}tenant ann\n")
    expect quiet.exit_code == 0
    expect quiet.stdout.lines()[2].words().list().join(" ") == "ann 0 0 0 0 0 0 0"
  })
}

test "a missing price is reported after a mistake or no tenant, and before the run" with scenarios {
  unpriced = "tenant a\ntenant quiet\nprice 5 per 1_000 for a\nprocess p of a\n  work 10"
  (workload, message) = each(
    (unpriced, "tenant 'quiet' has no price"),
    ("{unpriced}\nwork {Int.max_value()}", "tenant 'quiet' has no price"),
    ("{unpriced}\noops", "line 6: unknown keyword 'oops'"),
    ("period 5", no_tenant),
  )
  expect_refusal("--invoices", workload, message)
}

test "a process that can't fit on the clock is refused at once" with scenarios {
  expect_refusal("", "tenant a\nprocess p of a repeat {Int.max_value()}\nwork 2", past_the_clock)
}

test "a run that overflows the clock gets no statement" with scenarios {
  expect_refusal("", "{small}\nwork 9223372036854775807", past_the_clock)
}

test "a run that overflows the clock gets no invoices" with scenarios {
  workload = "period 10\nprice 1 per 1\n{small}\nsleep {Int.max_value()}"
  expect_refusal("--invoices", workload, past_the_clock)
}

test "a flush with too many pages is refused" with scenarios {
  process = each(small, "tenant a\nprocess p of a")
  expect_refusal(
    "",
    "{process}\n  write 9223372036854775807\n  write 1",
    "a flush would have more than 9223372036854775807 pages",
  )
}

test "a long step in short periods is refused for its rows, but gets a statement" with scenarios {
  workload = "period 1\nprice 1 per 1\ntenant a\nprocess p of a\n  work 1_000_000_000_000_000"
  expect_refusal("--invoices", workload, "the invoices would have more than 1,000,000 rows")
  with_tool(() => { expect run_lines("", workload).exit_code == 0 })
}

test "too large an amount stops the invoices, and not the statement" with scenarios {
  workload = "period 1\nprice {Int.max_value() / 99} per 1\n{small}"
  expect_refusal(
    "--invoices",
    workload,
    "the amounts for tenant 'ann' would add up to more than 9223372036854775807 cents",
  )
  with_tool(() => { expect run_lines("", workload) == run_command("in") })
}

test "amounts that each fit are refused if their sum doesn't" with scenarios {
  expect_refusal(
    "--invoices",
    "set switch 0\nperiod 1\nprice 4611686018427387904 per 1\ntenant a\nprocess p of a\n  work 2",
    "the amounts for tenant 'a' would add up to more than 9223372036854775807 cents",
  )
}
