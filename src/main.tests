// These tests run the real main on a simulated machine.
import server/scenarios { CommandResult, run_command, start_command }

const small = "set switch 5\ntenant ann\nprocess job of ann at 20\n  work 95\n"

fn with_tool(scene: fn()) {
  scenarios.run(main, autostart: false, files: [("in", small)], scene)
}

test "prints the statement for a file or for standard input" with scenarios {
  with_tool(() => {
    outcome = run_command("in")
    expect outcome.exit_code == 0 and outcome.stderr == ""
    expect outcome.stdout.contains("\nThe machine was busy for 100 cycles, and idle for 20.\n")
    expect run_command("", input: small) == outcome
    expect run_command("-", input: small) == outcome
  })
}

test "each failure has its message and exit code, and prints no statement" with scenarios {
  with_tool(() => {
    expect run_command("", input: "tenant a\nwrok 5")
      == CommandResult { exit_code: 1, stderr: "whocaused: line 2: unknown keyword 'wrok'\n" }
    expect run_command("", input: "{small}work 9223372036854775807") == CommandResult {
      exit_code: 1,
      stderr: "whocaused: the workload runs past cycle 9223372036854775807, where the clock ends\n",
    }

    expect run_command("", input: "{small}write 9223372036854775807\nwrite 1") == CommandResult {
      exit_code: 1,
      stderr: "whocaused: a flush would have more than 9223372036854775807 pages\n",
    }

    expect run_command("x")
      == CommandResult { exit_code: 2, stderr: "whocaused: \"x\": no such file or folder\n" }
    expect run_command("--help").stdout.contains("usage")
  })
}

test "a reader that goes away ends the tool with 141" with scenarios {
  with_tool(() => {
    process = start_command("in")
    process.close_output()
    expect process.wait_for_exit(1m) == 141
  })
}
