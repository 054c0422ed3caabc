import ./ledger { Account, ClockOverflow }
import ./parser { parse }

// Runs a workload of the tenants ann and bob, in which a context switch costs 10 cycles.
fn simulate_with(lines: Str) -> Statement {
  run(parse("set switch 10\ntenant ann\ntenant bob\n{lines}"))
}

fn Statement.account(self, name: Str) -> Account {
  @accounts.first_where(account => account.name == name) else panic("no account {name}")
}

fn Statement.time_of(self, name: Str) -> Int {
  @processes.first_where(process => process.name == name)?.cycles else panic("no process {name}")
}

test "a process pays for its own work, and sleeping is free" {
  bill = simulate_with("process job of ann at 100 repeat 3\n work 50\n sleep 1000")
  expect bill.account("ann").own == 150 and bill.account("bob").total == 0
  expect bill.account("context switches").total == 10
  expect bill.time_of("job") == 150 and bill.time_of("[kernel]") == 10
  expect bill.busy == 160 and bill.idle == 3100
}

test "threads take turns, and the timer is off for one that's alone" {
  bill = simulate_with("""
    set quantum 100
    set timer 3
    process long of ann
      work 1000
    process short of bob
      work 150
    """)

  // The turns are long 100, short 100, long 100, short 50 and long 800.
  expect bill.account("ann").total == 1000 and bill.account("bob").total == 150
  expect bill.account("context switches").total == 50
  expect bill.account("timer interrupts").total == 9
  expect bill.time_of("long") == 1006 and bill.time_of("short") == 153
}

test "a process with no steps exits at once, however often it repeats" {
  expect simulate_with("process job of ann repeat 9223372036854775807").busy == 10
}

test "a run that's too long for the clock is refused" {
  step = each("work", "sleep")
  expect simulate_with("process job of ann\n {step} 9223372036854775807") fails ClockOverflow {}
}
