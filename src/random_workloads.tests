// Tries the kernel on small random workloads, in which most things overlap or tie.
import ./invoices { Invoices }
import ./kernel { Flood }
import ./ledger { ClockOverflow }
import ./parser { parse }
import ./periods { TooManyRows }
import ./plain_invoices { plain_invoices }
import ./plain_kernel { Bills, Charges, journal_of, most_unfinished, run_plainly }
import ./plain_statement { plain_statement }
import ./plans { longest_time, random_plan }
import ./statement { Statement }
import ./workload { PerTenant, Setting, TenantId, Workload }

pub fn bills_in(statement: Statement) -> Bills {
  var bills = Bills { busy: statement.busy, idle: statement.idle }
  for account in statement.accounts {
    if account.charges.total == 0 and account.charges.after_exit == 0 { continue }
    bills.by_cause[account.name] = Charges {
      own: account.charges.own,
      served: account.charges.served,
      switches: account.charges.switches,
      interrupts: account.charges.interrupts,
      flushes: account.charges.flushes,
      after_exit: account.charges.after_exit,
    }
  }

  for process in statement.processes {
    if process.cycles > 0 { bills.by_process[process.name] = process.cycles }
  }

  bills
}

test "both bills agree with the plain kernel's, to the cycle" (seed: u32) {
  plan = random_plan(seed)
  expect bills_in(kernel.run(parse(plan.text))) == run_plainly(plan)
}

test "every name and number that's printed agrees with the plain kernel's" (seed: u32) {
  plan = random_plan(seed)
  printed = kernel.run(parse(plan.text)).text()
  expect printed.lines().map(line => line.words().list().join(" "))
    == plain_statement(plan, run_plainly(plan))
}

pub fn rows_of(invoices: Invoices) -> List<Text> {
  var rows = List<Text>()
  invoices.write(row => rows.push(row.utf8_lossy().trim_suffix("\n")))
  rows
}

test "every row of the invoices agrees with the plain kernel's" (seed: u32) {
  plan = random_plan(seed)
  expect rows_of(kernel.invoice(parse(plan.text))) == plain_invoices(plan, journal_of(plan))
}

fn without_minimums(workload: Workload) -> Workload {
  Workload { ..workload, minimums: PerTenant {} }
}

fn rows_without_amounts(workload: Workload) -> List<Text> {
  rows_of(kernel.invoice(workload)).map(row => "{row.cut_last(',').0}")
}

// What a tenant is invoiced at each close.
fn amounts_of(workload: Workload, tenant: Size) -> List<Int> {
  kernel.invoice(workload).list.map(invoice => {
    invoice.lines.sum(line => if line.tenant == tenant { line.amount } else { 0 })
  })
}

test "a minimum changes only amounts" (seed: u32) {
  workload = parse(random_plan(seed).text)
  expect rows_without_amounts(workload) == rows_without_amounts(without_minimums(workload))
  expect kernel.run(workload) == kernel.run(without_minimums(workload))
}

test "with a minimum, a tenant pays no more by any close, and the same in the end" (seed: u32) {
  workload = parse(random_plan(seed).text)
  for tenant in 0..workload.tenants.size {
    amounts = amounts_of(workload, tenant)
    usual = amounts_of(without_minimums(workload), tenant)
    for count in 0..amounts.size { expect amounts[..count].sum() <= usual[..count].sum() }
    expect amounts.sum() == usual.sum()
  }
}

test "another tenant's minimum never changes my amounts" (seed: u32, minimum: u8) {
  workload = parse(random_plan(seed).text)
  for changed in 0..workload.tenants.size {
    var other = copy workload
    other.minimums.own[TenantId.at(workload.tenants, changed)] = minimum
    for tenant in 0..workload.tenants.size {
      expect tenant == changed or amounts_of(other, tenant) == amounts_of(workload, tenant)
    }
  }
}

test "neighbors don't change what a tenant pays for its processes and requests" (seed: u32) {
  plan = random_plan(seed)
  workload = parse(plan.text)
  together = kernel.run(workload)
  for tenant, name in plan.tenants {
    alone = kernel.run(Workload {
      ..workload,
      processes: workload.processes.filter(process => Int(process.tenant) == tenant),
      traffic: workload.traffic.filter(traffic => plan.ports.get(traffic.port)?.tenant == name),
    })

    expect alone.accounts[tenant].charges.own == together.accounts[tenant].charges.own
    expect alone.accounts[tenant].charges.served == together.accounts[tenant].charges.served

    // And a tenant that runs nothing pays nothing.
    for other in 0..plan.tenants.size {
      expect other == tenant or alone.accounts[other].charges.total == 0
    }
  }
}

test "with no timer and no stray packets, tenants pay for every busy cycle" (seed: u32) {
  plan = random_plan(seed)
  var workload = parse(plan.text)
  workload.settings[Int(Setting.quantum)] = Int.max_value()
  workload.traffic.retain(traffic => plan.ports.has(traffic.port))
  bill = kernel.run(workload)
  expect bill.accounts[..plan.tenants.size].sum(account => account.charges.total) == bill.busy
}

test "exactly one switch is overhead for each timer interrupt" (seed: u32) {
  var workload = parse(random_plan(seed).text)
  workload.settings[Int(Setting.timer)] = workload.get(:switch)
  charges = bills_in(kernel.run(workload)).by_cause
  expect charges.get("context switches") == charges.get("timer interrupts")
}

test "a run is refused just if more than the limit is unfinished at once" (seed: u32) {
  plan = random_plan(seed)
  workload = parse(plan.text)
  most = most_unfinished(plan)
  expect kernel.run(Workload { ..workload, max_unfinished: most }) == kernel.run(workload)
  if most > 0 {
    expect kernel.run(Workload { ..workload, max_unfinished: most - 1 }) fails Flood { .. }
  }
}

test "invoices are refused just if they'd have more rows than the limit" (seed: u32) {
  workload = parse(random_plan(seed).text)
  rows = rows_of(kernel.invoice(workload))
  needed = rows.size - 1
  expect rows_of(kernel.invoice(Workload { ..workload, max_rows: needed })) == rows
  if needed > 0 {
    expect kernel.invoice(Workload { ..workload, max_rows: needed - 1 }) fails TooManyRows { .. }
  }
}

test "a damaged file is refused at the damage or later, or else runs" (
  seed: u32,
  place: u16,
  byte: u8,
) {
  var input = copy random_plan(seed).text.bytes
  at = Int(place) % input.size
  input[at] = byte
  workload = parse(input) catch e {
    expect e.line_number > input[..at].count(each => each == '\n')
    return
  }

  _ = kernel.run(workload).text()
}

// Running out of clock is the only way for a huge cost to go wrong.
test "a setting near the largest number never crashes the kernel" (
  seed: u32,
  setting: Setting,
  shift: u8,
) {
  var workload = parse(random_plan(seed).text)
  workload.settings[Int(setting)] = Int.max_value() >> (shift % 8)
  statement = kernel.run(workload) catch ClockOverflow(_) { return }
  _ = statement.text()
}

// The claims are about runs that succeed, so they'd allow one to be refused for no reason.
test "a slower machine takes longer in proportion, and is refused just if it overflows" (
  seed: u32,
) {
  workload = parse(random_plan(seed).text)
  usual = kernel.run(workload)
  end = usual.busy + usual.idle
  times = Int.max_value() / max(end, longest_time)
  slow = kernel.run(slowed(workload, times))
  expect slow.busy == usual.busy * times and slow.idle == usual.idle * times
  for at, process in slow.processes { expect process.cycles == usual.processes[at].cycles * times }
  if end > longest_time {
    expect kernel.run(slowed(workload, times + 1)) fails ClockOverflow {}
  }
}

// Multiplies every cost and time in a workload.
fn slowed(take workload: Workload, times: Int) -> Workload {
  for edit setting in workload.settings { setting *= times }
  for edit process in workload.processes { process.start *= times }
  for edit traffic in workload.traffic {
    traffic.start *= times
    traffic.gap *= times
  }

  for edit steps in workload.scripts {
    for edit step in steps {
      if edit step is :work(cycles) | :sleep(cycles) { cycles *= times }
    }
  }

  workload
}
