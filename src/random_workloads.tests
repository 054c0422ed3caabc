// Tries the kernel on small, crowded workloads, in which most things overlap or tie.
import random { Rng }
import ./kernel
import ./ledger { ClockOverflow }
import ./parser { parse }
import ./plain_kernel { Bills, Charges, run_plainly }
import ./statement { Statement }
import ./workload { Setting, Workload }

const tenant_count = 3
const server_count = 3

// A script that may ask the first `servers` servers.
fn random_script(edit rng: Rng, servers: Int) -> Text {
  var script = ""
  for _ in 0..rng.below(5) {
    script.add(match rng.below(if servers > 0 { 6 } else { 4 }) {
      0 => "work {rng.below(25)}\n"
      1 => "sleep {rng.below(25)}\n"
      2 => "read\n"
      3 => "write {1 + rng.below(5)}\n"
      4 => "call s{rng.below(servers)}.r{rng.below(2)}\n"
      else => "send s{rng.below(servers)}.r{rng.below(2)}\n"
    })
  }

  script
}

// Port N is tenant N's, and the port after the last of those is nobody's.
fn random_text(seed: u32) -> Text {
  var rng = random.new(seed), text = ""
  for setting in Setting.all {
    spread = if setting is :disk_delay | :flush_delay { 150 } else { 9 }
    text.add("set {setting.name} {setting.least + rng.below(spread)}\n")
  }

  for server in 0..server_count {
    text.add("server s{server}\n")
    for request in 0..2 { text.add("on r{request}\n{random_script(edit rng, server)}") }
  }

  for tenant in 1..=tenant_count {
    text.add("tenant t{tenant}\nport {tenant} of t{tenant} to s{rng.below(server_count)}.r0\n")
  }

  for process in 0..rng.below(6) {
    text.add("process p{process} of t{1 + rng.below(tenant_count)} ")
    text.add(
      "at {rng.below(60)} repeat {1 + rng.below(3)}\n{random_script(edit rng, server_count)}"
    )
  }

  for _ in 0..rng.below(4) {
    text.add("packets {1 + rng.below(4)} to {1 + rng.below(tenant_count + 1)} ")
    text.add("at {rng.below(30)} every {rng.below(12)}\n")
  }

  text
}

fn bills_in(statement: Statement) -> Bills {
  var bills = Bills { busy: statement.busy, idle: statement.idle }
  for account in statement.accounts {
    if account.total == 0 and account.after_exit == 0 { continue }
    bills.by_cause[account.name] = Charges {
      own: account.own,
      served: account.served,
      interrupts: account.interrupts,
      flushes: account.flushes,
      after_exit: account.after_exit,
    }
  }

  for process in statement.processes {
    if process.cycles > 0 { bills.by_process[process.name] = process.cycles }
  }

  bills
}

test "both bills agree with the plain kernel's, to the cycle" (seed: u32) {
  workload = parse(random_text(seed))
  expect bills_in(kernel.run(workload)) == run_plainly(workload)
}

test "neighbors don't change what a tenant pays for its processes and requests" (seed: u32) {
  workload = parse(random_text(seed))
  together = kernel.run(workload)
  for tenant in 0..tenant_count {
    alone = kernel.run(Workload {
      ..workload,
      processes: workload.processes.filter(process => Int(process.tenant) == tenant),
      traffic: workload.traffic.filter(traffic => traffic.port == tenant + 1),
    })

    expect alone.accounts[tenant].own == together.accounts[tenant].own
    expect alone.accounts[tenant].served == together.accounts[tenant].served

    // And a tenant that runs nothing pays nothing.
    for other in 0..tenant_count { expect other == tenant or alone.accounts[other].total == 0 }
  }
}

test "a damaged file is refused at the damage or later, or else runs" (
  seed: u32,
  place: u16,
  byte: u8,
) {
  var input = copy random_text(seed).bytes
  at = Int(place) % input.size
  input[at] = byte
  workload = parse(input) catch e {
    expect e.line_number > input[..at].count(each => each == '\n')
    return
  }

  _ = kernel.run(workload).text()
}

// Running out of clock is the only way for a huge cost to go wrong.
test "a setting near the largest number never crashes the kernel" (
  seed: u32,
  setting: Setting,
  shift: u8,
) {
  var workload = parse(random_text(seed))
  workload.settings[Int(setting)] = Int.max_value() >> (shift % 8)
  workload.settings[Int(Setting.quantum)] = Int.max_value()  // Or there would be billions of turns.
  statement = kernel.run(workload) catch ClockOverflow(_) { return }
  _ = statement.text()
}
