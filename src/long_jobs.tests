// Jobs whose steps take many turns, most of which the kernel charges together. test/long_jobs.sh
// runs some at their real size.
import random
import runtime
import server/scenarios
import ./kernel { account_in, simulate_with }
import ./lines { parse_lines }
import ./main { expect_invoices }
import ./parser { parse }
import ./periods { TooManyRows }
import ./plain_invoices { plain_invoices }
import ./plain_kernel { journal_of, run_plainly }
import ./plans { long_jobs_plan, random_plan }
import ./random_workloads { bills_in, rows_of }
import ./workload { Workload }

test "two tenants that each compute for a month get their statement promptly" {
  month = 30 * 86_400 * 3_000_000_000
  bill = simulate_with("process one of ann\nwork {month}\nprocess two of bob\nwork {month}")
  turns = 2 * month / 100_000
  expect account_in(bill, "ann").total == month + 10 and account_in(bill, "bob").total == month + 10
  expect account_in(bill, "context switches").total == (turns - 2) * 10
  expect account_in(bill, "timer interrupts").total == (turns - 2) * 500
}

test "two tenants that each compute for a month get their invoices promptly" with scenarios {
  workload = """
    period 7_776_000_000_000_000
    price 1 per 3_000_000_000_000
    tenant a
    tenant b
    process p of a
      work 7_776_000_000_000_000
    process q of b
      work 7_776_000_000_000_000
    """
  expect_invoices(workload, """
    1,a,3811764705900000,0,1500,0,0,3811764705901500,0,12.70
    1,b,3811764705864500,0,1500,0,0,3811764705866000,0,12.70
    1,declared overhead,,,,,,152470588232500,,
    1,held at close,,,,,,0,,
    1,busy cycles,,,,,,7776000000000000,,
    2,a,3811764705900000,0,0,0,0,3811764705900000,0,12.71
    2,b,3811764705864000,0,0,0,0,3811764705864000,0,12.71
    2,declared overhead,,,,,,152470588236000,,
    2,held at close,,,,,,0,,
    2,busy cycles,,,,,,7776000000000000,,
    3,a,152470588200000,0,0,0,0,152470588200000,0,0.51
    3,b,152470588271500,0,0,0,0,152470588271500,0,0.51
    3,declared overhead,,,,,,6098823527500,,
    3,held at close,,,,,,0,,
    3,busy cycles,,,,,,311039999999000,,
    """)
}

test "long jobs take turns among packets, requests, flushes and closes" with scenarios {
  jobs = List.filled_by(8, at => {
    n = at + 1
    "process p{n} of {["a", "b"][n % 2]} at {n * 700_000}\nwork {n * 3_000_007}"
  })

  workload = """
    period 40_000_000
    price 1 per 10_000
    tenant a
    tenant b
    server s
      on get
        work 250_000
        write 2
    port 80 of b to s.get
    {jobs.join("\n")}
    packets 9 to 80 at 50_000 every 11_000_003
    packets 4 to 23 every 29_000_000
    """
  expect_invoices(workload, """
    1,a,19900000,0,6000,0,0,19906000,0,19.90
    1,b,17766900,1000000,12000,32900,89200,18901000,0,18.90
    1,declared overhead,,,,,,751600,,
    1,held at close,,,,,,0,,
    1,busy cycles,,,,,,39558600,,
    2,a,20778572,0,0,0,0,20778572,0,20.78
    2,b,17333128,1000000,6000,30100,66900,18436128,0,18.43
    2,declared overhead,,,,,,785300,,
    2,held at close,,,,,,0,,
    2,busy cycles,,,,,,40000000,,
    3,a,19321568,0,0,0,0,19321568,0,19.32
    3,b,12900084,250000,1500,12900,44600,13209084,0,13.21
    3,declared overhead,,,,,,598300,,
    3,held at close,,,,,,0,,
    3,busy cycles,,,,,,33128952,,
    """)
}

test "a server's long job is after exit only from when its sender exits" with scenarios {
  workload = """
    period 12_000_000
    price 1 per 10_000
    tenant a
    tenant b
    server s
      on get
        work 9_000_000
    process p of a
      send s.get
      work 3_000_000
    process q of b
      work 9_000_000
    """
  expect_invoices(workload, """
    1,a,3000300,4362700,3000,0,0,7366000,1362700,7.36
    1,b,4400000,0,1500,0,0,4401500,0,4.40
    1,declared overhead,,,,,,232500,,
    1,held at close,,,,,,0,,
    1,busy cycles,,,,,,12000000,,
    2,a,0,4637300,0,0,0,4637300,4637300,4.64
    2,b,4600000,0,0,0,0,4600000,0,4.60
    2,declared overhead,,,,,,183500,,
    2,held at close,,,,,,0,,
    2,busy cycles,,,,,,9420800,,
    """)
}

test "both bills and the invoices agree with the plain kernel's for long steps too" (seed: u32) {
  plan = long_jobs_plan(seed)
  workload = parse(plan.text)
  expect bills_in(kernel.run(workload)) == run_plainly(plan)
  expect rows_of(kernel.invoice(workload)) == plain_invoices(plan, journal_of(plan))
}

// If the kernel took each of the turns by itself, this would be far over its time limit.
test "work that's a trillion times as long is billed in full, and promptly" (seed: u32) {
  workload = parse(random_plan(seed).text)
  times = 1_000_000_000_000
  messages = charges_with_work_times(workload, 0)
  usual = charges_with_work_times(workload, 1)
  for tenant, charge in charges_with_work_times(workload, times) {
    expect charge == messages[tenant] + times * (usual[tenant] - messages[tenant])
  }
}

// Each tenant's own and server cycles, if every `work` step is multiplied.
fn charges_with_work_times(workload: Workload, times: Size) -> List<Int> {
  accounts = kernel.run(with_work_times(workload, times)).accounts
  tenants = accounts.filter(account => account.payer is :tenant)
  tenants.map(account => Int(account.charges.own) + account.charges.served)
}

fn with_work_times(take workload: Workload, times: Size) -> Workload {
  for edit steps in workload.scripts {
    for edit step in steps {
      if step is :work(cycles) { step = :work(cycles * times) }
    }
  }

  workload
}

// The plain kernel can't go this far, and nearly all of these turns are charged together.
test "long work's invoices add up to its statement, promptly" (seed: u32, periods: u8) {
  var workload = with_work_times(parse(random_plan(seed).text), 1_000_000_000_000)
  statement = kernel.run(workload)
  workload.period = (statement.busy + statement.idle) / (Int(periods) + 1) + 1
  invoices = kernel.invoice(workload).list
  expect invoices.sum(invoice => invoice.busy) == statement.busy
  for tenant in 0..workload.tenants.size {
    mine = invoices.flat_map(invoice => invoice.lines.filter(line => line.tenant == tenant))
    account = statement.accounts[tenant]
    expect mine.sum(line => line.charges.own) == account.charges.own
    expect mine.sum(line => line.charges.served) == account.charges.served
    expect mine.sum(line => line.charges.switches) == account.charges.switches
    expect mine.sum(line => line.charges.interrupts) == account.charges.interrupts
    expect mine.sum(line => line.charges.flushes) == account.charges.flushes
    expect mine.sum(line => line.charges.total) == account.charges.total
    expect mine.sum(line => line.charges.after_exit) == account.charges.after_exit
  }
}

test "many long steps are refused for their rows before they're run through" {
  jobs = List.filled_by(2000, at => "process job{at} of ann\nwork 1_000_000_000_000_000")
  workload = parse_lines("period 1_000_000_000\nprice 1 per 1\ntenant ann\n{jobs.join("\n")}")
  expect kernel.invoice(workload) fails TooManyRows { limit: 1_000_000 }
}

// These two would be far over their time limit, if each exit or packet took a lap of single turns.
test "many jobs of different lengths get their statement promptly" {
  jobs = List.filled_by(30_000, at => "process job{at} of ann\nwork {(at + 1) * 3_000_000}")
  bill = simulate_with(jobs.join("\n"))
  expect account_in(bill, "ann").own == 30_000 * 30_001 / 2 * 3_000_000
}

test "many long jobs get their statement promptly, though packets keep coming" {
  jobs = List.filled_by(5000, at => "process job{at} of ann\nwork 300_000_000_000")
  bill = simulate_with("{jobs.join("\n")}\npackets 100_000 to 80 every 15_000_000_000")
  expect account_in(bill, "ann").own == 5000 * 300_000_000_000
  expect account_in(bill, "stray packets").total == 100_000 * (2000 + 10 + 800)
}

type Job = process | call | send_and_exit | send_and_work | flush | naps

// Each job has a few steps and a packet, all at different times.
fn mixed_jobs(seed: u32, kinds: [Job], size: Size) -> Text {
  var rng = random.new(seed), text = "price 1 per 1\nperiod 1_000_000_000_000_000\n"
  text.add("tenant a\npackets {size} to 23 every {1_000_000_000_000 + rng.below(1_000_000)}\n")
  for n in 0..size {
    (long, other) = (rng.below(1_000_000_000_000), rng.below(1_000_000_000_000))
    text.add("server s{n}\non get\nwork {other}\n")
    text.add("process p{n} of a at {rng.below(1_000_000_000_000)}\n")
    text.add(match kinds[n % kinds.size] {
      :process => "work {long}\n"
      :call => "call s{n}.get\n"
      :send_and_exit => "send s{n}.get\n"
      :send_and_work => "send s{n}.get\nwork {long}\n"
      :flush => "work {long}\nwrite {other / 1000 + 1}\nread\n"
      :naps => "work {long}\nsleep {other}\nwork {other}\n"
    })
  }

  text
}

// The test runner's count, which a busy machine doesn't change.
fn steps_to_invoice(text: Str) -> Int {
  workload = parse(text)
  before = runtime.read(:test_steps) else panic("this is a test")
  _ = kernel.invoice(workload)
  (runtime.read(:test_steps) else panic("this is a test")) - before
}

type Jobs = List<Job> where 1 <= it.size <= 3

// If each thing that happened took a lap of the ready queue, it would be 64 times.
test "eight times the jobs take less than twenty times as long" (seed: u32, kinds: Jobs) {
  (few, many) = (mixed_jobs(seed, kinds, 100), mixed_jobs(seed, kinds, 800))
  expect steps_to_invoice(many) < 20 * steps_to_invoice(few)
}
