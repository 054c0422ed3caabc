import ./charges { Charges }
import ./ledger { ClockOverflow }
import ./lines { parse_lines }
import ./periods { TooManyRows }

// Runs a workload of the tenants ann and bob, in which a context switch costs 10 cycles.
pub fn simulate_with(lines: Str) -> Statement {
  run(parse_lines("set switch 10\ntenant ann\ntenant bob\n{lines}"))
}

pub fn account_in(bill: Statement, name: Str) -> Charges {
  bill.accounts.first_where(account => account.name == name)?.charges
    else panic("no account {name}")
}

fn Statement.account(self, name: Str) -> Charges { account_in(self, name) }

fn Statement.time_of(self, name: Str) -> Int {
  @processes.first_where(process => process.name == name)?.cycles else panic("no process {name}")
}

test "a process pays for its own work, and sleeping is free" {
  bill = simulate_with("process job of ann at 100 repeat 3\n work 50\n sleep 1000")
  expect bill.account("ann").own == 150 and bill.account("bob").total == 0
  expect bill.account("ann").switches == 10 and bill.account("context switches").total == 0
  expect bill.time_of("job") == 150 and bill.time_of("[kernel]") == 10
  expect bill.busy == 160 and bill.idle == 3100
}

test "threads take turns, and the timer is off for one that's alone" {
  bill = simulate_with("""
    set quantum 100
    set timer 3
    process long of ann
      work 1000
    process short of bob
      work 150
    """)

  // The turns are long 100, short 100, long 100, short 50 and long 800.
  expect bill.account("ann").total == 1010 and bill.account("bob").total == 160
  expect bill.account("context switches").total == 30
  expect bill.account("timer interrupts").total == 9
  expect bill.time_of("long") == 1006 and bill.time_of("short") == 153
}

test "a process with no steps exits at once, however often it repeats" {
  expect simulate_with("process job of ann repeat 9223372036854775807").busy == 10
}

test "a run that's too long for the clock is refused" {
  step = each("work", "sleep")
  expect simulate_with("process job of ann\n {step} 9223372036854775807") fails ClockOverflow {}
}

test "a process's start, work and sleep may take it to the clock's last cycle, and no further" {
  job = "repeat 7\nwork 1_317_624_576_693_539_000\nsleep 400"
  bill = run(parse_lines("set switch 0\ntenant ann\nprocess job of ann at 7 {job}"))
  expect bill.busy == 9_223_372_036_854_773_000 and bill.idle == 2807
  expect run(
    parse_lines("set switch 0\ntenant ann\nprocess job of ann at 8 {job}")
  ) fails ClockOverflow {}
}

// Each of these would be far over its time limit, if it were run.
test "any process that can't fit on the clock is refused at once" {
  most = Int.max_value()
  job = each(
    "repeat {most}\nsleep 2",
    "at 1 repeat {most}\nwork 1",
    "at 2 repeat {most / 2}\nwork 1\nread\nsleep 1",
    "at 1 repeat {most}\nwork {most}\nwork {most}\nsleep {most}",
  )
  expect simulate_with(
    "process busy of bob repeat {most}\nwork 0\nprocess job of ann {job}"
  ) fails ClockOverflow {}
}

const servers = """
  set message 2
  server db
    on query
      work 700
  server web
    on page
      work 40
      call db.query
      work 5
  """

test "a tag follows its request through every server" {
  bill = simulate_with("""
    {servers}
    process shop of ann repeat 3
      call web.page
    process report of bob
      call db.query
    """)
  expect bill.account("ann").own == 3 * 2 and bill.account("ann").served == 3 * 747
  expect bill.account("bob").own == 2 and bill.account("bob").served == 700
  expect bill.time_of("db") == 4 * 700 and bill.time_of("shop") == 3 * 2
  expect bill.account("ann").after_exit == 0
}

test "a server that's preempted keeps its request's tag" {
  bill = simulate_with("""
    {servers}
    set quantum 7
    process shop of ann
      send db.query
    process report of bob
      work 900
      send db.query
    """)
  expect bill.account("ann").total == 702 + 2 * 10 and bill.account("bob").total == 1602 + 2 * 10
}

test "requests that outlive their process are charged to its tenant, and not to the next one" {
  bill = simulate_with("""
    {servers}
    process brief of ann repeat 2
      send web.page
    process next of bob at 20
      work 1
    """)
  expect bill.account("ann").served == 2 * 747 and bill.account("bob").total == 11

  // After the exit, there are three switches to web and two to db.
  expect bill.account("ann").after_exit == 2 * 747 + 5 * 10
}

test "a tenant that fills the machine with switches pays for all of them" {
  bill = run(parse_lines("""
    tenant ann
    process one of ann repeat 1_000
      sleep 0
    process two of ann repeat 1_000
      sleep 0
    """))
  expect bill.busy == 3_003_000
  expect bill.account("ann").total == 3_003_000
}

test "a tenant pays for the switches to and from the server that it calls" {
  bill = simulate_with("{servers}\nprocess shop of ann repeat 1_000\ncall db.query")
  expect bill.account("ann").total == 10 + 1000 * (2 + 10 + 700 + 10)
  expect bill.account("context switches").total == 0
}

test "a switch that follows a timer interrupt is paid for by the work that it resumes" {
  bill = simulate_with("""
    set quantum 100
    process napper of ann
      sleep 50
    process hog of bob
      work 150
    """)

  // The napper's second turn is only its exit.
  expect bill.account("ann").switches == 20 and bill.account("ann").after_exit == 0
  expect bill.account("bob").switches == 10 and bill.account("context switches").total == 10
}

test "a switch back to a server is overhead even if the timer stopped it between two requests" {
  bill = simulate_with("""
    {servers}
    set quantum 700
    process shop of ann
      call db.query
    process report of bob
      send db.query
    """)

  // The turns are shop, report, db for Ann, shop, and db for Bob.
  expect bill.account("ann").switches == 30 and bill.account("bob").switches == 10
  expect bill.account("context switches").total == 10
}

const devices = "set interrupt 20\nset identify 5\nset disk_delay 300"

test "a disk's interrupt is charged to the reader, and not to the process that it interrupts" {
  bill = simulate_with("""
    {devices}
    process reader of ann
      read
    process bystander of bob
      work 1000
    """)
  expect bill.account("ann").interrupts == 35 and bill.account("bob").total == 1010
  expect bill.time_of("reader") == 0 and bill.time_of("bystander") == 1020
  expect bill.time_of("[driver]") == 5
}

test "an interrupt's time is charged to nobody until the driver has had its turn" {
  workload = parse_lines("""
    {devices}
    set switch 0
    tenant ann
    tenant bob
    process reader of ann
      read
    process bystander of bob
      work 1000
    """)
  var kernel = boot(workload)

  // The handler runs from 300 to 320, the bystander until 1020, and the driver until 1025.
  while kernel.ledger.now < 1020 { _ = kernel.advance() }
  expect kernel.ledger.accounts[0].charges.total == 0
    and kernel.ledger.accounts[1].charges.total == 1000
  expect kernel.ledger.holds.values.map(hold => Int(hold.cycles)) == [20]

  while kernel.ledger.now < 1025 { _ = kernel.advance() }
  expect kernel.ledger.accounts[0].charges.total == 25 and kernel.ledger.holds.size() == 0
}

test "a server's read is charged to its requester, even one that has exited" {
  bill = simulate_with("""
    {devices}
    server db
      on query
        read
    process brief of bob
      send db.query
    """)
  expect bill.account("bob").interrupts == 35 and bill.account("bob").after_exit == 35 + 2 * 10
  expect bill.account("ann").total == 0
}

const sites = """
  server web
    on page
      work 40
  port 80 of ann to web.page
  port 81 of bob to web.page
  """

test "a packet's interrupt and its request are charged to the port's owner" {
  bill = simulate_with("""
    {devices}
    {sites}
    packets 3 to 80 at 100 every 200
    process bystander of bob
      work 1000
    """)
  expect bill.account("ann").interrupts == 3 * 25 + 10 and bill.account("ann").served == 3 * 40
  expect bill.account("bob").total == 1010 and bill.time_of("bystander") == 1060
}

test "packets that share an interrupt share its cost, and a stray one's part is overhead" {
  bill = simulate_with("{devices}\n{sites}\npackets 4 to 80\npackets 2 to 81\npackets 1 to 23")

  // The handler, a switch and the driver take 65 cycles, in exact shares of 37.14, 18.57 and 9.29.
  expect bill.account("ann").interrupts == 37 and bill.account("bob").interrupts == 19
  expect bill.account("stray packets").total == 9
  expect bill.time_of("[kernel]") == 20 + 2 * 10
}

test "packets that arrive during an interrupt wait for the next one" {
  // They arrive at 0, 8, 16, 24 and 32, and the interrupts begin at 0, 20 and 40.
  bill = simulate_with("{devices}\n{sites}\npackets 5 to 80 every 8")
  expect bill.account("ann").interrupts == 3 * 20 + 10 + 5 * 5
}

test "packets can't take the clock past its end" {
  most = Int.max_value()
  expect simulate_with("packets 2 to 80 at 1 every {most}") fails ClockOverflow {}
  expect simulate_with("set identify {most}\npackets 2 to 80") fails ClockOverflow {}
}

const flushes = "set flush_delay 500\nset flush 93\nset flush_page 1"

test "a flush and its interrupt are split by pages, long after the writers have exited" {
  bill = simulate_with("""
    {devices}
    {flushes}
    server log
      on append
        write 2
    process heavy of ann
      write 3
      send log.append
    process light of bob
      call log.append
    set message 0
    """)

  // Ann wrote 5 pages and Bob 2. With a switch each, the flush takes 110 cycles and its
  // interrupt 35.
  expect bill.account("ann").flushes == 79 and bill.account("bob").flushes == 31
  expect bill.account("ann").interrupts == 25 and bill.account("bob").interrupts == 10
  expect bill.account("ann").after_exit == 10 + 79 + 25 and bill.account("bob").after_exit == 41
  expect bill.time_of("[flusher]") == 100 and bill.time_of("heavy") == 0
}

test "a write during a flush belongs to the next batch" {
  bill = simulate_with("""
    {flushes}
    set quantum 10
    process early of ann
      write 7
    process late of bob at 550
      write 1
    """)
  expect bill.account("ann").flushes == 110 and bill.account("bob").flushes == 94
}

test "a flush can't take the clock past its end" {
  expect simulate_with("process job of ann\nwrite {Int.max_value()}") fails ClockOverflow {}
}

// The lowest limit on what's unfinished that lets a workload run.
fn limit_needed(lines: Str) -> Int {
  var workload = parse_lines("tenant ann\ntenant bob\n{lines}")
  for limit in 0..=1000 {
    workload.max_unfinished = limit
    _ = run(workload) catch Flood(_) { continue }
    return limit
  }

  panic("no limit is enough")
}

test "a packet counts until its request is finished, and only once" {
  expect limit_needed("{sites}\npackets 5 to 80\npackets 2 to 23") == 7
  expect limit_needed("{sites}\npackets 500 to 80 every 1_000_000") == 1

  // The first five are identified at 7,500, and the switch to their server ends at 9,000.
  expect limit_needed("{sites}\npackets 3 to 80\npackets 2 to 23\npackets 4 to 23 at 8_000") == 7
}

test "a request counts while its server is working on it or waiting" {
  expect limit_needed("{servers}\nprocess job of ann repeat 30\nsend db.query") == 30
  expect limit_needed("{servers}\nprocess job of ann repeat 30\ncall web.page") == 2
}

test "a flush counts from its batch's closing until its interrupt is identified" {
  // The batch closes at 500, and is on the disk from 600 to 900. The driver is done at 925.
  (time, needed) = each((474, 1), (499, 2), (700, 2), (924, 2), (925, 1))
  writer = "set switch 0\n{devices}\n{flushes}\nprocess job of ann\nwrite 7"
  expect limit_needed("{writer}\npackets 1 to 23 at {time}") == needed
}

test "a flush counts once, however many writers it has" {
  writers = List.filled_by(50, at => "process job{at} of ann\nwrite 1")
  expect limit_needed(writers.join("\n")) == 1
}

test "processes and their reads don't count as unfinished" {
  expect limit_needed("process one of ann\nread\nprocess two of bob\nread\nsleep 5") == 0
}

// Each of these would be far over its time limit, if it ran as far as its next close.
test "a run stops at the row that's one too many, in the middle of a period" {
  (max_rows, rest) = each((2, ""), (3, ""), (4, "port 80 of bob to web.page\npackets 1 to 80"))
  workload = parse_lines("""
    price 1 per 1
    tenant ann
    tenant bob
    server web
      on page
    process job of ann repeat 1_000_000_000_000
      work 1
    {rest}
    """)
  expect invoice(Workload { ..workload, max_rows }) fails TooManyRows { .. }
}

test "idle periods take no time, and have no rows" {
  workload = parse_lines("""
    period 1
    price 1 per 1
    set switch 0
    tenant ann
    process job of ann repeat 2
      sleep 1_000_000_000_000_000_000
      work 1
    """)
  expect invoice(Workload { ..workload, max_rows: 8 }).list.map(each => Int(each.period))
    == [1_000_000_000_000_000_001, 2_000_000_000_000_000_002]
}
