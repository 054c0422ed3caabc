// The final statement, which sets the charges by cause beside a simple bill by process.
import unicode { Align }
import ./charges { Charges }
import ./ledger { Account, Ledger, ProcessTime }
import ./split { Cycles }

pub type Statement {
  pub readonly accounts: List<Account>,
  pub readonly processes: List<ProcessTime>,
  pub readonly busy: Cycles,
  pub readonly idle: Cycles,
}
  // Tenant charges plus declared overhead equal the busy cycles, and so does the bill by process.
  claim @accounts.sum(account => account.charges.total) == @busy
  claim @processes.sum(process => process.cycles) == @busy

pub fn Statement.of(ledger: Ledger) -> Statement {
  // A held cycle would be on nobody's bill. The first line checks for one in any build, even one
  // that hasn't been proved. The second never runs, and makes each caller prove that there's none.
  require ledger.holds.values.is_empty()
  proved require ledger.holds.values.is_empty()

  claim result.accounts == ledger.accounts and result.processes == ledger.processes
  claim result.busy + result.idle == ledger.now and result.idle == ledger.idle

  Statement {
    accounts: ledger.accounts,
    processes: ledger.processes,
    busy: ledger.now - ledger.idle,
    idle: ledger.idle,
  }
}

pub fn Statement.text(self) -> Text {
  [
    section("Charges by cause", @charge_rows()),
    section("Declared overhead", @overhead_rows()),
    section("Bill by process", @process_rows(), labels: 2),
    section("The two bills compared", @comparison_rows()),
    @summary(),
  ].join("\n")
}

type Row = List<Text>

fn Statement.charge_rows(self) -> List<Row> {
  var rows: List<Row> = [
    [
      "tenant", "own work", "in servers", "switches", "interrupts", "flushes", "total",
      "after exit",
    ],
  ]

  for account in @accounts {
    if account.payer is :tenant {
      Charges { own, served, switches, interrupts, flushes, total, after_exit } = account.charges
      rows.push(
        row([account.name], [own, served, switches, interrupts, flushes, total, after_exit])
      )
    }
  }

  rows
}

fn Statement.overhead_rows(self) -> List<Row> {
  var rows: List<Row> = [["kind", "cycles"]]
  for account in @accounts {
    if account.payer is :overhead { rows.push(row([account.name], [account.charges.total])) }
  }

  rows
}

fn Statement.process_rows(self) -> List<Row> {
  var rows: List<Row> = [["process", "billed to", "cycles"]]
  for process in @processes {
    payer: Str = if process.billed_to is some(id) { @accounts[Int(id)].name } else { "(nobody)" }
    rows.push(row([process.name, payer], [process.cycles]))
  }

  rows
}

// What the two bills give to one payer.
data Comparison { payer: Text, by_cause: Int, by_process: Int }

// The last row adds up those above it, so a cycle that's missing from them would show.
fn Statement.comparison_rows(self) -> List<Row> {
  lines = @comparisons()
  var rows: List<Row> = [["payer", "by cause", "by process", "difference"]]
  for line in lines + [total_of(lines)] {
    rows.push(row([line.payer], [line.by_cause, line.by_process, line.by_cause - line.by_process]))
  }

  rows
}

fn total_of(lines: [Comparison]) -> Comparison {
  Comparison {
    payer: "busy cycles",
    by_cause: lines.sum(line => line.by_cause),
    by_process: lines.sum(line => line.by_process),
  }
}

fn Statement.comparisons(self) -> List<Comparison> {
  // Each column adds up to the busy cycles.
  claim result.sum(line => line.by_cause) == @busy
  claim result.sum(line => line.by_process) == @busy

  billed = @billed_by_process()
  var lines = List<Comparison>()
  var overhead = Comparison { payer: "declared overhead", by_cause: 0, by_process: 0 }
  for at, account in @accounts {
    invariant lines.sum(line => line.by_cause) + overhead.by_cause
      == @accounts[..at].sum(each => each.charges.total)
    invariant lines.sum(line => line.by_process) + overhead.by_process == billed[..at].sum()

    match account.payer {
      :tenant => lines.push(Comparison {
        payer: account.name,
        by_cause: account.charges.total,
        by_process: billed[at],
      })
      :overhead => {
        overhead.by_cause += account.charges.total
        overhead.by_process += billed[at]
      }
    }
  }

  lines.push(overhead)
  lines.push(Comparison { payer: "billed to nobody", by_cause: 0, by_process: @unbilled() })
  lines
}

// The cycles of the processes that are billed to an account.
spec fn cycles_billed(processes: [ProcessTime], account: Int) -> Int {
  processes.sum(each => if each.billed_to is some(id) and Int(id) == account {
    each.cycles
  } else {
    0
  })
}

spec fn cycles_unbilled(processes: [ProcessTime]) -> Int {
  processes.sum(each => if each.billed_to is none { each.cycles } else { 0 })
}

// The cycles that the bill by process gives to each account.
fn Statement.billed_by_process(self) -> List<Int> {
  claim result.size == @accounts.size and result.sum() + cycles_unbilled(@processes) == @busy
  claim every account, cycles in result { cycles == cycles_billed(@processes, account) }

  var billed = List.filled(@accounts.size, 0)
  for done, process in @processes {
    spec seen = @processes[..done]

    invariant billed.sum() + cycles_unbilled(seen) == seen.sum(each => each.cycles)

    if process.billed_to is some(id) { billed[Int(id)] += process.cycles }
  }

  billed
}

// The cycles that the bill by process gives to no tenant.
fn Statement.unbilled(self) -> Int {
  @processes.sum(process => if process.billed_to is none { process.cycles } else { 0 })
}

fn Statement.summary(self) -> Text {
  times =
    "The machine was busy for {@busy.with_commas()} cycles, and idle for {@idle.with_commas()}.\n"
  if @busy == 0 { return times }

  tenths = @unbilled().mul_div(1000, @busy, :half_even) else panic("a part is at most the whole")
  "{times}The bill by process leaves {tenths / 10}.{tenths % 10}% of the busy cycles billed to nobody.\n"
}

fn row(labels: [Str], amounts: [Int]) -> Row {
  labels.map(label => "{label}") + amounts.map(amount => amount.with_commas())
}

// The first row has the headings. `labels` is how many columns come before the amounts.
fn section(title: Str, rows: [Row], labels: Size = 1) -> Text {
  alignments =
    List.filled_by(rows[0].size, at => if at < labels { Align.left } else { Align.right })
  "{title}\n{unicode.format_table(rows, alignments)}"
}
