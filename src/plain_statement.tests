// The statement that the plain kernel's bills should come to, with one space between its words.
import ./plain_kernel { Bills, Charges }
import ./plans { Plan }

const overheads: List<Text> = ["context switches", "timer interrupts", "stray packets"]

pub fn plain_statement(plan: Plan, bills: Bills) -> List<Text> {
  var lines: List<Text> = [
    "Charges by cause",
    "tenant own work in servers switches interrupts flushes total after exit",
  ]

  for tenant in plan.tenants {
    Charges { own, served, switches, interrupts, flushes, after_exit } = charges_of(bills, tenant)
    lines.push(line(tenant, [
      own,
      served,
      switches,
      interrupts,
      flushes,
      total_of(bills, tenant),
      after_exit,
    ]))
  }

  lines += ["", "Declared overhead", "kind cycles"]
  for kind in overheads { lines.push(line(kind, [total_of(bills, kind)])) }

  lines += ["", "Bill by process", "process billed to cycles"]
  lines.push(line("[kernel] (nobody)", [time_of(bills, "[kernel]")]))
  for process in plan.processes {
    lines.push(line("{process.name} {process.tenant}", [time_of(bills, process.name)]))
  }

  for name in plan.servers + ["[driver]", "[flusher]"] {
    lines.push(line("{name} (nobody)", [time_of(bills, name)]))
  }

  lines += ["", "The two bills compared", "payer by cause by process difference"]
  var unbilled = bills.busy
  for tenant in plan.tenants {
    caused = total_of(bills, tenant)
    billed =
      plan.processes.filter(each => each.tenant == tenant).sum(each => time_of(bills, each.name))
    lines.push(line(tenant, [caused, billed, caused - billed]))
    unbilled -= billed
  }

  overhead = overheads.sum(kind => total_of(bills, kind))
  lines.push(line("declared overhead", [overhead, 0, overhead]))
  lines.push(line("billed to nobody", [0, unbilled, -unbilled]))
  lines.push(line("busy cycles", [bills.busy, bills.busy, 0]))
  lines + summary(bills, unbilled)
}

fn summary(bills: Bills, unbilled: Int) -> List<Text> {
  (busy, idle) = (bills.busy.with_commas(), bills.idle.with_commas())
  var lines: List<Text> = ["", "The machine was busy for {busy} cycles, and idle for {idle}."]
  if bills.busy == 0 { return lines }

  // The nearest tenth of a percent, and in a tie the even one.
  choices = List.filled_by(1001, at => Int(at))
  tenths =
    choices.min_by(n => ((n * bills.busy - 1000 * unbilled).abs(), n % 2)) else panic("no choices")
  lines.push(
    "The bill by process leaves {tenths / 10}.{tenths % 10}% of the busy cycles billed to nobody."
  )
  lines
}

fn charges_of(bills: Bills, payer: Str) -> Charges { bills.by_cause.get(payer) else Charges {} }

fn total_of(bills: Bills, payer: Str) -> Int {
  charges = charges_of(bills, payer)
  charges.own + charges.served + charges.switches + charges.interrupts + charges.flushes
}

fn time_of(bills: Bills, process: Str) -> Int { bills.by_process.get(process) else 0 }

fn line(label: Str, amounts: [Int]) -> Text {
  "{label} {amounts.map(amount => amount.with_commas()).join(" ")}"
}
