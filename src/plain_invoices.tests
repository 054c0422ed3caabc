// The rows that the plain kernel's journal should come to. Each is added up afresh.
import ./plain_kernel { Entry, Journal }
import ./plans { Plan }

const columns: List<Text> = ["own", "served", "switches", "interrupts", "flushes"]

pub fn plain_invoices(plan: Plan, journal: Journal) -> List<Text> {
  var rows: List<Text> = [
    "period,payer,own work,in servers,switches,interrupts,flushes,total,after exit,amount",
  ]

  end = journal.busy.last() else return rows
  length = plan.period else end
  var invoiced = Map<Text, Int>()
  for number in 1..=end.ceil_div(length) {
    (open, close) = ((number - 1) * length, number * length)
    busy = journal.busy.count(cycle => open < cycle <= close)
    if busy == 0 { continue }

    so_far = journal.entries.filter(entry => entry.cycle <= close)
    entries = so_far.filter(entry => entry.cycle > open)
    for tenant in plan.tenants {
      mine = entries.filter(entry => entry.payer == tenant)
      if mine.is_empty() { continue }

      price = plan.prices.get(tenant) else plan.prices[""]
      cycles = total(so_far.filter(entry => entry.payer == tenant))
      owed = cycles * price.cents / price.per - (invoiced.get(tenant) else 0)
      minimum = plan.minimums.get(tenant) else plan.minimums.get("")
      has_next_row = journal.entries.any(entry => entry.payer == tenant and entry.cycle > close)
      cents = if minimum is some(least) and owed < least and has_next_row { 0 } else { owed }
      invoiced.get_or_insert(tenant, 0) += cents
      cells = columns.map(column => total(mine.filter(entry => entry.column == column)))
        + [total(mine), mine.sum(entry => entry.after_exit)]
      amount = "{cents / 100}.{cents / 10 % 10}{cents % 10}"
      rows.push("{number},{tenant},{cells.map(cell => "{cell}").join(",")},{amount}")
    }

    overhead = total(entries.filter(entry => not plan.tenants.has(entry.payer)))
    held = journal.busy.count(cycle => cycle <= close) - total(so_far)
    rows.push("{number},declared overhead,,,,,,{overhead},,")
    rows.push("{number},held at close,,,,,,{held},,")
    rows.push("{number},busy cycles,,,,,,{busy},,")
  }

  rows
}

fn total(entries: [Entry]) -> Int { entries.sum(entry => entry.cycles) }
