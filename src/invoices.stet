// Prices each period's charges, and prints them as rows for a spreadsheet.
import ./ledger { Ledger }
import ./periods { Charges, Period }
import ./split { Cycles }
import ./workload { Cents, Count, Price, TenantId, Workload }

pub data NoPrice { tenant: Text }
pub data AmountTooLarge { tenant: Text }

pub data Line { tenant: Size, charges: Charges, amount: Cents }

// One period's rows.
pub data Invoice { period: Count, lines: List<Line>, overhead: Cycles, held: Cycles, busy: Cycles }

pub type Invoices {
  pub readonly names: List<Text>,  // By account.
  pub readonly list: List<Invoice>,
}

// Returns each tenant's price, in the order that they were declared.
pub fn prices_in(workload: Workload) -> List<Price> {
  var prices = List<Price>()
  for at, tenant in workload.tenants {
    price = workload.own_prices.get(TenantId.at(workload.tenants, at)) else workload.general_price
    prices.push(price else fail NoPrice { tenant })
  }

  prices
}

// What a tenant has been invoiced for so far.
data Tab { cycles: Cycles = 0, cents: Cents = 0 }

pub fn Invoices.of(ledger: Ledger, prices: [Price]) -> Invoices {
  periods = ledger.periods else panic("a ledger that's invoiced keeps its periods")
  periods.check_rows(ledger.now, ledger.now)
  names = ledger.accounts.map(account => account.name)
  var tabs = List.filled(prices.size, Tab {}), list = List<Invoice>()
  for period in periods.list { list.push(invoice_for(period, names, prices, edit tabs)) }

  Invoices { names, list }
}

// All of a tenant's cycles so far are priced afresh, so that fractions of a cent carry forward.
fn invoice_for(period: Period, names: [Text], prices: [Price], edit tabs: List<Tab>) -> Invoice {
  var lines = List<Line>()
  for entry in period.tenants.entry_list().sorted_by(each => each.key) {
    (tenant, charges) = (entry.key, entry.value)
    cycles = tabs[tenant].cycles + charges.total
    cents = cycles.mul_div(prices[tenant].cents, prices[tenant].per, :floor)
      else fail AmountTooLarge { tenant: names[tenant] }
    lines.push(Line { tenant, charges, amount: cents - tabs[tenant].cents })
    tabs[tenant] = Tab { cycles, cents }
  }

  Period { number, overhead, held, busy, .. } = period
  Invoice { period: number, lines, overhead, held, busy }
}

const heading =
  "period,payer,own work,in servers,switches,interrupts,flushes,total,after exit,amount"

// Passes on a row at a time, since a long name may be in every period. No name needs quotes.
pub fn Invoices.write<E>(self, add: fn([u8]) fails E) {
  add("{heading}\n")
  for invoice in @list {
    for line in invoice.lines {
      add("{invoice.period},{@names[line.tenant]},{line.cells()}\n")
    }

    add("{invoice.period},declared overhead,,,,,,{invoice.overhead},,\n")
    add("{invoice.period},held at close,,,,,,{invoice.held},,\n")
    add("{invoice.period},busy cycles,,,,,,{invoice.busy},,\n")
  }
}

fn Line.cells(self) -> Text {
  Charges { own, served, switches, interrupts, flushes, total, after_exit } = @charges
  amount = "{@amount / 100}.{(@amount % 100).zero_pad(2)}"
  "{own},{served},{switches},{interrupts},{flushes},{total},{after_exit},{amount}"
}
