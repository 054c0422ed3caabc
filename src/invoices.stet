// Prices each period's charges, and prints them as rows for a spreadsheet.
import ./ledger { Account, Ledger }
import ./periods { Charges, Column, Period, closing_rows }
import ./split { Cycles }
import ./workload { Cents, Count, Price, TenantId, Workload }

pub data NoPrice { tenant: Text }
pub data AmountTooLarge { tenant: Text }

// What a tenant's cycles cost, and the least that's worth an invoice.
pub data Terms { price: Price, minimum: Cents }

pub data Line { tenant: Size, charges: Charges, amount: Cents }

// One period's rows.
pub data Invoice { period: Count, lines: List<Line>, overhead: Cycles, held: Cycles, busy: Cycles }

pub type Invoices {
  pub readonly accounts: List<Account>,  // As they are in the statement.
  pub readonly list: List<Invoice>,
}
  // A tenant's rows add up to its line of the statement, in every column.
  claim every tenant, account in @accounts {
    every column: Column {
      cycles_in(@list, tenant, column)
        == if account.payer is :tenant { account.cycles_in(column) } else { 0 }
    }
  }

  // What a period charges and leaves held is what it spent and what was held before it.
  claim every at, invoice in @list {
    invoice.lines.sum(line => line.charges.total) + invoice.overhead + invoice.held
      == invoice.busy + if at == 0 { 0 } else { @list[at - 1].held }
  }

  claim if @list.last() is some(last) { last.held == 0 }

spec fn cycles_in_lines(lines: [Line], tenant: Int, column: Column) -> Int {
  lines.sum(line => if line.tenant == tenant { line.charges.cycles_in(column) } else { 0 })
}

spec fn cents_in_lines(lines: [Line], tenant: Int) -> Int {
  lines.sum(line => if line.tenant == tenant { line.amount } else { 0 })
}

spec fn cycles_in(list: [Invoice], tenant: Int, column: Column) -> Int {
  list.sum(invoice => cycles_in_lines(invoice.lines, tenant, column))
}

spec fn cents_in(list: [Invoice], tenant: Int) -> Int {
  list.sum(invoice => cents_in_lines(invoice.lines, tenant))
}

pub spec fn Invoices.rows(self) -> Int { @list.sum(invoice => invoice.lines.size + 3) }

// By every close, a tenant's amounts add up to the price of its cycles so far, rounded down once,
// apart from what's put off, which is less than its minimum.
pub spec fn is_priced_by(list: [Invoice], terms: [Terms]) -> Bool {
  every count in 0..=list.size {
    every tenant, own in terms {
      put_off = cost_of(cycles_in(list[..count], tenant, :total), own.price)
        - cents_in(list[..count], tenant)
      put_off == 0 or 0 < put_off < own.minimum
    }
  }
}

spec fn cost_of(cycles: Int, price: Price) -> Int { cycles * price.cents / price.per }

// Returns each tenant's terms, in the order that they were declared.
pub fn terms_in(workload: Workload) -> List<Terms> {
  var terms = List<Terms>()
  for at, tenant in workload.tenants {
    id = TenantId.at(workload.tenants, at)
    price = workload.own_prices.get(id) else workload.general_price else fail NoPrice { tenant }
    minimum = workload.own_minimums.get(id) else workload.general_minimum else 0
    terms.push(Terms { price, minimum })
  }

  terms
}

// What a tenant's rows add up to so far.
data Tab { cycles: Cycles = 0, cents: Cents = 0 }

pub fn Invoices.of(ledger: Ledger, terms: [Terms]) -> Invoices {
  proved require ledger.holds.size() == 0

  claim if succeeds {
    result.accounts == ledger.accounts and is_priced_by(result.list, terms)
  }

  claim if succeeds {
    ledger.periods is some(kept)
      and result.rows() == kept.rows <= kept.max_rows
      and result.list.size == kept.list.size
      and every at, invoice in result.list { is_invoice_for(invoice, kept.list[at]) }
  }

  periods = ledger.periods else panic("a ledger that's invoiced keeps its periods")
  periods.check_rows(ledger.now, ledger.now)
  accounts = ledger.accounts
  var tabs = List.filled(terms.size, Tab {}), list = List<Invoice>()
  for done, period in periods.list {
    invariant list.size == done and is_priced_by(list, terms) and are_priced(tabs, terms)
    invariant list.sum(invoice => invoice.lines.size + 3)
      == periods.list[..done].sum(each => closing_rows + each.tenants.size)
    invariant every tenant: Int, column: Column {
      cycles_in(list, tenant, column)
        == periods.list[..done].sum(each => each.charged(tenant, column))
    }

    invariant every tenant, tab in tabs {
      tab.cycles == cycles_in(list, tenant, :total) and tab.cents == cents_in(list, tenant)
    }

    list.push(invoice_for(period, accounts, terms, edit tabs))
  }

  Invoices { accounts, list }
}

spec fn are_priced(tabs: [Tab], terms: [Terms]) -> Bool {
  tabs.size == terms.size and every at, tab in tabs {
    put_off = cost_of(tab.cycles, terms[at].price) - tab.cents
    put_off == 0 or 0 < put_off < terms[at].minimum
  }
}

spec fn is_invoice_for(invoice: Invoice, period: Period) -> Bool {
  (invoice.period, invoice.overhead, invoice.held, invoice.busy)
      == (period.number, period.overhead, period.held, period.busy)
    and invoice.lines.size == period.tenants.size
    and invoice.lines.sum(line => line.charges.total) == period.tenant_total()
    and every tenant: Int, column: Column {
      cycles_in_lines(invoice.lines, tenant, column) == period.charged(tenant, column)
    }
}

// All of a tenant's cycles so far are priced afresh, so that fractions of a cent carry forward.
fn invoice_for(
  period: Period,
  accounts: [Account],
  terms: [Terms],
  edit tabs: List<Tab>,
) -> Invoice {
  proved require are_priced(tabs, terms)

  claim if succeeds { is_invoice_for(result, period) and are_priced(tabs, terms) }
  claim if succeeds {
    every tenant, was in old tabs {
      tabs[tenant].cycles == was.cycles + cycles_in_lines(result.lines, tenant, :total)
        and tabs[tenant].cents == was.cents + cents_in_lines(result.lines, tenant)
    }
  }

  entries = period.tenants.entry_list().sorted_by(each => each.key)
  var lines = List<Line>()
  for done, entry in entries {
    invariant lines.size == done and are_priced(tabs, terms)
    invariant lines.sum(line => line.charges.total) == entries[..done].sum(each => each.value.total)
    invariant every who: Int, column: Column {
      cycles_in_lines(lines, who, column) == entries[..done].sum(each => if each.key == who {
        each.value.cycles_in(column)
      } else {
        0
      })
    }

    invariant every who, was in old tabs {
      tabs[who].cycles == was.cycles + cycles_in_lines(lines, who, :total)
        and tabs[who].cents == was.cents + cents_in_lines(lines, who)
    }

    (tenant, charges) = (entry.key, entry.value)
    Terms { price, minimum } = terms[tenant]
    cycles = tabs[tenant].cycles + charges.total
    cost = cycles.mul_div(price.cents, price.per, :floor)
      else fail AmountTooLarge { tenant: accounts[tenant].name }
    owed = cost - tabs[tenant].cents

    // Anything that was put off at a tenant's last row would never be invoiced.
    is_last_row = cycles == accounts[tenant].total
    amount = if owed >= minimum or is_last_row { owed } else { 0 }
    lines.push(Line { tenant, charges, amount })
    tabs[tenant] = Tab { cycles, cents: tabs[tenant].cents + amount }
  }

  Period { number, overhead, held, busy, .. } = period
  Invoice { period: number, lines, overhead, held, busy }
}

const heading =
  "period,payer,own work,in servers,switches,interrupts,flushes,total,after exit,amount"

// Passes on a row at a time, since a long name may be in every period. No name needs quotes.
pub fn Invoices.write<E>(self, add: fn([u8]) fails E) {
  add("{heading}\n")
  for invoice in @list {
    for line in invoice.lines {
      add("{invoice.period},{@accounts[line.tenant].name},{line.cells()}\n")
    }

    add("{invoice.period},declared overhead,,,,,,{invoice.overhead},,\n")
    add("{invoice.period},held at close,,,,,,{invoice.held},,\n")
    add("{invoice.period},busy cycles,,,,,,{invoice.busy},,\n")
  }
}

fn Line.cells(self) -> Text {
  Charges { own, served, switches, interrupts, flushes, total, after_exit } = @charges
  amount = "{@amount / 100}.{(@amount % 100).zero_pad(2)}"
  "{own},{served},{switches},{interrupts},{flushes},{total},{after_exit},{amount}"
}
