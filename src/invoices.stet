// Prices each period's charges, and prints them as rows for a spreadsheet.
import ./charges { Charges, Column }
import ./ledger { Account, Ledger }
import ./periods { Period, closing_rows }
import ./split { Cycles }
import ./workload { Cents, Count, Price, TenantId, Workload }

pub data NoPrice { tenant: Text }
pub data AmountTooLarge { tenant: Text }

// What a tenant's cycles cost, and the least that's worth an invoice.
pub data Terms { price: Price, minimum: Cents }

pub data Line { tenant: Size, charges: Charges, amount: Cents }

// One period's rows.
pub data Invoice { period: Count, lines: List<Line>, overhead: Cycles, held: Cycles, busy: Cycles }

pub type Invoices {
  pub readonly accounts: List<Account>,  // As they are in the statement.
  pub readonly list: List<Invoice>,
}
  // A tenant's rows add up to its line of the statement, in every column.
  claim every tenant, account in @accounts {
    every column: Column {
      cycles_in(@list, tenant, column)
        == if account.payer is :tenant { account.charges.cycles_in(column) } else { 0 }
    }
  }

  // What a period charges and leaves held is what it spent and what was held before it.
  claim every at, invoice in @list {
    invoice.lines.sum(line => line.charges.total) + invoice.overhead + invoice.held
      == invoice.busy + if at == 0 { 0 } else { @list[at - 1].held }
  }

  claim if @list.last() is some(last) { last.held == 0 }

spec fn cycles_in_lines(lines: [Line], tenant: Int, column: Column) -> Int {
  lines.sum(line => if line.tenant == tenant { line.charges.cycles_in(column) } else { 0 })
}

spec fn cents_in_lines(lines: [Line], tenant: Int) -> Int {
  lines.sum(line => if line.tenant == tenant { line.amount } else { 0 })
}

spec fn cycles_in(list: [Invoice], tenant: Int, column: Column) -> Int {
  list.sum(invoice => cycles_in_lines(invoice.lines, tenant, column))
}

spec fn cents_in(list: [Invoice], tenant: Int) -> Int {
  list.sum(invoice => cents_in_lines(invoice.lines, tenant))
}

pub spec fn Invoices.rows(self) -> Int { @list.sum(invoice => invoice.lines.size + 3) }

// By every close, a tenant's amounts add up to the price of its cycles so far, rounded down once,
// apart from what's put off, which is less than its minimum.
pub spec fn is_priced_by(list: [Invoice], terms: [Terms]) -> Bool {
  every count in 0..=list.size {
    every tenant, own in terms {
      put_off = cost_of(cycles_in(list[..count], tenant, :total), own.price)
        - cents_in(list[..count], tenant)
      put_off == 0 or 0 < put_off < own.minimum
    }
  }
}

// In the end, nothing is put off: a tenant's amounts add up to the price of its total.
pub spec fn is_invoiced_in_full(list: [Invoice], accounts: [Account], terms: [Terms]) -> Bool {
  every tenant, own in terms {
    if accounts.get(tenant) is some(account) and account.payer is :tenant {
      cents_in(list, tenant) == cost_of(account.charges.total, own.price)
    }
  }
}

// At each close, a tenant is invoiced for all that it owes, or for nothing if that may be put off.
// No other tenant's terms come into it.
pub spec fn keeps_minimums(list: [Invoice], accounts: [Account], terms: [Terms]) -> Bool {
  every at, invoice in list {
    every tenant, own in terms {
      cycles =
        cycles_in(list[..at], tenant, :total) + cycles_in_lines(invoice.lines, tenant, :total)
      cents_in_lines(invoice.lines, tenant)
        == amount_due(cycles, cents_in(list[..at], tenant), own, total_of(accounts, tenant))
    }
  }
}

// The amount for a tenant that has been charged `cycles` of its `total`, and invoiced for `cents`.
spec fn amount_due(cycles: Int, cents: Int, terms: Terms, total: Int) -> Int {
  owed = cost_of(cycles, terms.price) - cents
  if owed < terms.minimum and cycles != total { 0 } else { owed }
}

spec fn total_of(accounts: [Account], tenant: Int) -> Int {
  accounts.get(tenant)?.charges.total else 0
}

spec fn cost_of(cycles: Int, price: Price) -> Int { cycles * price.cents / price.per }

// Returns each tenant's terms, in the order that they were declared.
pub fn terms_in(workload: Workload) -> List<Terms> {
  var terms = List<Terms>()
  for at, tenant in workload.tenants {
    id = TenantId.at(workload.tenants, at)
    price = workload.prices.get(id) else fail NoPrice { tenant }
    minimum = workload.minimums.get(id) else 0
    terms.push(Terms { price, minimum })
  }

  terms
}

// What a tenant's rows add up to so far.
data Tab { cycles: Cycles = 0, cents: Cents = 0 }

pub fn Invoices.of(ledger: Ledger, terms: [Terms]) -> Invoices {
  proved require ledger.holds.size() == 0

  claim if succeeds {
    result.accounts == ledger.accounts
      and is_priced_by(result.list, terms)
      and is_invoiced_in_full(result.list, result.accounts, terms)
      and keeps_minimums(result.list, result.accounts, terms)
  }

  claim if succeeds {
    ledger.periods is some(kept)
      and result.rows() == kept.rows <= kept.max_rows
      and result.list.size == kept.list.size
      and every at, invoice in result.list { is_invoice_for(invoice, kept.list[at]) }
  }

  periods = ledger.periods else panic("a ledger that's invoiced keeps its periods")

  // The run only checks before it spends, so its last charges may have added too many rows.
  periods.check_rows()

  accounts = ledger.accounts
  var tabs = List.filled(terms.size, Tab {}), list = List<Invoice>()
  for done, period in periods.list {
    invariant list.size == done and is_priced_by(list, terms) and are_priced(tabs, accounts, terms)
    invariant keeps_minimums(list, accounts, terms)
    invariant list.sum(invoice => invoice.lines.size + 3)
      == periods.list[..done].sum(each => closing_rows + each.tenants.size)
    invariant every tenant: Int, column: Column {
      cycles_in(list, tenant, column)
        == periods.list[..done].sum(each => each.charged(tenant, column))
    }

    invariant every tenant, tab in tabs {
      tab.cycles == cycles_in(list, tenant, :total) and tab.cents == cents_in(list, tenant)
    }

    list.push(invoice_for(period, accounts, terms, edit tabs))
  }

  Invoices { accounts, list }
}

spec fn are_priced(tabs: [Tab], accounts: [Account], terms: [Terms]) -> Bool {
  tabs.size == terms.size and every at, tab in tabs {
    put_off = cost_of(tab.cycles, terms[at].price) - tab.cents
    put_off == 0 or (0 < put_off < terms[at].minimum and tab.cycles != total_of(accounts, at))
  }
}

spec fn is_invoice_for(invoice: Invoice, period: Period) -> Bool {
  (invoice.period, invoice.overhead, invoice.held, invoice.busy)
      == (period.number, period.overhead, period.held, period.busy)
    and invoice.lines.size == period.tenants.size
    and invoice.lines.sum(line => line.charges.total) == period.tenant_total()
    and every tenant: Int, column: Column {
      cycles_in_lines(invoice.lines, tenant, column) == period.charged(tenant, column)
    }
}

// All of a tenant's cycles so far are priced afresh, so that fractions of a cent carry forward.
fn invoice_for(
  period: Period,
  accounts: [Account],
  terms: [Terms],
  edit tabs: List<Tab>,
) -> Invoice {
  proved require are_priced(tabs, accounts, terms)

  claim if succeeds {
    is_invoice_for(result, period) and are_priced(tabs, accounts, terms)
  }

  claim if succeeds {
    every tenant, was in old tabs {
      tabs[tenant].cycles == was.cycles + cycles_in_lines(result.lines, tenant, :total)
        and tabs[tenant].cents == was.cents + cents_in_lines(result.lines, tenant)
        and cents_in_lines(result.lines, tenant)
          == amount_due(tabs[tenant].cycles, was.cents, terms[tenant], total_of(accounts, tenant))
    }
  }

  entries = period.tenants.entry_list().sorted_by(each => each.key)
  var lines = List<Line>()
  for done, entry in entries {
    invariant lines.size == done and are_priced(tabs, accounts, terms)
    invariant lines.sum(line => line.charges.total) == entries[..done].sum(each => each.value.total)
    invariant every who: Int, column: Column {
      cycles_in_lines(lines, who, column) == entries[..done].sum(each => if each.key == who {
        each.value.cycles_in(column)
      } else {
        0
      })
    }

    invariant every who, was in old tabs {
      tabs[who].cycles == was.cycles + cycles_in_lines(lines, who, :total)
        and tabs[who].cents == was.cents + cents_in_lines(lines, who)
    }

    invariant every who, was in old tabs {
      tabs[who].cents - was.cents
        == amount_due(tabs[who].cycles, was.cents, terms[who], total_of(accounts, who))
    }

    // A tenant has one row at most.
    invariant every at in done..entries.size {
      tabs.get(entries[at].key) == (old tabs).get(entries[at].key)
    }

    (tenant, charges) = (entry.key, entry.value)
    Terms { price, minimum } = terms[tenant]
    cycles = tabs[tenant].cycles + charges.total
    cost = cycles.mul_div(price.cents, price.per, :floor)
      else fail AmountTooLarge { tenant: accounts[tenant].name }
    prove cost >= cost_of(tabs[tenant].cycles, price)  // More cycles never cost less.
    owed = cost - tabs[tenant].cents

    // Anything that was put off at a tenant's last row would never be invoiced.
    is_last_row = cycles == accounts[tenant].charges.total
    amount = if owed >= minimum or is_last_row { owed } else { 0 }
    lines.push(Line { tenant, charges, amount })
    tabs[tenant] = Tab { cycles, cents: tabs[tenant].cents + amount }
  }

  Period { number, overhead, held, busy, .. } = period
  Invoice { period: number, lines, overhead, held, busy }
}

const heading =
  "period,payer,own work,in servers,switches,interrupts,flushes,total,after exit,amount"

// Passes on a row at a time, since a long name may be in every period. No name needs quotes.
pub fn Invoices.write<E>(self, add: fn([u8]) fails E) {
  add("{heading}\n")
  for invoice in @list {
    for line in invoice.lines {
      add("{invoice.period},{@accounts[line.tenant].name},{line.cells()}\n")
    }

    add("{invoice.period},declared overhead,,,,,,{invoice.overhead},,\n")
    add("{invoice.period},held at close,,,,,,{invoice.held},,\n")
    add("{invoice.period},busy cycles,,,,,,{invoice.busy},,\n")
  }
}

fn Line.cells(self) -> Text {
  Charges { own, served, switches, interrupts, flushes, total, after_exit } = @charges
  amount = "{@amount / 100}.{(@amount % 100).zero_pad(2)}"
  "{own},{served},{switches},{interrupts},{flushes},{total},{after_exit},{amount}"
}
