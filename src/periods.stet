// The ledger's cycles, by billing period. A period begins with its first busy cycle, and stays the
// latest until another begins. So a batch that's settled exactly at a close is in the closing one.
import ./charges { Activity, Charges, Column }
import ./ledger { Payer }
import ./split { Cycles }
import ./workload { Count }

pub data Period {
  number: Count,
  tenants: Map<Size, Charges> = Map(),  // By account. Only those that were charged are here.
  overhead: Cycles = 0,
  held: Cycles = 0,  // Spent by the period's end, for batches that aren't yet settled.
  busy: Cycles = 0,
}

// The account that some cycles go to, and its column.
pub data Debit { account: Size, payer: Payer, activity: Activity }

pub data TooManyRows { limit: Size }

pub const closing_rows = 3  // A period's overhead, held cycles and busy cycles.

pub type Periods {
  pub readonly length: Count,
  pub readonly list: List<Period> = [],  // Those that have a busy cycle, in order.
  pub readonly rows: Size = 0,           // What those come to in the invoices.
  pub readonly max_rows: Size,
}
  // What a period charges and leaves held is what it spent and what was held before it.
  claim every at, period in @list {
    period.tenant_total() + period.overhead + period.held
      == period.busy + if at == 0 { 0 } else { @list[at - 1].held }
  }

  claim @rows == @list.sum(period => closing_rows + period.tenants.size)

pub spec fn Period.tenant_total(self) -> Int { @tenants.entry_list().sum(each => each.value.total) }

pub spec fn Period.charged(self, tenant: Int, column: Column) -> Int {
  @tenants.entry_list()
    .sum(each => if each.key == tenant { each.value.cycles_in(column) } else { 0 })
}

// A column of a tenant's rows, added up as far as the period whose number is `last`.
pub spec fn Periods.charged_through(self, last: Int, tenant: Int, column: Column) -> Int {
  @list.sum(period => if period.number <= last { period.charged(tenant, column) } else { 0 })
}

pub spec fn Periods.charged(self, tenant: Int, column: Column) -> Int {
  @charged_through(Int.max_value(), tenant, column)
}

// Whether the latest period's close is at `time` or later.
pub spec fn Periods.is_open_at(self, time: Int) -> Bool {
  @list.last() is some(latest) and time <= latest.number * @length
}

// How many of the cycles from `start` to `end` have been spent when period `last` closes.
pub spec fn Periods.spent_through(self, last: Int, start: Int, end: Int) -> Int {
  max(min(end, last * @length) - start, 0)
}

// What a charge adds to a tenant's column.
pub spec fn Debit.adds(self, tenant: Int, column: Column, cycles: Int, after_exit: Int) -> Int {
  if @payer is :overhead or @account != tenant { return 0 }
  match column {
    :activity(activity) => if activity == @activity { cycles } else { 0 }
    :total => cycles
    :after_exit => after_exit
  }
}

pub fn Periods.new(length: Count, max_rows: Size) -> Periods { Periods { length, max_rows } }

// The period of the cycle that begins at `time`.
fn Periods.number_at(self, time: Cycles) -> Count { time / @length + 1 }

// How many cycles are left in that period.
fn Periods.cycles_left_at(self, time: Cycles) -> Count { @length - time % @length }

pub fn Periods.held(self) -> Cycles { @list.last()?.held else 0 }

// Fails if there are too many rows, or would be with some more periods. A tenant's row only counts
// once it has been charged.
pub fn Periods.check_rows(self, more_periods: Int = 0) {
  if i128(more_periods) * closing_rows + @rows > @max_rows { fail TooManyRows { limit: @max_rows } }
}

// How many more periods there will be, once the machine has been busy from `start` to `end`.
pub fn Periods.begun_by(self, start: Cycles, end: Cycles) -> Int {
  if start >= end { return 0 }
  first = @number_at(start)
  @number_at(end - 1) - first + Int(@list.last()?.number != first)
}

// Enters a busy stretch, divided at each close. With no debit, its cycles are held for a batch.
pub fn Periods.spend(edit self, start: Cycles, end: Cycles, debit: Debit?, has_exited: Bool) {
  proved require start <= end

  claim @length == old @length and @max_rows == old @max_rows
  claim if fails { identical(self, old self) }
  claim if succeeds {
    @held() == (old self).held() + if debit is none { end - start } else { 0 }
  }

  claim if succeeds {
    if start < end { @is_open_at(end) } else { identical(self, old self) }
  }

  // By each close, a tenant has been charged for just the cycles that were spent before it.
  claim if succeeds {
    charges_as_spent(old self, self, start, end, debit, has_exited)
  }

  @check_rows(more_periods: @begun_by(start, end))
  var time = start
  while time < end {
    invariant start <= time <= end and @length == old @length and @max_rows == old @max_rows
    invariant charges_as_spent(old self, self, start, time, debit, has_exited)

    cycles = min(end - time, @cycles_left_at(time))
    @enter(@number_at(time), debit, cycles, after_exit: if has_exited { cycles } else { 0 })
    time += cycles
  }
}

pub spec fn charges_as_spent(
  was: Periods,
  now: Periods,
  start: Int,
  end: Int,
  debit: Debit?,
  has_exited: Bool,
) -> Bool {
  every last: Int, tenant: Int, column: Column {
    cycles = was.spent_through(last, start, end)
    now.charged_through(last, tenant, column) - was.charged_through(last, tenant, column)
      == if debit is some(known) {
        known.adds(tenant, column, cycles, if has_exited { cycles } else { 0 })
      } else {
        0
      }
  }
}

// Enters cycles that are all spent in one period, which becomes the latest.
fn Periods.enter(edit self, number: Count, debit: Debit?, cycles: Cycles, after_exit: Cycles) {
  proved require after_exit <= cycles

  claim @list.last()?.number == number
    and @held() == (old self).held() + if debit is none { cycles } else { 0 }
  claim charges_in_latest(old self, self, debit, cycles, after_exit)

  if @list.last()?.number != number {
    @list.push(Period { number, held: @held() })
    @rows += closing_rows
  }

  edit period = @list[@list.size - 1]
  period.busy += cycles
  match debit {
    some(known) => period.charge(known, cycles, after_exit, edit @rows)
    none => period.held += cycles
  }
}

// Charges a share of a batch's held cycles, in the latest period.
pub fn Periods.release(edit self, debit: Debit, cycles: Cycles, after_exit: Cycles) {
  proved require after_exit <= cycles

  claim @list.last()?.number == old @list.last()?.number and @held() == (old self).held() - cycles
  claim charges_in_latest(old self, self, debit, cycles, after_exit)

  if cycles == 0 { return }  // There may be no period yet.
  edit period = @list[@list.size - 1]
  period.held -= cycles
  period.charge(debit, cycles, after_exit, edit @rows)
}

// Whether the only new charge is the debit's, if there is one, and is in the latest period.
pub spec fn charges_in_latest(
  was: Periods,
  now: Periods,
  debit: Debit?,
  cycles: Int,
  after_exit: Int,
) -> Bool {
  every last: Int, tenant: Int, column: Column {
    now.charged_through(last, tenant, column) - was.charged_through(last, tenant, column)
      == if debit is some(known) and now.list.last() is some(latest) and latest.number <= last {
        known.adds(tenant, column, cycles, after_exit)
      } else {
        0
      }
  }
}

// A tenant's first charge in a period adds one to `rows`.
fn Period.charge(edit self, debit: Debit, cycles: Cycles, after_exit: Cycles, edit rows: Size) {
  proved require after_exit <= cycles

  claim every tenant: Int, column: Column {
    @charged(tenant, column) - (old self).charged(tenant, column)
      == debit.adds(tenant, column, cycles, after_exit)
  }

  if cycles == 0 { return }
  match debit.payer {
    :overhead => @overhead += cycles
    :tenant => {
      if not @tenants.has(debit.account) { rows += 1 }
      edit charges = @tenants.get_or_insert(debit.account, Charges {})
      charges.add(debit.activity, cycles, after_exit)
    }
  }
}
