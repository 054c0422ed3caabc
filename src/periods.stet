// The ledger's cycles, by billing period. A period begins with its first busy cycle, and stays the
// latest until another begins. So a batch that's settled exactly at a close is in the closing one.
import ./ledger { Activity, Payer }
import ./split { Cycles }
import ./workload { Count }

// What one tenant was charged in one period.
pub data Charges {
  own: Cycles = 0,
  served: Cycles = 0,
  switches: Cycles = 0,
  interrupts: Cycles = 0,
  flushes: Cycles = 0,
  total: Cycles = 0,
  after_exit: Cycles = 0,
}

pub data Period {
  number: Count,
  tenants: Map<Size, Charges> = Map(),  // By account. Only those that were charged are here.
  overhead: Cycles = 0,
  held: Cycles = 0,  // Spent by the period's end, and not yet charged.
  busy: Cycles = 0,
}

// The account that some cycles go to, and its column.
pub data Debit { account: Size, payer: Payer, activity: Activity }

pub data TooManyRows { limit: Size }

const closing_rows = 3  // A period's overhead, held cycles and busy cycles.

pub type Periods {
  pub readonly length: Count,
  pub readonly list: List<Period> = [],  // Those that have a busy cycle, in order.
  pub readonly rows: Size = 0,           // What those come to in the invoices.
  pub readonly max_rows: Size,
}

pub fn Periods.new(length: Count, max_rows: Size) -> Periods { Periods { length, max_rows } }

// The period of the cycle that begins at `time`.
fn Periods.number_at(self, time: Cycles) -> Count { time / @length + 1 }

// How many cycles are left in that period.
pub fn Periods.time_to_close(self, time: Cycles) -> Count { @length - time % @length }

fn Periods.held(self) -> Cycles { @list.last()?.held else 0 }

// Fails if there are too many rows, or will be once the machine has been busy from `start` to
// `end`. A tenant's row only counts once it has been charged.
pub fn Periods.check_rows(self, start: Cycles, end: Cycles) {
  var new_periods = 0
  if start < end {
    first = @number_at(start)
    new_periods = @number_at(end - 1) - first + Int(@list.last()?.number != first)
  }

  if i128(new_periods) * closing_rows + @rows > @max_rows { fail TooManyRows { limit: @max_rows } }
}

// Enters a busy stretch, divided at each close. Its cycles stay held if there's no debit.
pub fn Periods.spend(edit self, start: Cycles, end: Cycles, debit: Debit?, has_exited: Bool) {
  @check_rows(start, end)
  var time = start
  while time < end {
    cycles = min(end - time, @time_to_close(time))
    @hold(@number_at(time), cycles)
    if debit is some(known) {
      @charge(known, cycles, if has_exited { cycles } else { 0 })
    }

    time += cycles
  }
}

fn Periods.hold(edit self, number: Count, cycles: Cycles) {
  if @list.last()?.number != number {
    @list.push(Period { number, held: @held() })
    @rows += closing_rows
  }

  edit period = @list[@list.size - 1]
  period.busy += cycles
  period.held += cycles
}

// Charges held cycles, in the latest period.
pub fn Periods.charge(edit self, debit: Debit, cycles: Cycles, after_exit: Cycles) {
  if cycles == 0 { return }
  edit period = @list[@list.size - 1]
  period.held -= cycles
  match debit.payer {
    :overhead => period.overhead += cycles
    :tenant => {
      if not period.tenants.has(debit.account) { @rows += 1 }
      edit charges = period.tenants.get_or_insert(debit.account, Charges {})
      charges.add(debit.activity, cycles, after_exit)
    }
  }
}

fn Charges.add(edit self, activity: Activity, cycles: Cycles, after_exit: Cycles) {
  @total += cycles
  @after_exit += after_exit
  match activity {
    :own => @own += cycles
    :served => @served += cycles
    :switch => @switches += cycles
    :interrupt => @interrupts += cycles
    :flush => @flushes += cycles
  }
}
