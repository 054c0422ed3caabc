// The columns of a tenant's line in the statement, and of its rows in the invoices.
import ./split { Cycles }

pub type Activity = own | served | switch | interrupt | flush

// What one payer was charged, in a whole run or in one period.
pub data Charges {
  own: Cycles = 0,
  served: Cycles = 0,
  switches: Cycles = 0,
  interrupts: Cycles = 0,
  flushes: Cycles = 0,
  total: Cycles = 0,
  after_exit: Cycles = 0,  // The part of the total whose requester had exited.
}

pub fn Charges.add(edit self, activity: Activity, cycles: Cycles, after_exit: Cycles) {
  proved require after_exit <= cycles

  claim never allocates

  @total += cycles
  @after_exit += after_exit
  match activity {
    :own => @own += cycles
    :served => @served += cycles
    :switch => @switches += cycles
    :interrupt => @interrupts += cycles
    :flush => @flushes += cycles
  }
}

pub type Column = activity(Activity) | total | after_exit

pub spec fn Charges.cycles_in(self, column: Column) -> Int {
  match column {
    :activity(:own) => @own
    :activity(:served) => @served
    :activity(:switch) => @switches
    :activity(:interrupt) => @interrupts
    :activity(:flush) => @flushes
    :total => @total
    :after_exit => @after_exit
  }
}
