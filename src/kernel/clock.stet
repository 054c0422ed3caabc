// The machine's time, and the check before a run that each process could fit in it.
part of kernel

// The machine's time. Use it for anything that's scheduled or compared with an event or a close.
// `ledger.now` only says how far the books have got, and is behind while groups' turns are
// uncharged.
fn Kernel.now(self) -> Cycles { @ledger.now + @turns.uncharged }

// Returns the time that's a number of cycles from now.
fn Kernel.after(self, cycles: Cycles) -> Cycles {
  @now().checked_add(cycles) else fail ClockOverflow {}
}

// It's negative if an event is overdue. With none to come, it's the time until the clock ends.
fn Kernel.time_to_event(self) -> Int { (@timeline.next_time() else Int.max_value()) - @now() }

// The time until the ledger's latest period closes. It's 0 or less if that has closed, and the
// ledger hasn't begun another.
fn Kernel.time_to_latest_close(self) -> Int { @ledger.latest_close() - @now() }

// A process that doesn't fit could take billions of repeats to reach the clock's end.
fn fits_on_clock(workload: Workload, process: Process) -> Bool {
  claim result == (earliest_exit(workload, process) <= Int.max_value())

  var round = i128(0)
  for step in workload.scripts[process.script] {
    if step is :work(cycles) | :sleep(cycles) { round += cycles }
  }

  round <= (Int.max_value() - process.start) / process.rounds
}
