// A simulated kernel with one processor. Its threads take turns, and each works through an inbox of
// messages. Every message has a billing tag, which the thread takes on while it handles it.
// This file has the kernel's state and its entry points.
part kernel/boot             // setting up for a workload
part kernel/clock            // the time, and whether a process fits in it
part kernel/events           // the event loop
part kernel/scheduler        // turns and context switches
part kernel/messages         // how a tag follows a request
part kernel/steps            // carrying out steps and jobs
part kernel/devices          // the disk, the network and their interrupts
part kernel/writeback        // dirty pages and flushes
part kernel/identical_turns  // taking many turns at once
part kernel/turn_charges     // charging for those
part kernel/backlog          // the limit on floods
part kernel/audit            // why a tenant pays for just what it caused
part kernel/holds            // why no hold is open at the end

import sorted { SortedMap }
import ./demand {
  Meter, charges_what_is_caused, cycles_of, demand, divides_by_what_is_caused, earliest_exit,
  packet_demand, process_demand, script_demand, steps_demand, steps_of, traffic_demand,
}
import ./invoices { Invoices, is_invoiced_in_full, is_priced_by, keeps_minimums, terms_in }
import ./kernel/group_tree { Group, GroupId, Groups, Waiting }
import ./ledger {
  Account, AccountId, Batch, ClockOverflow, Container, ContainerId, Contribution, HoldId, Ledger,
  ProcessId, Tag, is_charged_for, weight_of,
}
import ./periods { Periods }
import ./queue { Queue }
import ./split { Cycles, Weight }
import ./statement { Statement }
import ./timeline { Timeline }
import ./workload {
  Count, PortNumber, Process, Request, ScriptId, Step, TenantId, Traffic, Workload, has_no_circle,
}

// The cycles that no tenant pays for. Nothing else is ever charged as overhead.
table Overhead | label: Str {
  switch       | "context switches"
  timer        | "timer interrupts"
  stray        | "stray packets"
}

// The kernel's own threads.
type Daemon = driver | flusher

pub type ThreadId = index of Kernel.threads

data Thread {
  process: ProcessId,
  inbox: Queue<Message> = Queue.new(),  // The first is the one that it's handling.
  round: Int = 0,                       // How many times it has been through that message's script.
  step: Size = 0,
  spent: Cycles = 0,  // On that step, so far.
  stops: Size = 0,  // How often it has been preempted in that step, outside laps and groups.
  was_preempted: Bool = false,  // Whether the timer ended its latest turn.
}

type Kernel {
  workload: read Workload,
  ledger: Ledger,
  overhead: List<ContainerId>,  // One for each kind.
  own_process: ProcessId,       // Stands in for a process when no thread is on the processor.
  timeline: Timeline<Event> = Timeline.new(),
  threads: List<Thread> = [],
  daemons: List<ThreadId> = [],
  servers: List<ThreadId> = [],  // In rising order.
  ready: Deque<Waiting> = Deque(),
  running: ThreadId? = none,
  last_run: ThreadId? = none,
  turn_left: Cycles = 0,
  turns: IdenticalTurns = IdenticalTurns {},
  finished_on_disk: Queue<Cause> = Queue.new(),  // Each is waiting for its interrupt.
  network: Network = Network {},
  dirty: DirtyPages = DirtyPages {},
  unfinished: Size = 0,  // Packets, requests and flushes.
}

pub fn run(workload: Workload) -> Statement {
  proved require has_no_circle(workload.scripts)

  // A statement with nobody to bill would look like a quiet month.
  proved require not workload.tenants.is_empty()

  claim if succeeds { charges_what_is_caused(workload, result.accounts) }

  Statement.of(run_to_end(workload, periods: none))
}

pub fn invoice(workload: Workload) -> Invoices {
  proved require has_no_circle(workload.scripts)
  proved require not workload.tenants.is_empty()

  claim if succeeds { charges_what_is_caused(workload, result.accounts) }
  claim if succeeds { is_priced_by(result.list, terms_in(workload)) }
  claim if succeeds {
    is_invoiced_in_full(result.list, result.accounts, terms_in(workload))
  }

  claim if succeeds {
    keeps_minimums(result.list, result.accounts, terms_in(workload))
  }

  terms = terms_in(workload)

  // If there's no period, the first lasts as long as the clock does.
  periods = Periods.new(workload.period else Int.max_value(), workload.max_rows)
  Invoices.of(run_to_end(workload, periods), terms)
}

// Runs a workload until there's nothing left to do.
fn run_to_end(workload: Workload, take periods: Periods?) -> Ledger {
  proved require has_no_circle(workload.scripts)
  proved require if periods is some(given) { given.list.is_empty() }

  claim if succeeds { result.holds.size() == 0 }
  claim if succeeds { charges_what_is_caused(workload, result.accounts) }
  claim if succeeds { divides_by_what_is_caused(workload, result) }

  // The run begins just if each process could fit on the clock by itself.
  claim if every process in workload.processes {
    earliest_exit(workload, process) <= Int.max_value()
  } {
    boot called
  } else {
    (fails ClockOverflow(_)) and boot never called
  }

  if not workload.processes.all(process => fits_on_clock(workload, process)) {
    fail ClockOverflow {}
  }

  var kernel = boot(workload, periods)
  while kernel.advance() {
    // The claims rest on these, which holds.stet, audit.stet and backlog.stet explain.
    invariant kernel.tracks_holds()
      and kernel.is_within_limit()
      and kernel.is_in_order()
      and every meter: Meter { kernel.accounted(meter) == demand(workload, meter) }
  }

  if not kernel.is_drained() { panic("a run doesn't end while work is waiting") }
  proof settled_in_full(kernel)
  take kernel.ledger
}
