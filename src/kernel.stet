// A simulated kernel with one processor. Its threads take turns, and each works through an inbox of
// messages. Every message has a billing tag, which the thread takes on while it handles it.
part kernel/audit, kernel/backlog, kernel/boot, kernel/devices, kernel/holds
part kernel/identical_turns, kernel/messages, kernel/steps, kernel/turn_charges, kernel/writeback

import sorted { SortedMap }
import ./demand {
  Meter, charges_what_is_caused, cycles_of, demand, divides_by_what_is_caused, earliest_exit,
  packet_demand, process_demand, script_demand, steps_demand, steps_of, traffic_demand,
}
import ./kernel/group_tree { Group, GroupId, Groups, Waiting }
import ./invoices { Invoices, is_invoiced_in_full, is_priced_by, keeps_minimums, terms_in }
import ./ledger {
  Account, AccountId, Batch, ClockOverflow, Container, ContainerId, Contribution, HoldId, Ledger,
  ProcessId, Tag, is_charged_for, weight_of,
}
import ./periods { Periods }
import ./queue { Queue }
import ./split { Cycles, Weight }
import ./statement { Statement }
import ./timeline { Timeline }
import ./workload {
  Count, PortNumber, Process, Request, ScriptId, Step, TenantId, Traffic, Workload, has_no_circle,
}

// The cycles that no tenant pays for. Nothing else is ever charged as overhead.
table Overhead | label: Str {
  switch       | "context switches"
  timer        | "timer interrupts"
  stray        | "stray packets"
}

pub data Flood { limit: Size }

// The kernel's own threads.
type Daemon = driver | flusher

pub type ThreadId = index of Kernel.threads

data Thread {
  process: ProcessId,
  inbox: Queue<Message> = Queue.new(),  // The first is the one that it's handling.
  round: Int = 0,                       // How many times it has been through that message's script.
  step: Size = 0,
  spent: Cycles = 0,  // On that step, so far.
  stops: Size = 0,  // How often it has been preempted in that step, outside laps and groups.
  was_preempted: Bool = false,  // Whether the timer ended its latest turn.
}

type Event =
  | deliver(ThreadId, Box<Message>)  // It's boxed so that the other events are smaller.
  | wake(ThreadId)
  | disk_done(Cause)
  | packet(Traffic)  // the first of those that are left
  | flush_due

type Kernel {
  workload: read Workload,
  ledger: Ledger,
  overhead: List<ContainerId>,  // One for each kind.
  own_process: ProcessId,       // Stands in for a process when no thread is on the processor.
  timeline: Timeline<Event> = Timeline.new(),
  threads: List<Thread> = [],
  daemons: List<ThreadId> = [],
  servers: List<ThreadId> = [],  // In rising order.
  ready: Deque<Waiting> = Deque(),
  running: ThreadId? = none,
  last_run: ThreadId? = none,
  turn_left: Cycles = 0,
  turns: IdenticalTurns = IdenticalTurns {},
  finished_on_disk: Queue<Cause> = Queue.new(),  // Each is waiting for its interrupt.
  network: Network = Network {},
  dirty: DirtyPages = DirtyPages {},
  unfinished: Size = 0,  // Packets, requests and flushes.
}

pub fn run(workload: Workload) -> Statement {
  proved require has_no_circle(workload.scripts)

  // A statement with nobody to bill would look like a quiet month.
  proved require not workload.tenants.is_empty()

  claim if succeeds { charges_what_is_caused(workload, result.accounts) }

  Statement.of(run_to_end(workload, periods: none))
}

pub fn invoice(workload: Workload) -> Invoices {
  proved require has_no_circle(workload.scripts)
  proved require not workload.tenants.is_empty()

  claim if succeeds { charges_what_is_caused(workload, result.accounts) }
  claim if succeeds { is_priced_by(result.list, terms_in(workload)) }
  claim if succeeds {
    is_invoiced_in_full(result.list, result.accounts, terms_in(workload))
  }

  claim if succeeds {
    keeps_minimums(result.list, result.accounts, terms_in(workload))
  }

  terms = terms_in(workload)

  // If there's no period, the first lasts as long as the clock does.
  periods = Periods.new(workload.period else Int.max_value(), workload.max_rows)
  Invoices.of(run_to_end(workload, periods), terms)
}

// Runs a workload until there's nothing left to do.
fn run_to_end(workload: Workload, take periods: Periods?) -> Ledger {
  proved require has_no_circle(workload.scripts)
  proved require if periods is some(given) { given.list.is_empty() }

  claim if succeeds { result.holds.size() == 0 }
  claim if succeeds { charges_what_is_caused(workload, result.accounts) }
  claim if succeeds { divides_by_what_is_caused(workload, result) }

  // The run begins just if each process could fit on the clock by itself.
  claim if every process in workload.processes {
    earliest_exit(workload, process) <= Int.max_value()
  } {
    boot called
  } else {
    (fails ClockOverflow(_)) and boot never called
  }

  if not workload.processes.all(process => fits_on_clock(workload, process)) {
    fail ClockOverflow {}
  }

  var kernel = boot(workload, periods)
  while kernel.advance() {
    // The claims rest on these, which holds.stet, audit.stet and backlog.stet explain.
    invariant kernel.tracks_holds()
      and kernel.is_within_limit()
      and kernel.is_in_order()
      and every meter: Meter { kernel.accounted(meter) == demand(workload, meter) }
  }

  if not kernel.is_drained() { panic("a run doesn't end while work is waiting") }
  proof settled_in_full(kernel)
  take kernel.ledger
}

// A process that doesn't fit could take billions of repeats to reach the clock's end.
fn fits_on_clock(workload: Workload, process: Process) -> Bool {
  claim result == (earliest_exit(workload, process) <= Int.max_value())

  var round = i128(0)
  for step in workload.scripts[process.script] {
    if step is :work(cycles) | :sleep(cycles) { round += cycles }
  }

  round <= (Int.max_value() - process.start) / process.rounds
}

fn Kernel.is_drained(self) -> Bool {
  @threads.all(thread => thread.inbox.is_empty())
    and @network.ring.is_empty()
    and @dirty.by_writer.is_empty()
    and @turns.uncharged == 0
}

// The machine's time. Use it for anything that's scheduled or compared with an event or a close.
// `ledger.now` only says how far the books have got, and is behind while groups' turns are
// uncharged.
fn Kernel.now(self) -> Cycles { @ledger.now + @turns.uncharged }

// Returns the time that's a number of cycles from now.
fn Kernel.after(self, cycles: Cycles) -> Cycles {
  @now().checked_add(cycles) else fail ClockOverflow {}
}

// It's negative if an event is overdue. With none to come, it's the time until the clock ends.
fn Kernel.time_to_event(self) -> Int { (@timeline.next_time() else Int.max_value()) - @now() }

// The time until the ledger's latest period closes. It's 0 or less if that has closed, and the
// ledger hasn't begun another.
fn Kernel.time_to_latest_close(self) -> Int { @ledger.latest_close() - @now() }

// Does the most urgent thing that there is to do. Returns false if there's none, now or later.
fn Kernel.advance(edit self) -> Bool {
  proved require @is_in_order(), @tracks_holds(), @is_within_limit()
  claim if succeeds { @is_within_limit() }
  claim if succeeds { keeps_books(old self, self) }
  claim if succeeds { @tracks_holds() }
  claim if succeeds and not result {
    @ledger.holds.size() == 0 and @timeline.events().is_empty() and @finished_on_disk.is_empty()
  }

  while @timeline.pop_due(@now()) is some(event) {
    invariant @tracks_holds()
    invariant keeps_books(old self, self)

    @handle(event)
  }

  if @turns.uncharged > 0 and @is_deadline_near() { @catch_up_everyone() }
  if @next_interrupt() is some(cause) {
    @interrupt(cause)
  } else if @running is some(thread) {
    @run_thread(thread)
  } else if @ready.pop_front() is some(next) {
    match next {
      :thread(thread) => @dispatch(thread)
      :group(group) => @run_group(group)
    }
  } else if @timeline.next_time() is some(time) {
    @ledger.idle_until(time)
  } else {
    return false
  }

  true
}

fn Kernel.handle(edit self, take event: Event) {
  proved require @is_in_order(), @tracks_holds(), spares_daemons(@workload, [event])
  claim if succeeds { queues(old self, self, backlog_of_event(event)) }
  claim if succeeds {
    takes_on(old self, self, meter => in_event(@workload, event, meter))
  }

  claim if succeeds { @tracks_holds() }

  match take event {
    :deliver(thread, message) => @post(thread, message)
    :wake(thread) => @ready.push_back(:thread(thread))
    :disk_done(cause) => @finished_on_disk.push(cause)
    :packet(traffic) => @receive(traffic)
    :flush_due => @start_flush()
  }
}

// Counts a new packet, request or flush. Nothing is ever dropped, so a flood ends the run.
fn Kernel.admit(edit self) {
  if @unfinished >= @workload.max_unfinished { fail Flood { limit: @workload.max_unfinished } }
  @unfinished += 1
}

// Puts a thread on the processor. Inlining this saves about 4% of the instructions for a call.
inline fn Kernel.dispatch(edit self, thread: ThreadId) {
  proved require @is_in_order()

  // A tenant pays for a switch that its work caused, and no tenant pays for any other.
  claim if succeeds {
    every tenant in 0..@workload.tenants.size {
      (was, now) = ((old @ledger).accounts[tenant], @ledger.accounts[tenant])
      is_cause = (old self).cause_of_switch(thread) is some(:charge(container, _))
        and tenant_of(@workload, Int(container)) == tenant
      is_charged_for(:switch, was, now)
        and now.charges.switches - was.charges.switches
          == if is_cause { @workload.get(:switch) } else { 0 }
    }
  }

  // One that a batch caused is held with it.
  claim if succeeds and (old self).cause_of_switch(thread) is some(:hold(hold)) {
    @ledger.holds.at(hold).cycles == (old @ledger).holds.at(hold).cycles + @workload.get(:switch)
  }

  if @last_run != thread {
    @spend(@switch_tag(thread), @workload.get(:switch), on_processor: none)
  }

  @threads[thread].was_preempted = false
  @running = thread
  @last_run = thread
  @turn_left = @workload.get(:quantum)
}

// Sharing the machine causes a switch back after the timer. Any other is caused by the message that
// the thread starts or resumes.
fn Kernel.switch_tag(self, thread: ThreadId) -> Tag {
  if @threads[thread].was_preempted { return @overhead_tag(:switch) }
  match @threads[thread].inbox.first().tag {
    :charge(container, _) => :charge(container, :switch)
    :hold(hold) => :hold(hold)
  }
}

// Runs a thread until its step is done, an event is due or its turn is over. The timer is off while
// no other thread is ready.
fn Kernel.run_thread(edit self, thread: ThreadId) {
  proved require @is_in_order(), @tracks_holds(), @running == thread
  claim if succeeds { keeps_count(old self, self) }
  claim if succeeds { keeps_books(old self, self) }
  claim if succeeds { @tracks_holds() }

  needed = @step_cost(thread) - @threads[thread].spent
  var burst: Cycles = needed
  if not @ready.is_empty() {
    if @turn_left == 0 and needed > 0 {
      @preempt(thread, needed)
      return @run_quiet_laps()
    }

    burst = min(burst, @turn_left)
  }

  if @timeline.next_time() is some(time) { burst = min(burst, time - @now()) }
  @turn_left -= min(burst, @turn_left)
  @work(thread, burst)
  if burst == needed { @finish_step(thread) }
}

fn Kernel.preempt(edit self, thread: ThreadId, needed: Cycles) {
  proved require @is_in_order(), @tracks_holds(), @running == thread
  claim if succeeds { keeps_count(old self, self) }
  claim if succeeds { keeps_books(old self, self) }
  claim if succeeds { @tracks_holds() and @running is none }

  @spend(@overhead_tag(:timer), @workload.get(:timer), on_processor: thread)
  @threads[thread].was_preempted = true
  @threads[thread].stops += 1
  @running = none
  @requeue(thread, needed)
}

fn Kernel.schedule(edit self, time: Cycles, take event: Event) {
  claim queues(old self, self, backlog_of_event(event))
  claim every meter: Meter {
    @accounted(meter) == (old self).accounted(meter) + in_event(@workload, event, meter)
  }

  @timeline.add(time, event)
}
