// A simulated kernel with one processor. Its threads take turns, and each works through an inbox of
// messages. Every message has a billing tag, which the thread takes on while it handles it.
part devices, holds, writeback

import ./ledger {
  AccountId, ClockOverflow, ContainerId, Contribution, HoldId, Ledger, ProcessId, Tag,
}
import ./split { Cycles, Weight }
import ./statement { Statement }
import ./timeline { Timeline }
import ./workload { Count, PortNumber, Request, ScriptId, Step, Traffic, Workload }

// The cycles that no tenant pays for. Nothing else is ever charged as overhead.
table Overhead | label: Str {
  switch       | "context switches"
  timer        | "timer interrupts"
  stray        | "stray packets"
}

// The kernel's own threads.
type Daemon = driver | flusher

type ThreadId = index of Kernel.threads

type Message { tag: Tag, job: Job }
  // A script runs for a known owner, and the kernel's own jobs run under a hold.
  claim match @job {
    :program(_, _) => @tag is :charge(_, :own)
    :request(_, _) => @tag is :charge(_, :served)
    :identify(_) | :flush(_, _) => @tag is :hold(_)
  }

type Job =
  | program(ScriptId, rounds: Count)            // a process's whole life, which ends with its exit
  | request(ScriptId, caller: ThreadId?)        // the caller, if there is one, is waiting for it
  | identify(Cause)                             // for the driver, after an interrupt
  | flush(writers: List<Contribution>, Cycles)  // for the flusher

data Thread {
  process: ProcessId,
  inbox: Deque<Message> = Deque(),  // The first is the one that it's handling.
  round: Int = 0,                   // How many times it has been through that message's script.
  step: Size = 0,
  spent: Cycles = 0,  // On that step, so far.
}

type Event =
  | deliver(ThreadId, Message)
  | wake(ThreadId)
  | disk_done(Cause)
  | packet(Traffic)  // the first of those that are left
  | flush_due

type Kernel {
  workload: read Workload,
  ledger: Ledger,
  overhead: List<ContainerId>,  // One for each kind.
  own_process: ProcessId,       // Stands in for a process when no thread is on the processor.
  timeline: Timeline<Event> = Timeline.new(),
  threads: List<Thread> = [],
  daemons: List<ThreadId> = [],
  servers: List<ThreadId> = [],
  ready: Deque<ThreadId> = Deque(),
  running: ThreadId? = none,
  last_run: ThreadId? = none,
  turn_left: Cycles = 0,
  finished_on_disk: Deque<Cause> = Deque(),  // Each is waiting for its interrupt.
  network: Network = Network {},
  dirty: DirtyPages = DirtyPages {},
}

// Runs a workload until there's nothing left to do.
pub fn run(workload: Workload) -> Statement {
  var kernel = boot(workload)
  while kernel.advance() {
    invariant kernel.tracks_holds()
  }

  Statement.of(kernel.ledger)
}

fn boot(workload: Workload) -> Kernel {
  claim result.tracks_holds()

  var books = Ledger.new()
  tenants = workload.tenants.map(name => books.add_account(name, :tenant))
  overhead = Overhead.all.map(kind => books.add_container(books.add_account(kind.label, :overhead)))
  own_process = books.add_process("[kernel]", none)
  var kernel = Kernel { workload, ledger: books, overhead, own_process }

  for done, process in workload.processes {
    invariant kernel.threads.size == done and kernel.has_not_started()

    account = tenants[Int(process.tenant)]
    container = kernel.ledger.add_container(account)
    job = Job.program(process.script, process.rounds)
    thread = kernel.add_thread(process.name, billed_to: account)
    kernel.timeline.add(process.start, :deliver(thread, Message {
      tag: :charge(container, :own),
      job,
    }))
  }

  for port, listener in workload.listeners {
    invariant kernel.has_not_started()

    container = kernel.ledger.add_container(tenants[Int(listener.tenant)])
    kernel.network.sockets[port] = Socket { container, request: listener.request }
  }

  for traffic in workload.traffic {
    invariant kernel.has_not_started()

    kernel.timeline.add(traffic.start, :packet(traffic))
  }

  kernel.servers = kernel.add_shared_threads(workload.servers)
  kernel.daemons = kernel.add_shared_threads(Daemon.all.map(daemon => "[{daemon.name}]"))
  kernel
}

fn Kernel.add_shared_threads(edit self, names: [Text]) -> List<ThreadId> {
  proved require @has_not_started()

  claim @has_not_started() and @threads.size == old @threads.size + names.size
  claim result.size == names.size and every at, id in result { Int(id) == old @threads.size + at }

  var ids = List<ThreadId>()
  for done, name in names {
    invariant @has_not_started() and @threads.size == old @threads.size + done
    invariant ids.size == done and every at, id in ids { Int(id) == old @threads.size + at }

    ids.push(@add_thread(name, billed_to: none))
  }

  ids
}

fn Kernel.add_thread(edit self, name: Str, billed_to: AccountId?) -> ThreadId {
  @threads.push(Thread { process: @ledger.add_process(name, billed_to) })
  ThreadId.at(@threads, @threads.size - 1)
}

// Does the most urgent thing that there is to do. Returns false if there's none, now or later.
fn Kernel.advance(edit self) -> Bool {
  proved require @tracks_holds()
  claim if succeeds { @tracks_holds() }
  claim if succeeds and not result { @ledger.holds.size() == 0 }

  while @timeline.pop_due(@ledger.now) is some(event) {
    invariant @tracks_holds()

    @handle(event)
  }

  if @next_interrupt() is some(cause) {
    @interrupt(cause)
  } else if @running is some(thread) {
    @run_thread(thread)
  } else if @ready.pop_front() is some(thread) {
    @dispatch(thread)
  } else if @timeline.next_time() is some(time) {
    @ledger.idle_until(time)
  } else {
    return false
  }

  true
}

fn Kernel.handle(edit self, take event: Event) {
  proved require @tracks_holds(), spares_daemons(@workload, [event])
  claim if succeeds { @tracks_holds() }

  match take event {
    :deliver(thread, message) => @post(thread, message)
    :wake(thread) => @ready.push_back(thread)
    :disk_done(cause) => @finished_on_disk.push_back(cause)
    :packet(traffic) => @receive(traffic)
    :flush_due => @start_flush()
  }
}

// A thread whose inbox isn't empty is already running, ready or waiting for something else.
fn Kernel.post(edit self, thread: ThreadId, take message: Message) {
  if @threads[thread].inbox.is_empty() { @ready.push_back(thread) }
  @threads[thread].inbox.push_back(message)
}

fn Kernel.dispatch(edit self, thread: ThreadId) {
  if @last_run != thread { @spend(@overhead_tag(:switch), @workload.get(:switch)) }
  @running = thread
  @last_run = thread
  @turn_left = @workload.get(:quantum)
}

// Runs a thread until its step is done, an event is due or its turn is over. The timer is off while
// no other thread is ready.
fn Kernel.run_thread(edit self, thread: ThreadId) {
  proved require @tracks_holds(), @running == thread
  claim if succeeds { @tracks_holds() }

  needed = @step_cost(thread) - @threads[thread].spent
  var burst: Cycles = needed
  if not @ready.is_empty() {
    if @turn_left == 0 and needed > 0 { return @preempt(thread) }
    burst = min(burst, @turn_left)
  }

  if @timeline.next_time() is some(time) { burst = min(burst, time - @ledger.now) }
  @spend(@threads[thread].inbox[0].tag, burst)
  @turn_left -= min(burst, @turn_left)
  if burst < needed {
    @threads[thread].spent += burst
  } else {
    @threads[thread].spent = 0
    @finish_step(thread)
  }
}

fn Kernel.preempt(edit self, thread: ThreadId) {
  @spend(@overhead_tag(:timer), @workload.get(:timer))
  @running = none
  @ready.push_back(thread)
}

// Spends cycles under a tag. The bill by process gives them to whichever thread is on the
// processor, even if it was only interrupted.
fn Kernel.spend(edit self, tag: Tag, cycles: Cycles) {
  @ledger.set_process(
    if @running is some(thread) { @threads[thread].process } else { @own_process }
  )
  @ledger.set_tag(tag)
  @ledger.spend(cycles)
}

fn Kernel.overhead_tag(self, kind: Overhead) -> Tag { :charge(@overhead[Int(kind)], :own) }

// Returns none once a thread is past its script's last step, or if its job has no script.
fn Kernel.next_step(self, thread: ThreadId) -> Step? {
  match @threads[thread].inbox[0].job {
    :program(script, _) | :request(script, _) =>
      @workload.scripts[script].get(@threads[thread].step)
    :identify(_) | :flush(_, _) => none
  }
}

fn Kernel.step_cost(self, thread: ThreadId) -> Cycles {
  step = @next_step(thread) else return @cost_to_finish(@threads[thread].inbox[0].job)
  match step {
    :work(cycles) => cycles
    :sleep(_) | :read_page | :write_pages(_) => 0
    :call(_) | :send(_) => @workload.get(:message)
  }
}

fn Kernel.cost_to_finish(self, job: Job) -> Cycles {
  match job {
    :program(_, _) | :request(_, _) => 0
    :identify(cause) => @cost_to_identify(cause)
    :flush(_, cycles) => cycles
  }
}

// Carries out a step whose cycles have all been spent.
fn Kernel.finish_step(edit self, thread: ThreadId) {
  proved require @tracks_holds(), @running == thread
  claim if succeeds { @tracks_holds() }

  step = @next_step(thread) else return @finish_job(thread)
  @threads[thread].step += 1
  match step {
    :work(_) => {}
    :sleep(cycles) => {
      @timeline.add(@ledger.after(cycles), :wake(thread))
      @running = none
    }
    :call(request) => {
      @send(request, @requester(thread), caller: thread)
      @running = none
    }
    :send(request) => @send(request, @requester(thread), caller: none)
    :read_page => @start_read(thread)
    :write_pages(pages) => @write(@requester(thread), pages)
  }

  @repeat_if_due(thread)
}

// The container that a thread's script is running for. In a server, it came with the request.
fn Kernel.requester(self, thread: ThreadId) -> ContainerId {
  container_in(@threads[thread].inbox[0].tag)
}

fn container_in(tag: Tag) -> ContainerId {
  :charge(container, _) = tag else panic("a script runs for a known owner")
  container
}

fn Kernel.send(edit self, request: Request, container: ContainerId, caller: ThreadId?) {
  message = Message { tag: :charge(container, :served), job: :request(request.script, caller) }
  @post(@servers[Int(request.server)], message)
}

// Takes a process that has finished a round back to its first step, unless that was its last.
fn Kernel.repeat_if_due(edit self, id: ThreadId) {
  edit thread = @threads[id]
  :program(script, rounds) = thread.inbox[0].job else return
  if thread.step == @workload.scripts[script].size and thread.round + 1 < rounds {
    thread.round += 1
    thread.step = 0
  }
}

fn Kernel.finish_job(edit self, id: ThreadId) {
  proved require @tracks_holds(), @running == id
  claim if succeeds { @tracks_holds() }

  edit thread = @threads[id]
  message = thread.inbox.pop_front() else panic("a running thread has a message")
  thread.step = 0
  if thread.inbox.is_empty() { @running = none }
  match take message.job {
    :program(_, _) => @ledger.note_exit(container_in(message.tag))
    :request(_, caller) => if caller is some(waiting) { @ready.push_back(waiting) }
    :identify(cause) => @identify(hold_in(message.tag), cause)
    :flush(writers, _) => @finish_flush(hold_in(message.tag), writers)
  }
}
