// A slow, plain version of the kernel, which goes one cycle at a time. It has no ledger, tags or
// holds, and calls none of the real code, so that one slip can't be in both.
import ./plans { Plan, Request, Step }

pub data Charges {
  own: Int = 0,
  served: Int = 0,
  switches: Int = 0,
  interrupts: Int = 0,
  flushes: Int = 0,
  after_exit: Int = 0,
}

// The keys are the statement's names. Those that would have only zeros are left out.
pub data Bills {
  by_cause: Map<Text, Charges> = Map(),
  by_process: Map<Text, Int> = Map(),
  busy: Int = 0,
  idle: Int = 0,
}

// Which cycles were busy, and what was charged as each one ended. The clock's first is cycle 1.
pub data Journal { busy: List<Int> = [], entries: List<Entry> = [] }
pub data Entry { cycle: Int, payer: Text, column: Text, cycles: Int, after_exit: Int }

// `process` is empty if no process asked for the work.
data Requester { payer: Text, process: Text = "" }
type Parts = List<(Requester, Int)>

// Something for a thread to do: it takes some cycles, and then has its effect. If it's a batch,
// `switch` is what the switch that started it cost.
data Task { cycles: Int, effect: Effect, switch: Int = 0 }

type Effect =
  | step(Requester, Step)
  | exit(Requester)
  | reply(Requester, caller: Text?)
  | identify(Signal)
  | flush(Parts, cycles: Int)

type Signal = page(Requester, reader: Text) | batch(Parts) | packets(List<Int>)

type Alarm = start(Size) | wake(Text) | disk(Signal) | packet(traffic: Size, number: Int) | flush

data Machine {
  plan: Plan,
  bills: Bills = Bills {},
  journal: Journal = Journal {},
  alarms: List<(Int, Alarm)> = [],
  tasks: Map<Text, List<Task>> = Map(),
  ready: List<Text> = [],
  running: Text? = none,
  last: Text = "",
  turn: Int = 0,
  stopped_by_timer: List<Text> = [],
  disk: List<Signal> = [],
  packets: List<Int> = [],
  dirty: Parts = [],
  exited: List<Text> = [],
  most_unfinished: Int = 0,
}

pub fn run_plainly(plan: Plan) -> Bills { run_machine(plan).bills }

pub fn journal_of(plan: Plan) -> Journal { run_machine(plan).journal }

// The most packets, requests and flushes that are ever unfinished at once.
pub fn most_unfinished(plan: Plan) -> Int { run_machine(plan).most_unfinished }

fn run_machine(plan: Plan) -> Machine {
  var machine = Machine { plan }
  for at, process in plan.processes { machine.alarms.push((process.start, :start(at))) }
  for at, traffic in plan.packets { machine.alarms.push((traffic.start, :packet(at, 1))) }
  while machine.tick() {}
  machine
}

fn Machine.now(self) -> Int { @bills.busy + @bills.idle }
fn Machine.setting(self, name: Str) -> Int { @plan.settings[name] }

fn Machine.tick(edit self) -> Bool {
  while @alarms.find_min_by(((time, _)) => time) is some(at) and @alarms[at].0 <= @now() {
    (time, alarm) = @alarms.remove(at)
    @ring(time, alarm)
  }

  @most_unfinished = max(@most_unfinished, @unfinished())
  if not @disk.is_empty() {
    @interrupt(@disk.remove(0))
  } else if not @packets.is_empty() {
    @interrupt(:packets(replace(edit @packets, [])))
  } else if @running is some(thread) {
    @run_one_cycle(thread)
  } else if not @ready.is_empty() {
    thread = @ready.remove(0)
    if thread != @last { @switch_to(thread) }
    @stopped_by_timer.retain(each => each != thread)
    (@running, @last, @turn) = (thread, thread, 0)
  } else if not @alarms.is_empty() {
    @bills.idle += 1
  } else {
    return false
  }

  true
}

// Looks through every queue. A request is there until its reply is made.
fn Machine.unfinished(self) -> Int {
  var count = @packets.size + @disk.sum(signal => unfinished_in(signal))
  for (_, alarm) in @alarms {
    if alarm is :disk(signal) { count += unfinished_in(signal) }
  }

  for _, tasks in @tasks {
    count += tasks.sum(task => match task.effect {
      :step(_, _) | :exit(_) => 0
      :reply(_, _) | :flush(_, _) => 1
      :identify(signal) => unfinished_in(signal)
    })
  }

  count
}

fn unfinished_in(signal: Signal) -> Int {
  match signal {
    :page(_, _) => 0
    :batch(_) => 1
    :packets(ports) => ports.size
  }
}

fn Machine.ring(edit self, time: Int, alarm: Alarm) {
  match alarm {
    :start(at) => {
      process = @plan.processes[at]
      who = Requester { payer: process.tenant, process: process.name }
      for _ in 0..process.rounds { @give_steps(process.name, who, process.steps) }

      @give(process.name, 0, :exit(who))
    }
    :wake(thread) => @ready.push(thread)
    :disk(signal) => @disk.push(signal)
    :packet(at, number) => {
      traffic = @plan.packets[at]
      @packets.push(traffic.port)
      if number < traffic.count { @alarms.push((time + traffic.gap, :packet(at, number + 1))) }
    }
    :flush => {
      cycles = @setting("flush") + @setting("flush_page") * @dirty.sum(((_, pages)) => pages)
      @give("[flusher]", cycles, :flush(replace(edit @dirty, []), cycles))
    }
  }
}

fn Machine.give(edit self, thread: Str, cycles: Int, effect: Effect) {
  edit tasks = @tasks.get_or_insert(thread, [])
  if tasks.is_empty() { @ready.push(thread) }
  tasks.push(Task { cycles, effect })
}

fn Machine.give_steps(edit self, thread: Str, who: Requester, steps: [Step]) {
  for step in steps {
    cycles = match step {
      :work(n) => Int(n)
      :call(_) | :send(_) => @setting("message")
      else => 0
    }

    @give(thread, cycles, :step(who, step))
  }
}

fn Machine.ask(edit self, request: Request, who: Requester, caller: Text?) {
  @give_steps(request.server, who, @plan.requests[request])
  @give(request.server, 0, :reply(who, caller))
}

fn Machine.switch_to(edit self, thread: Str) {
  cycles = @setting("switch")
  if @stopped_by_timer.has(thread) { return @overhead("context switches", cycles) }

  match @tasks[thread][0].effect {
    :step(who, _) | :exit(who) | :reply(who, _) => @use_for(who, "switches", cycles)
    :identify(_) | :flush(_, _) => {
      @use(cycles)
      @tasks[thread][0].switch += cycles
    }
  }
}

fn Machine.interrupt(edit self, signal: Signal) {
  @use(@setting("interrupt"))
  @give("[driver]", @time_to_identify(signal), :identify(signal))
}

fn Machine.time_to_identify(self, signal: Signal) -> Int {
  @setting("identify") * if signal is :packets(ports) { ports.size } else { 1 }
}

fn Machine.run_one_cycle(edit self, thread: Str) {
  task = @tasks[thread][0]
  if task.cycles > 0 {
    if @turn >= @setting("quantum") and not @ready.is_empty() {
      @overhead("timer interrupts", @setting("timer"))
      @stopped_by_timer.push(thread)
      @ready.push(thread)
      @running = none
      return
    }

    @use(1)
    @turn += 1
    @tasks[thread][0].cycles -= 1
    if task.effect is :step(who, _) {
      @charge(if who.process == thread { "own" } else { "served" }, 1, [(who, 1)])
    }
  }

  if task.cycles <= 1 {
    _ = @tasks[thread].remove(0)
    if @tasks[thread].is_empty() { @running = none }
    @apply(thread, task.effect, task.switch)
  }
}

fn Machine.apply(edit self, thread: Str, effect: Effect, switch: Int) {
  if effect is :step(_, :sleep(_) | :call(_) | :read_page) { @running = none }
  match effect {
    :step(_, :work(_)) | :reply(_, none) => {}
    :step(_, :sleep(cycles)) => @alarms.push((@now() + cycles, :wake(thread)))
    :step(who, :call(request)) => @ask(request, who, thread)
    :step(who, :send(request)) => @ask(request, who, none)
    :step(who, :read_page) =>
      @alarms.push((@now() + @setting("disk_delay"), :disk(:page(who, thread))))
    :step(who, :write_pages(pages)) => {
      if @dirty.is_empty() { @alarms.push((@now() + @setting("flush_delay"), :flush)) }
      @dirty.push((who, pages))
    }
    :exit(_) => @exited.push(thread)
    :reply(_, some(caller)) => @ready.push(caller)
    :identify(signal) => {
      cycles = @setting("interrupt") + switch + @time_to_identify(signal)
      @charge("interrupts", cycles, @deliver(signal))
    }
    :flush(parts, cycles) => {
      @charge("flushes", switch + cycles, parts)
      @alarms.push((@now() + @setting("disk_delay"), :disk(:batch(parts))))
    }
  }
}

// Acts on what an interrupt reported, and returns its owners.
fn Machine.deliver(edit self, signal: Signal) -> Parts {
  match signal {
    :page(who, reader) => {
      @ready.push(reader)
      [(who, 1)]
    }
    :batch(parts) => parts
    :packets(ports) => ports.map(port => {
      listener = @plan.ports.get(port) else return (Requester { payer: "stray packets" }, 1)
      who = Requester { payer: listener.tenant }
      @ask(listener.request, who, none)
      (who, 1)
    })
  }
}

fn Machine.use(edit self, cycles: Int) {
  for cycle in 1..=cycles { @journal.busy.push(@now() + cycle) }
  @bills.busy += cycles
  if cycles > 0 {
    @bills.by_process.get_or_insert(@running else "[kernel]", 0) += cycles
  }
}

fn Machine.use_for(edit self, who: Requester, column: Str, cycles: Int) {
  for _ in 0..cycles {
    @use(1)
    @charge(column, 1, [(who, 1)])
  }
}

fn Machine.overhead(edit self, kind: Str, cycles: Int) {
  @use_for(Requester { payer: kind }, "own", cycles)
}

// Hands out the cycles one at a time, each to the payer that's furthest below its exact share.
fn Machine.charge(edit self, column: Str, cycles: Int, parts: Parts) {
  var payers = List<Text>()
  for (who, _) in parts { payers.push_unique(who.payer) }
  weights = payers.map(payer => parts.sum(((who, n)) => if who.payer == payer { n } else { 0 }))
  var shares = List.filled(payers.size, 0)
  for _ in 0..cycles {
    owed = List.filled_by(payers.size, at => cycles * weights[at] - shares[at] * weights.sum())
    shares[owed.find_where(each => each == owed.max()) else panic("no payers")] += 1
  }

  for at, payer in payers {
    if shares[at] == 0 { continue }
    gone =
      parts.sum(((who, n)) => if who.payer == payer and @exited.has(who.process) { n } else { 0 })
    after_exit = shares[at] * gone / weights[at]
    @journal.entries.push(Entry { cycle: @now(), payer, column, cycles: shares[at], after_exit })
    edit charges = @bills.by_cause.get_or_insert(payer, Charges {})
    charges.after_exit += after_exit
    match column {
      "own" => charges.own += shares[at]
      "served" => charges.served += shares[at]
      "switches" => charges.switches += shares[at]
      "interrupts" => charges.interrupts += shares[at]
      else => charges.flushes += shares[at]
    }
  }
}
