// Why a tenant pays for just the work that it caused: what it has been charged, plus what's still
// waiting under its tags, always equals its demand. A step that lost a tag, or passed on someone
// else's, would change that sum. Nothing here is compiled.
part of kernel

spec fn Kernel.accounted(self, meter: Meter) -> Int {
  charged(@workload, @ledger.accounts, @ledger.batches, meter)
    + in_threads(@workload, @threads, meter)
    + in_events(@workload, @timeline.events(), meter)
    + in_causes(@workload, @finished_on_disk.items(), meter)
    + in_ring(@workload, @network.ring.items(), meter)
    + in_dirty_pages(@workload, @dirty.by_writer, meter)
}

spec fn charged(workload: Workload, accounts: [Account], batches: [Batch], meter: Meter) -> Int {
  if meter.activity is :interrupt | :flush {
    return batches.sum(batch => if batch.activity == meter.activity {
      weight_in(workload, batch.contributions, meter)
    } else {
      0
    })
  }

  if meter.tenant >= workload.tenants.size { return 0 }
  account = accounts.get(meter.tenant) else return 0
  if meter.activity is :own { account.charges.own } else { account.charges.served }
}

// The overhead's containers come first, and are no tenant's. Then come the processes' and the
// ports'.
spec fn tenant_of(workload: Workload, container: Int) -> Int {
  at = container - Overhead.all.size
  if workload.processes.get(at) is some(process) { return Int(process.tenant) }
  port = workload.listeners.entry_list().get(at - workload.processes.size) else return -1
  Int(port.value.tenant)
}

spec fn container_count(workload: Workload) -> Int {
  Overhead.all.size + workload.processes.size + workload.listeners.size
}

spec fn is_for(workload: Workload, container: ContainerId, meter: Meter) -> Bool {
  tenant_of(workload, Int(container)) == meter.tenant
}

spec fn weight_in(workload: Workload, contributions: [Contribution], meter: Meter) -> Int {
  contributions.sum(each => if is_for(workload, each.container, meter) { each.weight } else { 0 })
}

spec fn in_threads(workload: Workload, threads: [Thread], meter: Meter) -> Int {
  threads.sum(thread => in_thread(workload, thread, meter))
}

spec fn in_thread(workload: Workload, thread: Thread, meter: Meter) -> Int {
  thread.inbox.items().sum(message => in_message(workload, message, meter))
    - progress(workload, thread, meter)
}

// The part of a thread's first message that has been charged or passed on.
spec fn progress(workload: Workload, thread: Thread, meter: Meter) -> Int {
  message = thread.inbox.items().first() else return 0
  :charge(container, run_as) = message.tag else return 0
  script = script_of(message.job) else return 0
  if not is_for(workload, container, meter) { return 0 }
  thread.round * script_demand(workload, script, run_as, meter.activity)
    + steps_demand(workload, Int(script), thread.step, run_as, meter.activity)
    + if meter.activity == run_as { thread.spent } else { 0 }
}

spec fn script_of(job: Job) -> ScriptId? {
  if job is :program(script, _) | :request(script, _) { script } else { none }
}

spec fn rounds_of(job: Job) -> Int {
  if job is :program(_, rounds) { rounds } else { 1 }
}

spec fn in_message(workload: Workload, message: Message, meter: Meter) -> Int {
  is_mine = message.tag is :charge(container, _) and is_for(workload, container, meter)
  match message.job {
    :program(script, rounds) => if is_mine {
      rounds * script_demand(workload, script, :own, meter.activity)
    } else {
      0
    }
    :request(script, _) => if is_mine {
      script_demand(workload, script, :served, meter.activity)
    } else {
      0
    }
    :identify(cause) => in_cause(workload, cause, meter)
    :flush(writers, _) => if meter.activity is :flush | :interrupt {
      weight_in(workload, writers, meter)
    } else {
      0
    }
  }
}

// The work that a step leaves for others to do.
spec fn in_step(workload: Workload, step: Step, requester: ContainerId, meter: Meter) -> Int {
  if not is_for(workload, requester, meter) { return 0 }
  match step {
    :work(_) | :sleep(_) => 0
    :read_page => Int(meter.activity is :interrupt)
    :write_pages(pages) => if meter.activity is :flush | :interrupt { Int(pages) } else { 0 }
    :call(request) | :send(request) =>
      script_demand(workload, request.script, :served, meter.activity)
  }
}

spec fn in_events(workload: Workload, events: [Event], meter: Meter) -> Int {
  events.sum(event => in_event(workload, event, meter))
}

spec fn in_event(workload: Workload, event: Event, meter: Meter) -> Int {
  match event {
    :deliver(_, message) => in_message(workload, message, meter)
    :disk_done(cause) => in_cause(workload, cause, meter)
    :packet(traffic) => traffic_demand(workload, traffic, meter)
    :wake(_) | :flush_due => 0
  }
}

spec fn in_causes(workload: Workload, causes: [Cause], meter: Meter) -> Int {
  causes.sum(cause => in_cause(workload, cause, meter))
}

spec fn in_cause(workload: Workload, cause: Cause, meter: Meter) -> Int {
  if meter.activity is not :interrupt { return 0 }
  match cause {
    :page_read(_, container) => Int(is_for(workload, container, meter))
    :batch_written(writers) => weight_in(workload, writers, meter)
    :packets(_) => 0  // They're still in the ring.
  }
}

spec fn in_ring(workload: Workload, ports: [PortNumber], meter: Meter) -> Int {
  ports.sum(port => packet_demand(workload, port, meter))
}

spec fn in_dirty_pages(
  workload: Workload,
  by_writer: Map<ContainerId, Weight>,
  meter: Meter,
) -> Int {
  if meter.activity is :own | :served { return 0 }
  by_writer.entry_list().sum(each => if is_for(workload, each.key, meter) { each.value } else { 0 })
}

// What the sums above take for granted.
spec fn Kernel.is_in_order(self) -> Bool {
  has_no_circle(@workload.scripts)
    and @has_right_owners()
    and has_right_sockets(@workload, @network.sockets)
    and @ledger.containers.size == container_count(@workload)
    and every thread in @threads { is_in_place(@workload, thread) }
}

spec fn Kernel.has_right_owners(self) -> Bool {
  begins_with_tenants(@workload.tenants, @ledger.accounts)
    and has_right_accounts(@workload, @ledger.containers)
    and every container in @overhead { Int(container) < Overhead.all.size }
}

spec fn begins_with_tenants(names: [Text], accounts: [Account]) -> Bool {
  accounts.size >= names.size
    and every at, name in names { accounts[at].name == name and accounts[at].payer is :tenant }
}

spec fn has_right_accounts(workload: Workload, containers: [Container]) -> Bool {
  every at, container in containers {
    tenant_of(workload, at)
      == if Int(container.account) < workload.tenants.size { Int(container.account) } else { -1 }
  }
}

spec fn has_right_sockets(workload: Workload, sockets: Map<PortNumber, Socket>) -> Bool {
  (every port, _ in workload.listeners { sockets.has(port) })
    and every port, socket in sockets { is_socket_for(workload, port, socket) }
}

spec fn is_socket_for(workload: Workload, port: PortNumber, socket: Socket) -> Bool {
  workload.listeners.get(port) is some(listener)
    and socket.request == listener.request
    and tenant_of(workload, Int(socket.container)) == Int(listener.tenant)
}

// A thread is only past its script's last step in its last round.
spec fn is_in_place(workload: Workload, thread: Thread) -> Bool {
  message = thread.inbox.items().first()
    else return thread.round == 0 and thread.step == 0 and thread.spent == 0
  script = script_of(message.job) else return true
  size = steps_of(workload, Int(script)).size
  0 <= thread.round < rounds_of(message.job)
    and thread.step <= size
    and if 0 < size and thread.step == size { thread.round == rounds_of(message.job) - 1 }
}

spec fn Kernel.message_of(self, id: ThreadId) -> Message? {
  (try @threads.get(Int(id))).inbox.items().first()
}

// The tag of the work that a switch to a thread would start or resume. It's none if no switch is
// needed, or if it would be a switch back after the timer.
spec fn Kernel.cause_of_switch(self, id: ThreadId) -> Tag? {
  message = try @message_of(id)
  if @last_run == id or @threads[id].was_preempted { none } else { message.tag }
}

spec fn Kernel.step_of(self, id: ThreadId) -> Step? {
  message = try @message_of(id)
  steps_of(@workload, Int(try script_of(message.job))).get(@threads[id].step)
}

// Whether a script's step has had all of its cycles. Its end takes none.
spec fn Kernel.is_step_paid(self, id: ThreadId) -> Bool {
  message = @message_of(id) else return false
  cost = if @step_of(id) is some(step) { cycles_of(@workload, step) } else { 0 }
  message.tag is :hold(_) or @threads[id].spent == cost
}

// A step leaves every meter as it was, apart from any work that it's given or that it returns.
spec fn keeps_books(was: Kernel, now: Kernel) -> Bool { takes_on(was, now, _ => 0) }

spec fn takes_on(was: Kernel, now: Kernel, work: fn(Meter) -> Int) -> Bool {
  now.is_in_order()
    and every meter: Meter { now.accounted(meter) == was.accounted(meter) + work(meter) }
}

spec fn hands_over(was: Kernel, now: Kernel, work: fn(Meter) -> Int) -> Bool {
  now.is_in_order()
    and every meter: Meter { now.accounted(meter) == was.accounted(meter) - work(meter) }
}

// Once nothing is waiting, all of the demand is in the ledger.
proof fn settled_in_full(kernel: Kernel) {
  require kernel.is_in_order(), kernel.is_drained()
  require kernel.timeline.events().is_empty(), kernel.finished_on_disk.is_empty()
  require every meter: Meter { kernel.accounted(meter) == demand(kernel.workload, meter) }

  claim charges_what_is_caused(kernel.workload, kernel.ledger.accounts)
  claim divides_by_what_is_caused(kernel.workload, kernel.ledger)

  prove every meter: Meter { in_threads(kernel.workload, kernel.threads, meter) == 0 }

  prove every meter: Meter {
    if meter.tenant < kernel.workload.tenants.size {
      every batch in kernel.ledger.batches {
        weight_in(kernel.workload, batch.contributions, meter)
          == weight_of(meter.tenant, batch.contributions, kernel.ledger.containers)
      }
    }
  }
}
