// Sets up a kernel for a workload. This is where each process and each port gets its tenant's tag.
part of kernel

fn boot(workload: Workload, take periods: Periods? = none) -> Kernel {
  proved require has_no_circle(workload.scripts)
  proved require if periods is some(given) { given.list.is_empty() }

  claim identical(result.workload, workload) and result.tracks_holds() and result.is_in_order()
  claim every meter: Meter { result.accounted(meter) == demand(workload, meter) }
  claim result.is_within_limit()

  var kernel = Kernel.new(workload, periods)
  for done, process in workload.processes {
    invariant kernel.has_not_started() and kernel.has_right_owners()
    invariant kernel.threads.size == done
      and kernel.ledger.containers.size == Overhead.all.size + done
    invariant every meter: Meter {
      kernel.accounted(meter)
        == workload.processes[..done].sum(each => process_demand(workload, each, meter))
    }

    kernel.add_program(process)
  }

  kernel.open_sockets()
  spec before = kernel
  for done, traffic in workload.traffic {
    invariant kernel.has_not_started()
    invariant every meter: Meter {
      kernel.accounted(meter)
        == before.accounted(meter)
          + workload.traffic[..done].sum(each => traffic_demand(workload, each, meter))
    }

    kernel.schedule(traffic.start, :packet(traffic))
  }

  kernel.servers = kernel.add_shared_threads(workload.servers)
  kernel.daemons = kernel.add_shared_threads(Daemon.all.map(daemon => "[{daemon.name}]"))
  kernel
}

// Setting up only schedules events. No thread has a message yet, and nothing is held or unfinished.
spec fn Kernel.has_not_started(self) -> Bool {
  @ledger.holds.size() == 0
    and @backlog() == 0
    and @unfinished == 0
    and spares_daemons(@workload, @timeline.events())
    and every thread in @threads { thread.inbox.is_empty() and is_in_place(@workload, thread) }
}

// A kernel that has its accounts, and nothing to do yet.
fn Kernel.new(workload: Workload, take periods: Periods?) -> Kernel {
  proved require if periods is some(given) { given.list.is_empty() }

  claim identical(result.workload, workload)
    and result.has_not_started()
    and result.threads.is_empty()
    and result.network.sockets.is_empty()
  claim result.has_right_owners() and result.ledger.containers.size == Overhead.all.size
  claim every meter: Meter { result.accounted(meter) == 0 }

  var books = Ledger.new(periods), overhead = List<ContainerId>()
  for done, name in workload.tenants {
    invariant books.accounts.size == done
      and every account in books.accounts { account.charges.total == 0 }

    _ = books.add_account(name, :tenant)
  }

  for done, kind in Overhead.all {
    invariant books.containers.size == done and has_right_accounts(workload, books.containers)

    overhead.push(books.add_container(books.add_account(kind.label, :overhead)))
  }

  own_process = books.add_process("[kernel]", none)
  Kernel { workload, ledger: books, overhead, own_process }
}

fn Kernel.account_of(self, tenant: TenantId) -> AccountId {
  require Int(tenant) < @workload.tenants.size

  AccountId.at(@ledger.accounts, Int(tenant))
}

fn Kernel.add_program(edit self, process: Process) {
  proved require @has_not_started(), @has_right_owners(), @threads.size < @workload.processes.size
  proved require tenant_of(@workload, @ledger.containers.size) == Int(process.tenant)

  claim @has_not_started() and @has_right_owners()
  claim @threads.size == old @threads.size + 1
    and @ledger.containers.size == old @ledger.containers.size + 1
  claim every meter: Meter {
    @accounted(meter) == (old self).accounted(meter) + process_demand(@workload, process, meter)
  }

  account = @account_of(process.tenant)
  tag = Tag.charge(@ledger.add_container(account), :own)
  thread = @add_thread(process.name, billed_to: account)
  message = Message { tag, job: :program(process.script, process.rounds) }
  @schedule(process.start, :deliver(thread, Box.of(message)))
}

fn Kernel.open_sockets(edit self) {
  proved require @has_right_owners(), @network.sockets.is_empty()
  proved require @ledger.containers.size == Overhead.all.size + @workload.processes.size

  claim @has_right_owners() and has_right_sockets(@workload, @network.sockets)
  claim @ledger.containers.size == container_count(@workload)

  listeners = @workload.listeners.entry_list()
  for done, listener in listeners {
    invariant @has_right_owners() and @ledger.containers.size == old @ledger.containers.size + done

    container = @ledger.add_container(@account_of(listener.value.tenant))
    @network.sockets[listener.key] = Socket { container, request: listener.value.request }
  }
}

fn Kernel.add_shared_threads(edit self, names: [Text]) -> List<ThreadId> {
  proved require @has_not_started()

  claim @has_not_started() and @threads.size == old @threads.size + names.size
  claim every meter: Meter { @accounted(meter) == (old self).accounted(meter) }
  claim result.size == names.size and every at, id in result { Int(id) == old @threads.size + at }

  var ids = List<ThreadId>()
  for name in names { ids.push(@add_thread(name, billed_to: none)) }

  ids
}

fn Kernel.add_thread(edit self, name: Str, billed_to: AccountId?) -> ThreadId {
  claim every meter: Meter { @accounted(meter) == (old self).accounted(meter) }

  @threads.push(Thread { process: @ledger.add_process(name, billed_to) })
  ThreadId.at(@threads, @threads.size - 1)
}
