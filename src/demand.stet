// What each tenant's work comes to, read from the workload alone: there are no tags, threads or
// clock here. The kernel is proved to charge by exactly these amounts.
import ./charges { Activity }
import ./ledger { Account, Ledger, weight_of }
import ./workload { PortNumber, Process, ScriptId, Setting, Step, Traffic, Workload }

// One tenant's use of one thing. Its own work and its time in servers are counted in cycles.
// Flushes and interrupts are shared, so they're counted in the weights that they're divided by: a
// page that's written counts for both, and a read or a packet for an interrupt. Switches have no
// meter, since their number depends on who else is running.
pub data Meter { tenant: Size, activity: Activity } where activity is not :switch

// Each tenant pays for all the cycles of its processes and its requests, and for nobody else's.
pub spec fn charges_what_is_caused(workload: Workload, accounts: [Account]) -> Bool {
  every tenant, name in workload.tenants {
    accounts.get(tenant) is some(account)
      and account.name == name
      and account.payer is :tenant
      and account.charges.own == demand(workload, Meter { tenant, activity: :own })
      and account.charges.served == demand(workload, Meter { tenant, activity: :served })
  }
}

// Over all the batches, a tenant's weight is that of its own pages, reads and packets. This doesn't
// say which batch each of them is in.
pub spec fn divides_by_what_is_caused(workload: Workload, ledger: Ledger) -> Bool {
  every meter: Meter {
    if meter.tenant < workload.tenants.size and meter.activity is :interrupt | :flush {
      settled_weight(ledger, meter) == demand(workload, meter)
    }
  }
}

pub spec fn settled_weight(ledger: Ledger, meter: Meter) -> Int {
  ledger.batches.sum(batch => if batch.activity == meter.activity {
    weight_of(meter.tenant, batch.contributions, ledger.containers)
  } else {
    0
  })
}

pub spec fn demand(workload: Workload, meter: Meter) -> Int {
  workload.processes.sum(process => process_demand(workload, process, meter))
    + workload.traffic.sum(traffic => traffic_demand(workload, traffic, meter))
}

pub spec fn process_demand(workload: Workload, process: Process, meter: Meter) -> Int {
  if Int(process.tenant) != meter.tenant { return 0 }
  process.rounds * script_demand(workload, process.script, :own, meter.activity)
}

pub spec fn traffic_demand(workload: Workload, traffic: Traffic, meter: Meter) -> Int {
  traffic.count * packet_demand(workload, traffic.port, meter)
}

pub spec fn packet_demand(workload: Workload, port: PortNumber, meter: Meter) -> Int {
  listener = workload.listeners.get(port) else return 0
  if Int(listener.tenant) != meter.tenant { return 0 }
  Int(meter.activity is :interrupt)
    + script_demand(workload, listener.request.script, :served, meter.activity)
}

// One pass through a script, with all the requests that it leads to.
pub spec fn script_demand(
  workload: Workload,
  script: ScriptId,
  run_as: Activity,
  counted: Activity,
) -> Int {
  steps_demand(workload, Int(script), steps_of(workload, Int(script)).size, run_as, counted)
}

// The same, for the script's first `count` steps.
pub spec fn steps_demand(
  workload: Workload,
  script: Int,
  count: Int,
  run_as: Activity,
  counted: Activity,
) -> Int {
  decreases (max(script, 0), max(count, 0))

  step = steps_of(workload, script).get(count - 1) else return 0
  caused = match step {
    :work(_) | :sleep(_) => 0
    :read_page => Int(counted is :interrupt)
    :write_pages(pages) => if counted is :flush | :interrupt { Int(pages) } else { 0 }
    :call(request) | :send(request) => {
      asked = Int(request.script)  // It's always an earlier one, by `has_no_circle`.
      if asked < script {
        steps_demand(workload, asked, steps_of(workload, asked).size, :served, counted)
      } else {
        0
      }
    }
  }

  spent = if counted == run_as { cycles_of(workload, step) } else { 0 }
  steps_demand(workload, script, count - 1, run_as, counted) + spent + caused
}

// When a process would exit, if only its own `work` and `sleep` took any time.
pub spec fn earliest_exit(workload: Workload, process: Process) -> Int {
  steps = steps_of(workload, Int(process.script))
  process.start
    + process.rounds * steps.sum(step => if step is :work(n) | :sleep(n) { n } else { 0 })
}

pub spec fn cycles_of(workload: Workload, step: Step) -> Int {
  match step {
    :work(cycles) => cycles
    :call(_) | :send(_) => workload.settings.get(Int(Setting.message)) else 0
    :sleep(_) | :read_page | :write_pages(_) => 0
  }
}

pub spec fn steps_of(workload: Workload, script: Int) -> [Step] {
  if 0 <= script < workload.scripts.size { workload.scripts[script] } else { [] }
}
