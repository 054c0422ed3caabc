// What the machine is asked to run: its costs, its tenants and their programs.
import ./split { Cycles }

pub type TenantId = index of Workload.tenants
pub type ServerId = index of Workload.servers
pub type ScriptId = index of Workload.scripts
pub type Count = Int where it >= 1
pub type Cents = Int where it >= 0
pub type PortNumber = Int where 1 <= it <= 65_535

// The machine's costs and delays, in cycles.
pub table Setting | standard: Cycles | least: Int {
  quantum         | 100_000          | 1  // a thread's turn, if another is ready
  timer           | 500              | 0  // the interrupt that ends its turn
  switch          | 1_500            | 0  // putting a different thread on the processor
  message         | 300              | 0  // sending a request to a server
  interrupt       | 2_000            | 0  // a device's interrupt handler
  identify        | 800              | 0  // finding the owner of one thing that it reported
  disk_delay      | 200_000          | 0  // how long the disk takes, without the processor
  flush_delay     | 1_000_000        | 0  // from a batch's first write until it's closed
  flush           | 20_000           | 0  // flushing a batch of any size
  flush_page      | 400              | 0  // and each page in it
}

// Something that a server can be asked to do.
pub data Request { server: ServerId, script: ScriptId }

pub type Step =
  | work(Cycles)
  | sleep(Cycles)
  | call(Request)       // waits until the server has finished
  | send(Request)       // doesn't wait
  | read_page           // waits for the disk
  | write_pages(Count)  // doesn't wait

// A tenant's own program. It runs its script a number of times, and then exits.
pub data Process { name: Text, tenant: TenantId, script: ScriptId, start: Cycles, rounds: Count }

// A port's owner, and the request that each packet for the port becomes.
pub data Listener { tenant: TenantId, request: Request }

// Packets that arrive from outside, `gap` cycles apart.
pub data Traffic { port: PortNumber, count: Count, start: Cycles, gap: Cycles }

pub data Price { cents: Cents, per: Count }  // `per` is in cycles.

// A general value, and the tenants' own, which override it.
pub data PerTenant<T> { general: T? = none, own: Map<TenantId, T> = Map() }

pub fn PerTenant.get<T: Copy>(self, tenant: TenantId) -> T? { @own.get(tenant) else @general }

pub data Workload {
  settings: List<Cycles> = Setting.all.map(setting => setting.standard),
  tenants: List<Text> = [],
  servers: List<Text> = [],
  scripts: List<List<Step>> = [],
  processes: List<Process> = [],
  listeners: Map<PortNumber, Listener> = Map(),
  traffic: List<Traffic> = [],

  // These only matter to the invoices.
  period: Count? = none,
  prices: PerTenant<Price> = PerTenant {},
  minimums: PerTenant<Cents> = PerTenant {},

  // How many packets, requests and flushes may be unfinished at once. Only tests change it.
  max_unfinished: Size = 10_000_000,

  // How many rows the invoices may have under their heading. Only tests change it.
  max_rows: Size = 1_000_000,
}

pub fn Workload.get(self, setting: Setting) -> Cycles { @settings[Int(setting)] }

// Whether each script only asks for those before it, so that no request can lead back to itself.
pub spec fn has_no_circle(scripts: [List<Step>]) -> Bool {
  every script, steps in scripts {
    every step in steps { asks_below(step, script) }
  }
}

pub spec fn asks_below(step: Step, script: Int) -> Bool {
  if step is :call(request) | :send(request) { Int(request.script) < script }
}
