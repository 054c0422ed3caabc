// What the machine is asked to run: its costs, its tenants and their programs.
import ./split { Cycles }

pub type TenantId = index of Workload.tenants
pub type ScriptId = index of Workload.scripts
pub type Count = Int where it >= 1

// The machine's costs and delays, in cycles.
pub table Setting | standard: Cycles | least: Int {
  quantum         | 100_000          | 1  // how long a thread runs before another that's ready takes over
  timer           | 500              | 0  // the interrupt that ends its turn
  switch          | 1_500            | 0  // putting a different thread on the processor
}

pub type Step = work(Cycles) | sleep(Cycles)

// A tenant's own program. It runs its script a number of times, and then exits.
pub data Process { name: Text, tenant: TenantId, script: ScriptId, start: Cycles, rounds: Count }

pub data Workload {
  settings: List<Cycles> = Setting.all.map(setting => setting.standard),
  tenants: List<Text> = [],
  scripts: List<List<Step>> = [],
  processes: List<Process> = [],
}

pub fn Workload.get(self, setting: Setting) -> Cycles { @settings[Int(setting)] }
