// Random workloads as their author means them, with everything called by its name. The plain kernel
// runs the plan, and the real one its text, so the two share neither the parser nor its types.
import random { Rng }

pub data Request { server: Text, name: Text }

pub type Step =
  | work(Int)
  | sleep(Int)
  | call(Request)
  | send(Request)
  | read_page
  | write_pages(Int)

pub data Process { name: Text, tenant: Text, start: Int, rounds: Int, steps: List<Step> }
pub data Port { tenant: Text, request: Request }
pub data Packets { port: Int, count: Int, start: Int, gap: Int }

pub data Price { cents: Int, per: Int }

pub data Plan {
  settings: Map<Text, Int> = Map(),
  tenants: List<Text> = [],
  servers: List<Text> = [],
  requests: Map<Request, List<Step>> = Map(),
  processes: List<Process> = [],
  ports: Map<Int, Port> = Map(),
  packets: List<Packets> = [],
  period: Int? = none,
  prices: Map<Text, Price> = Map(),  // By tenant. The general price is under "".
  minimums: Map<Text, Int> = Map(),  // The same.
  stretch: Int = 1,                  // Makes work, interrupts, flushes, gaps and the period longer.
  text: Text = "",                   // The workload file that says all of this.
}

pub const longest_time = 149  // No cost or time in a random_plan is more than this.

// Each setting's name, and the least and the most that it's given.
const setting_ranges: List<(Text, Int, Int)> = [
  ("quantum", 1, 9),
  ("timer", 0, 8),
  ("switch", 0, 8),
  ("message", 0, 8),
  ("interrupt", 0, 8),
  ("identify", 0, 8),
  ("disk_delay", 0, longest_time),
  ("flush_delay", 0, longest_time),
  ("flush", 0, 8),
  ("flush_page", 0, 8),
]

const last_port = 5  // This one never has an owner, and the others may not.

// A small workload, in which most things overlap or tie. Its declarations are mixed, so that an
// owner is seldom the first or the latest one above.
pub fn random_plan(seed: u32) -> Plan {
  var rng = random.new(seed), plan = Plan {}
  plan.add_tenant()
  plan.add_server(edit rng)

  var rest: List<Declaration> = [:tenant, :tenant, :server, :server, :port, :port, :port]
  rest.grow_by(rng.below(6), :process)
  rest.grow_by(rng.below(4), :packets)
  rest += [:period, :general_price, :own_price, :own_price, :general_minimum]
  rest.grow_by(rng.below(3), :own_minimum)
  for at in 0..setting_ranges.size { rest.push(:setting(at)) }
  rng.shuffle(edit rest)
  for declaration in rest {
    match declaration {
      :setting(at) => plan.add_setting(edit rng, at)
      :tenant => plan.add_tenant()
      :server => plan.add_server(edit rng)
      :process => plan.add_process(edit rng)
      :port => plan.add_port(edit rng)
      :packets => plan.add_packets(edit rng)
      :period => plan.add_period(edit rng)
      :general_price => plan.add_price(edit rng, "")
      :own_price => plan.add_price(edit rng, pick(edit rng, plan.tenants))
      :general_minimum => plan.add_minimum(edit rng, "")
      :own_minimum => plan.add_minimum(edit rng, pick(edit rng, plan.tenants))
    }
  }

  plan
}

// A few more processes, whose steps take many turns, with time between the things that happen. The
// kernel charges most of these turns together.
pub fn long_jobs_plan(seed: u32) -> Plan {
  var rng = random.new(seed), plan = Plan { stretch: 12 }
  for at in 0..setting_ranges.size { plan.add_setting(edit rng, at) }
  for _ in 0..3 {
    plan.add_tenant()
    plan.add_server(edit rng)
    plan.add_port(edit rng)
  }

  for _ in 0..3 + rng.below(6) { plan.add_process(edit rng) }
  plan.add_packets(edit rng)
  plan.add_period(edit rng)
  plan.add_price(edit rng, "")
  plan
}

type Declaration =
  | setting(Size)
  | tenant
  | server
  | process
  | port
  | packets
  | period
  | general_price
  | own_price
  | general_minimum
  | own_minimum

fn pick<T: Copy>(edit rng: Rng, choices: [T]) -> T { choices[rng.below(choices.size)] }

fn Plan.add_setting(edit self, edit rng: Rng, at: Size) {
  (name, least, most) = setting_ranges[at]
  stretch = if ["interrupt", "identify", "flush"].has(name) { @stretch } else { 1 }
  @settings[name] = least + rng.below(most * stretch - least + 1)
  @text.add("set {name} {@settings[name]}\n")
}

fn Plan.add_tenant(edit self) {
  name = "t{@tenants.size}"
  @text.add("tenant {name}\n")
  @tenants.push(name)
}

// Every server's requests have the same names.
fn Plan.add_server(edit self, edit rng: Rng) {
  server = "s{@servers.size}"
  above = @requests.keys()
  @text.add("server {server}\n")
  for name in ["r0", "r1"] {
    @text.add("on {name}\n")
    steps = @add_steps(edit rng, above)
    @requests[Request { server, name }] = steps
  }

  @servers.push(server)
}

fn Plan.add_process(edit self, edit rng: Rng) {
  name = "p{@processes.size}"
  tenant = pick(edit rng, @tenants)
  (start, rounds) = (rng.below(60), 1 + rng.below(3))
  @text.add("process {name} of {tenant}")
  @add_options(edit rng, [("at", start, 0), ("repeat", rounds, 1)])
  steps = @add_steps(edit rng, @requests.keys())
  @processes.push(Process { name, tenant, start, rounds, steps })
}

fn Plan.add_port(edit self, edit rng: Rng) {
  free = List.filled_by(last_port - 1, at => at + 1).filter(port => not @ports.has(port))
  number = pick(edit rng, free)
  tenant = pick(edit rng, @tenants)
  request = pick(edit rng, @requests.keys())
  @text.add("port {number} of {tenant} to {request.server}.{request.name}\n")
  @ports[number] = Port { tenant, request }
}

fn Plan.add_packets(edit self, edit rng: Rng) {
  (count, port) = (1 + rng.below(4), 1 + rng.below(last_port))
  (start, gap) = (rng.below(30), rng.below(12 * @stretch * @stretch))
  @text.add("packets {count} to {port}")
  @add_options(edit rng, [("at", start, 0), ("every", gap, 0)])
  @packets.push(Packets { port, count, start, gap })
}

// Short periods close in the middle of everything, and long ones hold many turns.
fn Plan.add_period(edit self, edit rng: Rng) {
  if rng.below(10) == 0 { return }
  cycles = 1 + rng.below(pick(edit rng, [3, 20, longest_time]) * @stretch * @stretch)
  @text.add("period {cycles}\n")
  @period = cycles
}

fn Plan.add_price(edit self, edit rng: Rng, tenant: Str) {
  if @prices.has(tenant) { return }
  price = Price { cents: rng.below(200), per: 1 + rng.below(50) }
  @text.add("price {price.cents} per {price.per}")
  @text.add(if tenant == "" { "\n" } else { " for {tenant}\n" })
  @prices[tenant] = price
}

// Small minimums are often met exactly, and large ones never.
fn Plan.add_minimum(edit self, edit rng: Rng, tenant: Str) {
  if @minimums.has(tenant) or rng.below(3) == 0 { return }
  cents = rng.below(pick(edit rng, [4, 40, 400, 4000]))
  @text.add("minimum {cents}")
  @text.add(if tenant == "" { "\n" } else { " for {tenant}\n" })
  @minimums[tenant] = cents
}

// Ends a line with its options, in either order. One that has its default value is left out.
fn Plan.add_options(edit self, edit rng: Rng, take options: List<(Text, Int, Int)>) {
  rng.shuffle(edit options)
  for (word, value, standard) in options {
    if value != standard { @text.add(" {word} {value}") }
  }

  @text.add("\n")
}

fn Plan.add_steps(edit self, edit rng: Rng, requests: [Request]) -> List<Step> {
  steps = List.filled_by(rng.below(5), _ => random_step(edit rng, requests, @stretch))
  for step in steps {
    @text.add(match step {
      :work(cycles) => "work {cycles}\n"
      :sleep(cycles) => "sleep {cycles}\n"
      :call(request) => "call {request.server}.{request.name}\n"
      :send(request) => "send {request.server}.{request.name}\n"
      :read_page => "read\n"
      :write_pages(pages) => "write {pages}\n"
    })
  }

  steps
}

fn random_step(edit rng: Rng, requests: [Request], stretch: Int) -> Step {
  match rng.below(if requests.is_empty() { 4 } else { 6 }) {
    0 => :work(rng.below(25 * stretch))
    1 => :sleep(rng.below(25))
    2 => :read_page
    3 => :write_pages(1 + rng.below(5))
    4 => :call(pick(edit rng, requests))
    else => :send(pick(edit rng, requests))
  }
}
