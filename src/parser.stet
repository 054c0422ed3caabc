// Reads a workload file, whose format is in README.md. Every name is declared before it's used.
import ./workload {
  Listener, PerTenant, PortNumber, Price, Process, Request, ScriptId, ServerId, Setting, Step,
  TenantId, Traffic, Workload, asks_below, has_no_circle,
}

pub data InvalidLine { line_number: Int, message: Text }

// What's wrong with the line that's being read.
data Mistake { message: Text }

// A top-level line ends the process or server above it, and any other belongs to that.
table Keyword | is_top_level: Bool | usage: Str {
  set         | true               | "set SETTING CYCLES"
  tenant      | true               | "tenant NAME"
  process     | true               | "process NAME of TENANT [at TIME] [repeat COUNT]"
  server      | true               | "server NAME"
  on          | false              | "on REQUEST"
  port        | true               | "port PORT of TENANT to SERVER.REQUEST"
  packets     | true               | "packets COUNT to PORT [at TIME] [every CYCLES]"
  period      | true               | "period CYCLES"
  price       | true               | "price CENTS per CYCLES [for TENANT]"
  minimum     | true               | "minimum CENTS [for TENANT]"
  work        | false              | "work CYCLES"
  sleep       | false              | "sleep CYCLES"
  call        | false              | "call SERVER.REQUEST"
  send        | false              | "send SERVER.REQUEST"
  read        | false              | "read"
  write       | false              | "write PAGES"
}

type Parser {
  workload: Workload = Workload {},
  changed: Set<Setting> = Set(),
  tenants: Map<Text, TenantId> = Map(),
  process_names: Set<Text> = Set(),      // Servers are processes too.
  requests: Map<Text, Request> = Map(),  // By SERVER.REQUEST.
  server: ServerId? = none,              // The server that an `on` would be added to.
  script: ScriptId? = none,              // The script that a step would be added to.
}
  claim has_no_circle(@workload.scripts)
  claim every _, request in @requests { Int(request.script) < @workload.scripts.size }
  claim if @script is some(open) {
    every _, request in @requests { request.script < open or @server == request.server }
  }

pub fn parse(input: [u8]) -> Workload {
  claim if succeeds { has_no_circle(result.scripts) }

  // Nothing is read from a workload that stops in the middle of a line.
  claim if succeeds and input.last() is some(last) {
    last is '\r' | '\n' or input == "\u{feff}".bytes
  }

  var parser = Parser {}, line_number = 0
  var rest = input.strip_prefix("\u{feff}") else input
  spec last = rest.last()
  while not rest.is_empty() {
    invariant rest.last() == last or (rest.is_empty() and last is some('\r' | '\n'))

    line_number += 1
    (line, after) = cut_line(rest) else {
      message = "the line has no ending, so the workload may have been cut short"
      fail InvalidLine { line_number, message }
    }

    (code, _) = line.cut('#')
    parser.add_line(code) catch e { fail InvalidLine { line_number, message: e.message } }
    rest = after
  }

  parser.workload
}

const line_endings = ascii_set("\r\n")

// Returns the first line and what follows its ending, or none if it has no ending. CR LF is one
// ending.
fn cut_line(text: [u8]) -> ([u8], [u8])? {
  end = try text.find_in(line_endings)
  (text[..end], text[end..].strip_prefix("\r\n") else text[end + 1..])
}

fn Parser.add_line(edit self, line: [u8]) {
  text = line.utf8() else fail mistake("the line isn't UTF-8")
  words = text.words().list()
  first = words.first() else return
  keyword = Keyword.from_name(first) else fail mistake("unknown keyword '{first}'")
  if keyword.is_top_level { @end_declaration() }

  match (keyword, words[1..]) {
    (:set, [name, cycles]) => @change_setting(name, cycles)
    (:tenant, [name]) => @add_tenant(name)
    (:process, [name, "of", tenant, ..]) => @add_process(name, tenant, words[4..])
    (:server, [name]) => @add_server(name)
    (:on, [name]) => @add_request(name)
    (:port, [port, "of", tenant, "to", request]) => @add_listener(port, tenant, request)
    (:packets, [count, "to", port, ..]) => @add_traffic(count, port, words[4..])
    (:period, [cycles]) => @set_period(cycles)
    (:price, [cents, "per", cycles, ..]) => {
      owner = name_after_for(keyword, words[4..])
      set_once(keyword, edit @workload.prices, price_from(cents, cycles), owner, @tenants)
    }
    (:minimum, [cents, ..]) => {
      owner = name_after_for(keyword, words[2..])
      set_once(keyword, edit @workload.minimums, number(cents, least: 0), owner, @tenants)
    }
    (:work, [cycles]) => @add_step(:work(number(cycles, least: 0)))
    (:sleep, [cycles]) => @add_step(:sleep(number(cycles, least: 0)))
    (:call, [name]) => @add_step(:call(@request_named(name)))
    (:send, [name]) => @add_step(:send(@request_named(name)))
    (:read, []) => @add_step(:read_page)
    (:write, [pages]) => @add_step(:write_pages(number(pages, least: 1)))
    else => fail misuse(keyword)
  }
}

fn Parser.end_declaration(edit self) {
  @server = none
  @script = none
}

fn Parser.change_setting(edit self, name: Str, cycles: Str) {
  setting = Setting.from_name(name) else fail mistake("unknown setting '{name}'")
  if @changed.has(setting) { fail mistake("'{name}' is already set") }
  @changed.add(setting)
  @workload.settings[Int(setting)] = number(cycles, setting.least)
}

fn Parser.add_tenant(edit self, name: Str) {
  check_name(name, is_taken: @tenants.has(name))
  @workload.tenants.push(name)
  @tenants[name] = TenantId.at(@workload.tenants, @workload.tenants.size - 1)
}

fn Parser.add_process(edit self, name: Str, owner: Str, options: [Str]) {
  check_name(name, is_taken: @process_names.has(name))
  tenant = tenant_named(owner, @tenants)
  (start, rounds) = option_values(:process, options, "at", "repeat")
  script = @begin_script()
  @process_names.add(name)
  @workload.processes.push(Process {
    name,
    tenant,
    script,
    start: number(start else "0", least: 0),
    rounds: number(rounds else "1", least: 1),
  })
}

fn Parser.add_server(edit self, name: Str) {
  proved require @script is none

  check_name(name, is_taken: @process_names.has(name))
  @process_names.add(name)
  @workload.servers.push(name)
  @server = ServerId.at(@workload.servers, @workload.servers.size - 1)
}

fn Parser.add_request(edit self, name: Str) {
  server = @server else fail mistake("'on' has to follow a server")
  full_name = "{@workload.servers[server]}.{name}"
  check_name(name, is_taken: @requests.has(full_name))
  script = @begin_script()
  @requests[full_name] = Request { server, script }
}

fn Parser.add_listener(edit self, word: Str, tenant: Str, request: Str) {
  port = port_number(word)
  if @workload.listeners.has(port) { fail mistake("port {port} already has an owner") }
  listener = Listener { tenant: tenant_named(tenant, @tenants), request: @request_named(request) }
  @workload.listeners[port] = listener
}

fn Parser.add_traffic(edit self, count: Str, port: Str, options: [Str]) {
  (start, gap) = option_values(:packets, options, "at", "every")
  @workload.traffic.push(Traffic {
    count: number(count, least: 1),
    port: port_number(port),
    start: number(start else "0", least: 0),
    gap: number(gap else "0", least: 0),
  })
}

fn Parser.set_period(edit self, cycles: Str) {
  if @workload.period is not none { fail mistake("the period is already set") }
  @workload.period = number(cycles, least: 1)
}

// Sets a tenant's own price or minimum, or with no owner, the general one.
fn set_once<T>(
  keyword: Keyword,
  edit values: PerTenant<T>,
  take value: T,
  owner: Str?,
  tenants: Map<Text, TenantId>,
) {
  if owner is some(name) {
    tenant = tenant_named(name, tenants)
    if values.own.has(tenant) {
      fail mistake("the {keyword.name} for '{name}' is already set")
    }

    values.own[tenant] = value
  } else {
    if values.general is not none { fail mistake("the general {keyword.name} is already set") }
    values.general = value
  }
}

fn Parser.begin_script(edit self) -> ScriptId {
  @workload.scripts.push([])
  script = ScriptId.at(@workload.scripts, @workload.scripts.size - 1)
  @script = script
  script
}

fn Parser.add_step(edit self, step: Step) {
  proved require if @script is some(open) { asks_below(step, Int(open)) }

  script = @script else fail mistake("a step has to follow a process or an 'on'")
  @workload.scripts[script].push(step)
}

fn tenant_named(name: Str, tenants: Map<Text, TenantId>) -> TenantId {
  tenants.get(name) else fail mistake("no tenant '{name}' is declared above")
}

// A server can only ask those that are declared above it. So requests can't go around in a circle,
// and every run ends without a deadlock.
fn Parser.request_named(self, name: Str) -> Request {
  request = @requests.get(name) else fail mistake("no request '{name}' is declared above")
  if @server == request.server { fail mistake("a server can't send a request to itself") }
  request
}

// Returns the values of a line's two options, each of which may be given once, in either order.
fn option_values(keyword: Keyword, words: [Str], first: Str, second: Str) -> (Text?, Text?) {
  match words {
    [] => (none, none)
    [a, x] if a == first => (x, none)
    [b, y] if b == second => (none, y)
    [a, x, b, y] if a == first and b == second => (x, y)
    [b, y, a, x] if a == first and b == second => (x, y)
    else => fail misuse(keyword)
  }
}

// Reads the `[for TENANT]` that ends a line.
fn name_after_for(keyword: Keyword, words: [Str]) -> Str? {
  match words {
    [] => none
    ["for", name] => name
    else => fail misuse(keyword)
  }
}

// The statement's own labels have spaces or brackets, so no name can be mistaken for one.
fn check_name(name: Str, is_taken: Bool) {
  if not name.bytes.all(byte => byte.is_letter() or byte.is_digit() or byte is '_' | '-') {
    fail mistake("a name has only ASCII letters, digits, _ and -, unlike '{name}'")
  }

  if is_taken { fail mistake("'{name}' is already declared") }
}

fn number(word: Str, least: Int, most: Int = Int.max_value()) -> Int {
  claim if succeeds { least <= result <= most }

  if word.replace("_", "").parse_digits(10) is some(n) and least <= n <= most { return n }
  fail mistake("expected a whole number from {least} to {most}, not '{word}'")
}

fn port_number(word: Str) -> PortNumber { number(word, least: 1, most: 65_535) }

fn price_from(cents: Str, cycles: Str) -> Price {
  Price { cents: number(cents, least: 0), per: number(cycles, least: 1) }
}

fn misuse(keyword: Keyword) -> Mistake { mistake("expected '{keyword.usage}'") }

fn mistake(take message: Text) -> Mistake { Mistake { message } }
