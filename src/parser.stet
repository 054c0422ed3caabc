// Reads a workload file, whose format is in README.md. Every name is declared before it's used.
import ./workload { Process, ScriptId, Setting, Step, TenantId, Workload }

pub data InvalidLine { line_number: Int, message: Text }

// What's wrong with the line that's being read.
data Mistake { message: Text }

table Keyword | usage: Str {
  set         | "set SETTING CYCLES"
  tenant      | "tenant NAME"
  process     | "process NAME of TENANT [at TIME] [repeat COUNT]"
  work        | "work CYCLES"
  sleep       | "sleep CYCLES"
}

type Parser {
  workload: Workload = Workload {},
  changed: Set<Setting> = Set(),
  tenants: Map<Text, TenantId> = Map(),
  process_names: Set<Text> = Set(),
  script: ScriptId? = none,  // The script that a step would be added to.
}

pub fn parse(input: [u8]) -> Workload {
  var parser = Parser {}, line_number = 0
  text = input.strip_prefix("\u{feff}") else input
  for line in text.split('\n') {
    line_number += 1
    (code, _) = line.cut('#')
    parser.add_line(code) catch e { fail InvalidLine { line_number, message: e.message } }
  }

  parser.workload
}

fn Parser.add_line(edit self, line: [u8]) {
  text = line.utf8() else fail mistake("the line isn't UTF-8")
  words = text.words().list()
  first = words.first() else return
  keyword = Keyword.from_name(first) else fail mistake("unknown keyword '{first}'")
  match (keyword, words[1..]) {
    (:set, [name, cycles]) => @change_setting(name, cycles)
    (:tenant, [name]) => @add_tenant(name)
    (:process, [name, "of", tenant, ..]) => @add_process(name, tenant, words[4..])
    (:work, [cycles]) => @add_step(:work(number(cycles, least: 0)))
    (:sleep, [cycles]) => @add_step(:sleep(number(cycles, least: 0)))
    else => fail misuse(keyword)
  }
}

fn Parser.change_setting(edit self, name: Str, cycles: Str) {
  setting = Setting.from_name(name) else fail mistake("unknown setting '{name}'")
  if @changed.has(setting) { fail mistake("'{name}' is already set") }
  @changed.add(setting)
  @workload.settings[Int(setting)] = number(cycles, setting.least)
  @script = none
}

fn Parser.add_tenant(edit self, name: Str) {
  check_name(name, is_taken: @tenants.has(name))
  @workload.tenants.push(name)
  @tenants[name] = TenantId.at(@workload.tenants, @workload.tenants.size - 1)
  @script = none
}

fn Parser.add_process(edit self, name: Str, owner: Str, options: [Str]) {
  check_name(name, is_taken: @process_names.has(name))
  tenant = @tenant_named(owner)
  (start, rounds) = option_values(:process, options, "at", "repeat")
  script = @begin_script()
  @process_names.add(name)
  @workload.processes.push(Process {
    name,
    tenant,
    script,
    start: number(start else "0", least: 0),
    rounds: number(rounds else "1", least: 1),
  })
}

fn Parser.begin_script(edit self) -> ScriptId {
  @workload.scripts.push([])
  script = ScriptId.at(@workload.scripts, @workload.scripts.size - 1)
  @script = script
  script
}

fn Parser.add_step(edit self, step: Step) {
  script = @script else fail mistake("a step has to follow a process")
  @workload.scripts[script].push(step)
}

fn Parser.tenant_named(self, name: Str) -> TenantId {
  @tenants.get(name) else fail mistake("no tenant '{name}' is declared above")
}

// Returns the values of a line's two options, each of which may be given once, in either order.
fn option_values(keyword: Keyword, words: [Str], first: Str, second: Str) -> (Text?, Text?) {
  match words {
    [] => (none, none)
    [a, x] if a == first => (x, none)
    [b, y] if b == second => (none, y)
    [a, x, b, y] if a == first and b == second => (x, y)
    [b, y, a, x] if a == first and b == second => (x, y)
    else => fail misuse(keyword)
  }
}

// The statement's own labels have spaces or brackets, so no name can be mistaken for one.
fn check_name(name: Str, is_taken: Bool) {
  if not name.bytes.all(byte => byte.is_letter() or byte.is_digit() or byte is '_' | '-') {
    fail mistake("a name has only ASCII letters, digits, _ and -, unlike '{name}'")
  }

  if is_taken { fail mistake("'{name}' is already declared") }
}

fn number(word: Str, least: Int, most: Int = Int.max_value()) -> Int {
  claim if succeeds { least <= result <= most }

  if word.replace("_", "").parse_digits(10) is some(n) and least <= n <= most { return n }
  fail mistake("expected a whole number from {least} to {most}, not '{word}'")
}

fn misuse(keyword: Keyword) -> Mistake { mistake("expected '{keyword.usage}'") }

fn mistake(take message: Text) -> Mistake { Mistake { message } }
