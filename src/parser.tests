import random
import ./lines { parse_lines }
import ./plans { random_plan }

const cut_short = "the line has no ending, so the workload may have been cut short"

fn outcome(input: [u8]) -> Text {
  _ = parse(input) catch e { return "{e.line_number}: {e.message}" }
  "accepted"
}

fn refusal(lines: Str) -> Text { outcome("{lines}\n") }

test "reads settings, tenants and processes" {
  workload = parse_lines("""
    set switch 7  # cheap
    tenant ann
    tenant bob

    process job of bob repeat 3 at 1_000
      work 5
      sleep 20
    process other of ann
    """)
  expect workload.get(:switch) == 7 and workload.get(:quantum) == 100_000
  expect workload.tenants == ["ann", "bob"]
  expect workload.processes.map(each => (Int(each.tenant), Int(each.start), Int(each.rounds)))
    == [(1, 1000, 3), (0, 0, 1)]
  expect workload.scripts == [[:work(5), :sleep(20)], []]
}

test "options can be in either order, or alone" {
  line = each("at 4 repeat 2", "repeat 2 at 4")
  process = parse_lines("tenant a\nprocess p of a {line}").processes[0]
  expect process.start == 4 and process.rounds == 2
  expect parse_lines("tenant a\nprocess p of a at 4").processes[0].start == 4
  expect parse_lines("tenant a\nprocess p of a repeat 2").processes[0].rounds == 2
}

test "a file from Windows is read the same" {
  expect parse("\u{feff}tenant a\r\ntenant b\r\n") == parse("tenant a\ntenant b\n")
}

test "a comment doesn't hide the line after a carriage return" {
  expect parse("tenant a\nprocess p of a\nwork 5 # first\rwork 7\n").scripts
    == [[:work(5), :work(7)]]
  expect parse("# One tenant.\rtenant a\r").tenants == ["a"]
}

test "comments, indentation and line endings change neither a workload nor its line numbers" (
  seed: u32,
) {
  plain = random_plan(seed).text
  var rng = random.new(seed), dressed = ""
  for line in plain.lines() {
    dressed.add(["", "  ", "\t"][rng.below(3)])
    dressed.add(line)
    dressed.add(["", " ", "#", " # work 1 # é"][rng.below(4)])
    dressed.add(["\n", "\r\n", "\r"][rng.below(3)])
  }

  expect parse(dressed) == parse(plain)
  expect refusal("{dressed}oops") == "{plain.lines().size + 1}: unknown keyword 'oops'"
}

test "a workload that's cut inside any line is refused for that line" (seed: u32, place: u16) {
  var rng = random.new(seed), whole = List<u8>(), cuts = List<(Size, Int)>()
  for at, line in random_plan(seed).text.lines() {
    for byte in " {line}{["", " ", " # é"][rng.below(3)]}".bytes {
      whole.push(byte)
      cuts.push((whole.size, at + 1))
    }

    whole.extend(["\n", "\r\n", "\r"][rng.below(3)])
  }

  (size, line_number) = cuts[Int(place) % cuts.size]
  expect outcome(whole[..size]) == "{line_number}: {cut_short}"
}

test "a line that's cut short is reported after earlier lines' mistakes, and before its own" {
  expect outcome("tenant a\nprocess p of b\n  work 1") == "2: no tenant 'b' is declared above"
  expect outcome("tenant a\n{each("oops", "tenant a", "work 1", " ", "#")}") == "2: {cut_short}"
  expect outcome("tenant a\r\nprocess p of a\r\n  work 10\r\n  # and th") == "4: {cut_short}"
  expect outcome("\u{feff}".bytes[..2]) == "1: {cut_short}"
}

test "a mistake is reported with its line" {
  expect refusal("\ntenants a") == "2: unknown keyword 'tenants'"
  expect refusal("tenant a b") == "1: expected 'tenant NAME'"
  expect refusal("tenant a\ntenant a") == "2: 'a' is already declared"
  expect refusal("tenant [a]") == "1: a name has only ASCII letters, digits, _ and -, unlike '[a]'"
  expect refusal("set speed 1") == "1: unknown setting 'speed'"
  expect refusal("set timer 1\nset timer 2") == "2: 'timer' is already set"
  expect refusal("process p of a") == "1: no tenant 'a' is declared above"
  expect refusal("tenant a\nprocess p of a\nprocess p of a") == "3: 'p' is already declared"
  expect refusal("tenant a\nprocess p of a at 1 at 2")
    == "2: expected 'process NAME of TENANT [at TIME] [repeat COUNT]'"
  expect refusal("tenant a\nprocess p of a\ntenant b\nwork 1")
    .starts_with("4: a step has to follow")
  expect outcome([0xff, '\n']) == "1: the line isn't UTF-8"
}

test "a number has to be in its range" {
  word = each("0", "-1", "+1", "1.5", "_", "x", "9223372036854775808")
  expect refusal("set quantum {word}")
    == "1: expected a whole number from 1 to 9223372036854775807, not '{word}'"
}

test "a server can only ask servers that are declared above it" {
  expect refusal("server a\non x\nserver b\non x\ncall a.x\nsend a.x") == "accepted"
  expect refusal("server a\non x\ncall b.x\nserver b\non x")
    == "3: no request 'b.x' is declared above"
  expect refusal("server a\non x\non y\nsend a.x") == "4: a server can't send a request to itself"
}

test "a request belongs to one server" {
  expect refusal("server a\ntenant t\non x") == "3: 'on' has to follow a server"
  expect refusal("server a\non x\non x") == "3: 'x' is already declared"
  expect refusal("server a\non x\nserver b\nwork 1")
    == "4: a step has to follow a process or an 'on'"
  expect refusal("server a\ntenant t\nprocess a of t") == "3: 'a' is already declared"
}

test "a port has one owner, and packets may go to any port" {
  site = "tenant t\nserver a\non x\nport 80 of t to a.x"
  expect refusal("{site}\nport 80 of t to a.x") == "5: port 80 already has an owner"
  expect refusal("packets 1 to 65536") == "1: expected a whole number from 1 to 65535, not '65536'"
  expect parse_lines("{site}\npackets 3 to 23 every 9 at 4").traffic
    == [Traffic { port: 23, count: 3, start: 4, gap: 9 }]
}

test "reads the period and the prices" {
  workload =
    parse_lines("price 0 per 1\ntenant a\ntenant for\nperiod 5_000\nprice 7 per 20 for for")
  expect workload.period == 5000 and workload.prices.general == Price { cents: 0, per: 1 }
  expect workload.prices.own.map((tenant, price) => (Int(tenant), price))
    == [(1, Price { cents: 7, per: 20 })]
}

test "the period and each price are given once at most" {
  expect refusal("period 5\nperiod 5") == "2: the period is already set"
  expect refusal("price 1 per 2\nprice 1 per 2") == "2: the general price is already set"
  expect refusal("tenant a\nprice 1 per 2 for a\nprice 1 per 2\nprice 3 per 4 for a")
    == "4: the price for 'a' is already set"
}

test "a mistake in a period or a price is reported" {
  expect refusal(each("period 0", "price 1 per 0")).starts_with("1: expected a whole number from 1")
  expect refusal("price -1 per 1").starts_with("1: expected a whole number from 0")
  expect refusal("period") == "1: expected 'period CYCLES'"
  expect refusal("price 1 per 2 for") == "1: expected 'price CENTS per CYCLES [for TENANT]'"
  expect refusal("price 1 per 2 for a\ntenant a") == "1: no tenant 'a' is declared above"
}

test "a period or a price ends the declaration above it" {
  line = each("period 5", "price 1 per 2", "price 1 per 2 for a")
  expect refusal("tenant a\nprocess p of a\n{line}\nwork 1").starts_with("4: a step has to follow")
  expect refusal("tenant a\nserver s\n{line}\non x") == "4: 'on' has to follow a server"
}

test "reads the minimums" {
  workload =
    parse_lines("tenant a\ntenant for\nminimum 0 for for\nminimum 9_223_372_036_854_775_807")
  expect workload.minimums.general == Int.max_value()
  expect workload.minimums.own.map((tenant, cents) => (Int(tenant), Int(cents))) == [(1, 0)]
}

test "each minimum is given once at most, even if it's 0" {
  expect refusal("minimum 0\nminimum 0") == "2: the general minimum is already set"
  expect refusal("tenant a\nminimum 0 for a\nminimum 5\nminimum 7 for a")
    == "4: the minimum for 'a' is already set"
}

test "a mistake in a minimum is reported" {
  word = each("-1", "0.50", "9223372036854775808")
  expect refusal("tenant a\nminimum {word}{each("", " for a")}")
    == "2: expected a whole number from 0 to 9223372036854775807, not '{word}'"
  expect refusal(each("minimum", "minimum 5 for", "minimum 5 of a"))
    == "1: expected 'minimum CENTS [for TENANT]'"
  expect refusal("minimum 5 for a\ntenant a") == "1: no tenant 'a' is declared above"
}

test "a minimum ends the declaration above it" {
  line = each("minimum 5", "minimum 5 for a")
  expect refusal("tenant a\nprocess p of a\n{line}\nwork 1").starts_with("4: a step has to follow")
  expect refusal("tenant a\nserver s\n{line}\non x") == "4: 'on' has to follow a server"
}
