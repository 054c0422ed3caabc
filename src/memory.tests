// Runs floods in a limited amount of memory. A run that asks for more fails its test.
import tasks
import ./kernel
import ./lines { parse_lines }

const fixed_bytes = 100_000  // For the kernel, its threads and the statement.

// README.md's 1.3 GB at the limit of 10,000,000.
const bytes_each = 130

// Its 1.7 GB for flushes, and the room that its lists have been given but haven't touched.
const bytes_each_flush = 240

// Returns the tenant's cycles in servers. The run is refused if more than `most` ever wait at once.
fn served_within(bytes: Int, most: Size, lines: Str) -> Int {
  var workload = parse_lines("tenant a\n{lines}")
  workload.max_unfinished = most
  limits = tasks.Limits { memory: fixed_bytes + bytes * most }
  tasks.isolated(limits, () => kernel.run(workload).accounts[0].charges.served)
}

test "bursts that are finished take no memory" {
  servers = List.filled_by(50, at => {
    n = at + 1
    "server s{n}\non get\nwork 700\nport {n} of a to s{n}.get\npackets 4_000 to {n} at {n}0_000_000_000"
  })

  expect served_within(bytes_each, 4000, servers.join("\n")) == 50 * 4000 * 700
}

// How each server gets its burst.
type Source = packets | sends | previous_server

// A few requests may stay in each inbox to the end, so that it's never empty.
test "memory follows the most that wait at once, wherever they've waited" (
  source: Source,
  size: u8,
  staying: u8,
) {
  (servers, burst, stay) = (30, 1000 + 4 * Int(size), Int(staying) % 4)
  var lines = "set quantum 1_000_000_000\n"
  for n in 1..=servers {
    lines.add("server s{n}\non stay\nsleep 1_000_000_000_000\non get\nwork 7\n")
    if source is :previous_server and n > 1 { lines.add("send s{n - 1}.get\n") }
    lines.add("port {n} of a to s{n}.get\nport {servers + n} of a to s{n}.stay\n")
    start = n * 1_000_000_000
    if source is :sends {
      lines.add("process p{n} of a at {start} repeat {burst}\nsend s{n}.get\n")
    } else if source is :packets or n == servers {
      lines.add("packets {burst} to {n} at {start}\n")
    }

    // These come when the burst is in the inbox, or has been through it.
    late = if source is :previous_server { 2 * servers * 1_000_000_000 } else { start + 1 }
    if stay > 0 { lines.add("packets {stay} to {servers + n} at {late}\n") }
  }

  messages = if source is :previous_server { (servers - 1) * burst * 300 } else { 0 }
  expect served_within(bytes_each, burst + servers * stay + 1, lines)
    == servers * burst * 7 + messages
}

// This is a 128th of "a stream" in slow/memory.sh, and so is as far past a power of two.
test "a flood that waits for the driver and then for its server keeps to the promise" {
  lines = "server s\non get\nwork 9_000\nport 80 of a to s.get\npackets 78_125 to 80 every 2000"
  expect served_within(bytes_each, 78_125, lines) == 78_125 * 9000
}

// A 512th of the real limit, which is as far past a power of two.
const limit = 19_531

type Flood = burst | stream | sends | flushes_on_disk | flushes_for_flusher

// These come one after another, each close to the limit.
type Floods = List<Flood> where 1 <= it.size <= 3

test "any floods within the limit keep to the promise" (floods: Floods, under: u8) {
  set_time_limit(60s)
  count = limit - 10 * Int(under)
  var lines = """
    set flush 0
    set flush_delay 0
    set disk_delay 1_000_000_000_000
    server s
    on get
    work 9_000
    port 80 of a to s.get

    """
  for at, flood in floods {
    start = at * 10_000_000_000_000
    process = "process p{at} of a at {start} repeat {count}"
    lines.add(match flood {
      :burst => "packets {count} to 80 at {start}\n"
      :stream => "packets {count} to 80 at {start} every 2000\n"
      :sends => "{process}\nsend s.get\n"
      :flushes_on_disk => "{process}\nwrite 1\n"
      :flushes_for_flusher => "{process}\nwrite 10_000\n"
    })
  }

  flushes = floods.count(flood => flood is :flushes_on_disk | :flushes_for_flusher)
  expect served_within(if flushes > 0 { bytes_each_flush } else { bytes_each }, limit, lines)
    == (floods.size - flushes) * count * 9000
}
