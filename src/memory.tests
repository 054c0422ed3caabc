// Runs floods in a limited amount of memory. A run that asks for more is stopped, and its test
// fails.
import tasks
import ./parser { parse }
import ./kernel

const fixed_bytes = 400_000  // For the kernel, its threads and the statement.

// README.md's 1.3 GB at the limit of 10,000,000.
const bytes_each = 130

// Returns the tenant's cycles in servers. The run is refused if more than `most` ever wait at once.
fn served_within(bytes: Int, most: Size, lines: Str) -> Int {
  var workload = parse("tenant a\n{lines}")
  workload.max_unfinished = most
  limits = tasks.Limits { memory: fixed_bytes + bytes * most }
  tasks.isolated(limits, () => kernel.run(workload).accounts[0].served)
}

test "bursts that are finished take no memory" {
  servers = List.filled_by(50, at => {
    n = at + 1
    "server s{n}\non get\nwork 700\nport {n} of a to s{n}.get\npackets 4_000 to {n} at {n}0_000_000_000\n"
  })

  expect served_within(bytes_each, 4000, servers.join("")) == 50 * 4000 * 700
}
