// Tries many long jobs at once, with things happening among them.
import random
import runtime
import ./kernel
import ./parser { parse }

type Job = process | call | send_and_exit | send_and_work | flush | naps

// Each job has a few steps and a packet, all at different times.
fn crowd(seed: u32, kinds: [Job], size: Size) -> Text {
  var rng = random.new(seed), text = "price 1 per 1\nperiod 1_000_000_000_000_000\n"
  text.add("tenant a\npackets {size} to 23 every {1_000_000_000_000 + rng.below(1_000_000)}\n")
  for n in 0..size {
    (long, other) = (rng.below(1_000_000_000_000), rng.below(1_000_000_000_000))
    text.add("server s{n}\non get\nwork {other}\n")
    text.add("process p{n} of a at {rng.below(1_000_000_000_000)}\n")
    text.add(match kinds[n % kinds.size] {
      :process => "work {long}\n"
      :call => "call s{n}.get\n"
      :send_and_exit => "send s{n}.get\n"
      :send_and_work => "send s{n}.get\nwork {long}\n"
      :flush => "work {long}\nwrite {other / 1000 + 1}\nread\n"
      :naps => "work {long}\nsleep {other}\nwork {other}\n"
    })
  }

  text
}

// The test runner's count, which a busy machine doesn't change.
fn steps_to_invoice(text: Str) -> Int {
  workload = parse(text)
  before = runtime.read(:test_steps) else panic("this is a test")
  _ = kernel.invoice(workload)
  (runtime.read(:test_steps) else panic("this is a test")) - before
}

type Jobs = List<Job> where 1 <= it.size <= 3

// If each thing that happened took a lap of the ready queue, it would be 64 times.
test "eight times the jobs take less than twenty times as long" (seed: u32, kinds: Jobs) {
  expect steps_to_invoice(crowd(seed, kinds, 800)) < 20 * steps_to_invoice(crowd(seed, kinds, 100))
}
