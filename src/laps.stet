// Threads with long steps can take billions of turns, all alike. A lap is one whole turn for each
// ready thread, and laps in which nothing else happens are charged together.
part of kernel

// Call this just after a preemption. At least two threads are ready then, and the one that ran last
// is at the back, so every turn begins with a switch.
fn Kernel.run_quiet_laps(edit self) {
  proved require @is_in_order(), @tracks_holds(), @running is none
  claim if succeeds { keeps_count(old self, self) }
  claim if succeeds { keeps_books(old self, self) }
  claim if succeeds { @tracks_holds() }

  // Looking for them visits every ready thread, so it's only done once in a lap.
  @turns_since_look += 1
  if @turns_since_look < @ready.size { return }
  @turns_since_look = 0

  var laps = @quiet_laps()
  if @ledger.periods is some(periods) {
    // Each close takes a lap of single turns, so it could be long before the rows ran out.
    periods.check_rows(@ledger.now, Int(@lap_cycles() * laps) + @ledger.now)

    // The cycles below are spent out of order, so they all have to be in one period.
    laps = min(laps, times_below(periods.time_to_close(@ledger.now), @lap_cycles()))
  }

  if laps == 0 { return }
  for at in 0..@ready.size {
    invariant @tracks_holds() and @running is none
    invariant keeps_books(old self, self)
    invariant keeps_count(old self, self)

    // The timer ends each of these turns, so only the first switch can be a tenant's.
    thread = @ready[at]
    @spend(@switch_tag(thread), @workload.get(:switch))
    @spend(@overhead_tag(:switch), (laps - 1) * @workload.get(:switch))
    @running = thread
    @work(thread, laps * @workload.get(:quantum))
    @spend(@overhead_tag(:timer), laps * @workload.get(:timer))
    @threads[thread].was_preempted = true
    @running = none
  }
}

// How many laps will be over before any step is done, an event is due or the clock ends.
fn Kernel.quiet_laps(self) -> Int {
  quantum = @workload.get(:quantum)
  time_left = (@timeline.next_time() else Int.max_value()) - @ledger.now
  var laps = times_below(time_left, @lap_cycles())
  for thread in @ready {
    laps = min(laps, times_below(@step_cost(thread) - @threads[thread].spent, quantum))
  }

  laps
}

fn Kernel.lap_cycles(self) -> i128 {
  turn = i128(@workload.get(:switch)) + @workload.get(:quantum) + @workload.get(:timer)
  turn * @ready.size
}

// How many times `size` fits in `limit`, with something left over.
fn times_below(limit: Int, size: i128) -> Int {
  if limit <= size { 0 } else { Int(i128(limit - 1) / size) }
}
