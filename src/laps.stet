// Threads with long steps can take billions of turns, all alike. A lap is one whole turn for each
// ready thread, and laps in which nothing else happens are charged together.
part of kernel

// Call this just after the timer has ended a turn. At least two threads are ready then, and the one
// that ran last is at the back, so every turn begins with a switch.
fn Kernel.run_quiet_laps(edit self) {
  proved require @is_in_order(), @tracks_holds(), @running is none
  claim if succeeds { keeps_count(old self, self) }
  claim if succeeds { keeps_books(old self, self) }
  claim if succeeds { @tracks_holds() }

  // Looking for them visits the whole ready queue, so it's only done once in a lap.
  @turns_since_look += 1
  if @turns_since_look < @ready.size { return }
  @turns_since_look = 0

  var laps = @fewest_turns_left()
  if laps == 0 { return }
  lap_cycles = @lap_cycles()
  laps = min(laps, times_below(@time_to_event(), lap_cycles))
  if @ledger.periods is some(periods) {
    // Each close takes a lap of single turns, so it could be long before the rows ran out.
    periods.check_rows(@now(), Int(lap_cycles * laps) + @now())

    // The cycles below are spent out of order, so they all have to be in one period.
    laps = min(laps, times_below(@time_to_close(), lap_cycles))
  }

  if laps == 0 { return }
  for at in 0..@ready.size {
    match @ready[at] {
      :thread(thread) => @charge_turns(thread, laps)
      :group(group) => @give_turns(group, laps)
    }
  }
}

// Charges for whole turns of a thread that's in the ready queue.
fn Kernel.charge_turns(edit self, thread: ThreadId, turns: Count) {
  proved require @is_in_order(), @tracks_holds()
  claim if succeeds { keeps_count(old self, self) }
  claim if succeeds { keeps_books(old self, self) }
  claim if succeeds { @tracks_holds() }

  (running, turn_left) = (@running, @turn_left)

  // The timer ends each of these turns, so only the first switch can be a tenant's.
  @running = none
  @spend(@switch_tag(thread), @workload.get(:switch))
  @spend(@overhead_tag(:switch), (turns - 1) * @workload.get(:switch))
  @running = thread
  @work(thread, turns * @workload.get(:quantum))
  @spend(@overhead_tag(:timer), turns * @workload.get(:timer))
  @threads[thread].was_preempted = true
  (@running, @turn_left) = (running, turn_left)
}

// How many laps will be over before any step is done.
fn Kernel.fewest_turns_left(self) -> Int {
  var fewest = Int.max_value()
  for waiting in @ready {
    fewest = min(fewest, match waiting {
      :thread(thread) =>
        times_below(@step_cost(thread) - @threads[thread].spent, @workload.get(:quantum))
      :group(group) => @groups.at(group).turns_left
    })
  }

  fewest
}

fn Kernel.turn_cycles(self) -> i128 {
  i128(@workload.get(:switch)) + @workload.get(:quantum) + @workload.get(:timer)
}

fn Kernel.lap_cycles(self) -> i128 {
  singles = @ready.count(waiting => waiting is :thread(_))
  @turn_cycles() * (singles + @groups.members)
}

// How many times `size` fits in `limit`, with something left over.
fn times_below(limit: Int, size: i128) -> Int {
  if limit <= size { 0 } else { Int(i128(limit - 1) / size) }
}
