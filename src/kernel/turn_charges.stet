// Charges for the turns that identical_turns.stet takes together. A group's turns move the kernel's
// clock at once, but the ledger is only told of each member's when it leaves, or sooner if that
// could change a bill: before a close, and before its requester exits.
part of kernel

fn Kernel.turn_cycles(self) -> i128 {
  i128(@workload.get(:switch)) + @workload.get(:quantum) + @workload.get(:timer)
}

// Charges for whole turns of a thread that's ready. Another may be running by now.
fn Kernel.charge_turns(edit self, thread: ThreadId, turns: Count) {
  proved require @is_in_order(), @tracks_holds()
  claim if succeeds { keeps_count(old self, self) }
  claim if succeeds { keeps_books(old self, self) }
  claim if succeeds { @tracks_holds() }

  // The timer ends each of these turns, so only the first switch can be a tenant's.
  @spend(@switch_tag(thread), @workload.get(:switch), on_processor: none)
  @spend(@overhead_tag(:switch), (turns - 1) * @workload.get(:switch), on_processor: none)
  @work(thread, turns * @workload.get(:quantum))
  @spend(@overhead_tag(:timer), turns * @workload.get(:timer), on_processor: thread)
  @threads[thread].was_preempted = true
}

// Moves the kernel's clock past a group's turns, and leaves the ledger's behind.
fn Kernel.give_turns(edit self, group: GroupId, turns: Count) {
  @turns.groups.give_turns(group, turns)
  @turns.uncharged += Int(@turn_cycles() * @turns.groups.at(group).size * turns)
  @turns.deadline = @ledger.latest_close()
}

// Tells the ledger of the turns that a thread has taken in groups.
fn Kernel.catch_up(edit self, thread: ThreadId, turns: Int) {
  proved require @is_in_order(), @tracks_holds()
  claim if succeeds { keeps_count(old self, self) }
  claim if succeeds { keeps_books(old self, self) }
  claim if succeeds { @tracks_holds() }

  if turns == 0 { return }
  @turns.uncharged -= Int(@turn_cycles() * turns)
  @charge_turns(thread, turns)
}

// A server that's working for a requester. In order, each requester's servers are together.
data Serving { requester: ContainerId, server: ThreadId }

Serving is Ordered

// Returns none if the thread isn't a server.
fn Kernel.serving(self, thread: ThreadId) -> Serving? {
  if @threads[thread].inbox.first().job is not :request(_, _) { return none }
  Serving { requester: @requester(thread), server: thread }
}

// The turns that servers have taken for a requester so far aren't after its exit.
fn Kernel.catch_up_servers(edit self, requester: ContainerId) {
  proved require @is_in_order(), @tracks_holds()
  claim if succeeds { keeps_count(old self, self) }
  claim if succeeds { keeps_books(old self, self) }
  claim if succeeds { @tracks_holds() }

  if @turns.servers.is_empty() { return }
  theirs = @turns.servers.iter()
    .at_least(Serving { requester, server: @servers[0] })
    .at_most(Serving { requester, server: @servers[@servers.size - 1] })
  for single in theirs.map((_, single) => single) {
    if @turns.groups.at(single).shape is :one(thread) {
      @catch_up(thread, @turns.groups.collect_turns(single))
    }
  }
}

// Whether the next interrupt or turn could reach the groups' deadline.
fn Kernel.is_deadline_near(self) -> Bool {
  time_left = @turns.deadline - @now()
  if @finished_on_disk.is_empty() and @network.unreported == 0 {
    time_left <= @turn_cycles()
  } else {
    time_left <= @workload.get(:interrupt)
  }
}

fn Kernel.catch_up_everyone(edit self) {
  proved require @is_in_order(), @tracks_holds()
  claim if succeeds { keeps_count(old self, self) }
  claim if succeeds { keeps_books(old self, self) }
  claim if succeeds { @tracks_holds() }

  if @now() >= @turns.deadline { panic("the ledger is never behind at a close") }

  for (thread, turns) in @turns.groups.collect_all_turns() { @catch_up(thread, turns) }
}
