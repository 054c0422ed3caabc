// Laps alone would leave every exit and event to cost a lap of single turns. So a thread that's
// stopped in a long step joins a group, which takes its members' turns at once, and is only taken
// apart where something happens. The ledger is told of a thread's turns when it leaves, or sooner
// if that could change a bill: before a close, and before its requester exits.
part of kernel

// Joining and leaving a group costs about as much as this many single turns.
const turns_worth_grouping = 4

// Puts a thread that the timer has stopped at the back of the ready queue.
fn Kernel.requeue(edit self, thread: ThreadId, needed: Cycles) {
  claim every other: ThreadId {
    if (old @ready).items().has(:thread(other)) { @ready.items().has(:thread(other)) }
  }

  claim if @message_of(thread)?.tag is some(:hold(_)) { @ready.items().has(:thread(thread)) }

  if not @is_worth_grouping(thread, needed) { return @ready.push_back(:thread(thread)) }

  single = @groups.single(thread, (needed - 1) / @workload.get(:quantum))
  if @threads[thread].inbox.first().job is :request(_, _) {
    _ = @grouped_servers.put((Int(@requester(thread)), Int(thread)), single)
  }

  @groups.push(edit @ready, single)
}

// The daemons stay out, so that holds.stet can see that they're ready.
fn Kernel.is_worth_grouping(self, thread: ThreadId, needed: Cycles) -> Bool {
  turns = turns_worth_grouping
  @threads[thread].stops >= turns
    and needed / turns > @workload.get(:quantum)
    and @threads[thread].inbox.first().tag is :charge(_, _)
    and @time_to_event() > turns * @turn_cycles()
    and @time_to_close() > turns * @turn_cycles() * (@ready.size + @groups.members)
}

// A group has come to the front. Each member takes a turn if all of those would be alike.
fn Kernel.run_group(edit self, group: GroupId) {
  proved require @is_in_order(), @tracks_holds(), @running is none
  claim if succeeds { keeps_count(old self, self) }
  claim if succeeds { keeps_books(old self, self) }
  claim if succeeds { @tracks_holds() }

  Group { size, turns_left, .. } = @groups.at(group)
  is_alone = size == 1 and @ready.is_empty()  // Then the timer is off.
  time_left = min(@time_to_event(), @time_to_close())
  if is_alone or turns_left == 0 or @turn_cycles() * size >= time_left { return @open_group(group) }

  @give_turns(group, 1)
  @last_run = none  // It's the group's last member, which won't be the next to run.
  @groups.push(edit @ready, group)
  @run_quiet_laps()
}

fn Kernel.give_turns(edit self, group: GroupId, turns: Count) {
  @groups.give_turns(group, turns)
  @uncharged += Int(@turn_cycles() * @groups.at(group).size * turns)
  @groups_deadline = @ledger.latest_close()
}

// Puts a group's halves, or its one thread, at the front of the ready queue.
fn Kernel.open_group(edit self, group: GroupId) {
  proved require @is_in_order(), @tracks_holds()
  claim if succeeds { keeps_count(old self, self) }
  claim if succeeds { keeps_books(old self, self) }
  claim if succeeds { @tracks_holds() }

  match @groups.at(group).shape {
    :pair(first, second) => {
      @ready.push_front(:group(second))
      @ready.push_front(:group(first))
    }
    :one(thread) => {
      @catch_up(thread, @groups.collect_turns(group))
      if @threads[thread].inbox.first().job is :request(_, _) {
        _ = @grouped_servers.remove((Int(@requester(thread)), Int(thread)))
      }

      @ready.push_front(:thread(thread))
    }
  }

  @groups.open(group)
}

// Tells the ledger of the turns that a thread has taken in groups.
fn Kernel.catch_up(edit self, thread: ThreadId, turns: Int) {
  proved require @is_in_order(), @tracks_holds()
  claim if succeeds { keeps_count(old self, self) }
  claim if succeeds { keeps_books(old self, self) }
  claim if succeeds { @tracks_holds() }

  if turns == 0 { return }
  @uncharged -= Int(@turn_cycles() * turns)
  @charge_turns(thread, turns)
}

// The turns that servers have taken for a requester so far aren't after its exit.
fn Kernel.catch_up_servers(edit self, requester: ContainerId) {
  proved require @is_in_order(), @tracks_holds()
  claim if succeeds { keeps_count(old self, self) }
  claim if succeeds { keeps_books(old self, self) }
  claim if succeeds { @tracks_holds() }

  if @grouped_servers.is_empty() { return }
  theirs = @grouped_servers.iter().at_least((Int(requester), 0)).less_than((Int(requester) + 1, 0))
  for single in theirs.map((_, single) => single) {
    if @groups.at(single).shape is :one(thread) { @catch_up(thread, @groups.collect_turns(single)) }
  }
}

// Whether the next interrupt or turn could reach the groups' deadline.
fn Kernel.is_deadline_near(self) -> Bool {
  time_left = @groups_deadline - @now()
  if @finished_on_disk.is_empty() and @network.unreported == 0 {
    time_left <= @turn_cycles()
  } else {
    time_left <= @workload.get(:interrupt)
  }
}

fn Kernel.catch_up_everyone(edit self) {
  proved require @is_in_order(), @tracks_holds()
  claim if succeeds { keeps_count(old self, self) }
  claim if succeeds { keeps_books(old self, self) }
  claim if succeeds { @tracks_holds() }

  if @now() >= @groups_deadline { panic("the ledger is never behind at a close") }

  for (thread, turns) in @groups.collect_all_turns() { @catch_up(thread, turns) }
}
