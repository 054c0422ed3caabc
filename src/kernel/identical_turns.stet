// Threads with long steps can take billions of turns, all alike. This finds those turns, and takes
// them together in two ways. turn_charges.stet then charges for them.
//
// - A lap is one whole turn for each ready thread. Laps in which nothing else happens are quiet,
//   and any number of them are taken at once.
// - Laps alone would leave every exit and event to cost a lap of single turns. So a thread that's
//   stopped in a long step joins a group, which takes its members' turns at once, and is only taken
//   apart where something happens. group_tree.stet has the structure that holds them.
part of kernel

data IdenticalTurns {
  groups: Groups = Groups.new(),
  // Each grouped server's group of one, so that it can be found when its requester exits.
  servers: SortedMap<Serving, GroupId> = SortedMap.new(),
  uncharged: Cycles = 0,  // The cycles of the groups' turns that the ledger doesn't have yet.
  deadline: Cycles = 0,   // The close, or the clock's end, that it needs them before.
  since_look: Size = 0,   // Preemptions, and groups' turns, since the last look for quiet laps.
}

// Joining and leaving a group costs about as much as this many single turns.
const turns_worth_grouping = 4

// Puts a thread that the timer has stopped at the back of the ready queue.
fn Kernel.requeue(edit self, thread: ThreadId, needed: Cycles) {
  claim every other: ThreadId {
    if (old @ready).items().has(:thread(other)) { @ready.items().has(:thread(other)) }
  }

  claim if @message_of(thread)?.tag is some(:hold(_)) { @ready.items().has(:thread(thread)) }

  if not @is_worth_grouping(thread, needed) { return @ready.push_back(:thread(thread)) }

  single = @turns.groups.single(thread, times_below(needed, @workload.get(:quantum)))
  if @serving(thread) is some(serving) { _ = @turns.servers.put(serving, single) }
  @turns.groups.push(edit @ready, single)
}

// The daemons stay out, so that holds.stet can see that they're ready.
fn Kernel.is_worth_grouping(self, thread: ThreadId, needed: Cycles) -> Bool {
  turns = turns_worth_grouping
  @threads[thread].stops >= turns
    and needed / turns > @workload.get(:quantum)
    and @threads[thread].inbox.first().tag is :charge(_, _)
    and @time_to_event() > turns * @turn_cycles()
    and @time_to_latest_close() > turns * @turn_cycles() * (@ready.size + @turns.groups.members)
}

// A group has come to the front. Each member takes a turn if all of those would be alike.
fn Kernel.run_group(edit self, group: GroupId) {
  proved require @is_in_order(), @tracks_holds(), @running is none
  claim if succeeds { keeps_count(old self, self) }
  claim if succeeds { keeps_books(old self, self) }
  claim if succeeds { @tracks_holds() }

  Group { size, turns_left, .. } = @turns.groups.at(group)
  is_alone = size == 1 and @ready.is_empty()  // Then the timer is off.
  time_left = min(@time_to_event(), @time_to_latest_close())
  if is_alone or turns_left == 0 or @turn_cycles() * size >= time_left { return @open_group(group) }

  @give_turns(group, 1)
  @last_run = none  // It's the group's last member, which won't be the next to run.
  @turns.groups.push(edit @ready, group)
  @run_quiet_laps()
}

// Puts a group's halves, or its one thread, at the front of the ready queue.
fn Kernel.open_group(edit self, group: GroupId) {
  proved require @is_in_order(), @tracks_holds()
  claim if succeeds { keeps_count(old self, self) }
  claim if succeeds { keeps_books(old self, self) }
  claim if succeeds { @tracks_holds() }

  match @turns.groups.at(group).shape {
    :pair(first, second) => {
      @ready.push_front(:group(second))
      @ready.push_front(:group(first))
    }
    :one(thread) => {
      @catch_up(thread, @turns.groups.collect_turns(group))
      if @serving(thread) is some(serving) { _ = @turns.servers.remove(serving) }
      @ready.push_front(:thread(thread))
    }
  }

  @turns.groups.open(group)
}

// Call this just after the timer has ended a turn. At least two threads are ready then, and the one
// that ran last is at the back, so every turn begins with a switch.
fn Kernel.run_quiet_laps(edit self) {
  proved require @is_in_order(), @tracks_holds(), @running is none
  claim if succeeds { keeps_count(old self, self) }
  claim if succeeds { keeps_books(old self, self) }
  claim if succeeds { @tracks_holds() }

  // Looking for them visits the whole ready queue, so it's only done once in a lap.
  @turns.since_look += 1
  if @turns.since_look < @ready.size { return }
  @turns.since_look = 0

  var laps = @fewest_turns_left()
  if laps == 0 { return }
  lap_cycles = @lap_cycles()
  laps = min(laps, times_below(@time_to_event(), lap_cycles))
  if @ledger.periods is some(periods) {
    // Each close takes a lap of single turns, so it could be long before the rows ran out.
    periods.check_rows(more_periods: periods.begun_by(@now(), Int(lap_cycles * laps) + @now()))

    // The cycles below are spent out of order, so they all have to be in one period.
    laps = min(laps, times_below(@time_to_latest_close(), lap_cycles))
  }

  if laps == 0 { return }
  for at in 0..@ready.size {
    match @ready[at] {
      :thread(thread) => @charge_turns(thread, laps)
      :group(group) => @give_turns(group, laps)
    }
  }
}

// How many laps will be over before any step is done.
fn Kernel.fewest_turns_left(self) -> Int {
  var fewest = Int.max_value()
  for waiting in @ready {
    fewest = min(fewest, match waiting {
      :thread(thread) =>
        times_below(@step_cost(thread) - @threads[thread].spent, @workload.get(:quantum))
      :group(group) => @turns.groups.at(group).turns_left
    })
  }

  fewest
}

fn Kernel.lap_cycles(self) -> i128 {
  singles = @ready.count(waiting => waiting is :thread(_))
  @turn_cycles() * (singles + @turns.groups.members)
}

// How many times `size` fits in `limit`, with something left over.
fn times_below(limit: Int, size: i128) -> Int {
  if limit <= size { 0 } else { Int(i128(limit - 1) / size) }
}
