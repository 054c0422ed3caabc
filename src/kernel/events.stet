// The event loop, which chooses what the machine does next.
part of kernel

type Event =
  | deliver(ThreadId, Box<Message>)  // It's boxed so that the other events are smaller.
  | wake(ThreadId)
  | disk_done(Cause)
  | packet(Traffic)  // the first of those that are left
  | flush_due

// Does the most urgent thing that there is to do. Returns false if there's none, now or later.
fn Kernel.advance(edit self) -> Bool {
  proved require @is_in_order(), @tracks_holds(), @is_within_limit()
  claim if succeeds { @is_within_limit() }
  claim if succeeds { keeps_books(old self, self) }
  claim if succeeds { @tracks_holds() }
  claim if succeeds and not result {
    @ledger.holds.size() == 0 and @timeline.events().is_empty() and @finished_on_disk.is_empty()
  }

  while @timeline.pop_due(@now()) is some(event) {
    invariant @tracks_holds()
    invariant keeps_books(old self, self)

    @handle(event)
  }

  if @turns.uncharged > 0 and @is_deadline_near() { @catch_up_everyone() }
  if @next_interrupt() is some(cause) {
    @interrupt(cause)
  } else if @running is some(thread) {
    @run_thread(thread)
  } else if @ready.pop_front() is some(next) {
    match next {
      :thread(thread) => @dispatch(thread)
      :group(group) => @run_group(group)
    }
  } else if @timeline.next_time() is some(time) {
    @ledger.idle_until(time)
  } else {
    return false
  }

  true
}

fn Kernel.handle(edit self, take event: Event) {
  proved require @is_in_order(), @tracks_holds(), spares_daemons(@workload, [event])
  claim if succeeds { queues(old self, self, backlog_of_event(event)) }
  claim if succeeds {
    takes_on(old self, self, meter => in_event(@workload, event, meter))
  }

  claim if succeeds { @tracks_holds() }

  match take event {
    :deliver(thread, message) => @post(thread, message)
    :wake(thread) => @ready.push_back(:thread(thread))
    :disk_done(cause) => @finished_on_disk.push(cause)
    :packet(traffic) => @receive(traffic)
    :flush_due => @start_flush()
  }
}

fn Kernel.schedule(edit self, time: Cycles, take event: Event) {
  claim queues(old self, self, backlog_of_event(event))
  claim every meter: Meter {
    @accounted(meter) == (old self).accounted(meter) + in_event(@workload, event, meter)
  }

  @timeline.add(time, event)
}

fn Kernel.is_drained(self) -> Bool {
  @threads.all(thread => thread.inbox.is_empty())
    and @network.ring.is_empty()
    and @dirty.by_writer.is_empty()
    and @turns.uncharged == 0
}
