// How threads take turns on the processor, and who pays for the switches between them.
part of kernel

// Puts a thread on the processor. Inlining this saves about 4% of the instructions for a call.
inline fn Kernel.dispatch(edit self, thread: ThreadId) {
  proved require @is_in_order()

  // A tenant pays for a switch that its work caused, and no tenant pays for any other.
  claim if succeeds {
    every tenant in 0..@workload.tenants.size {
      (was, now) = ((old @ledger).accounts[tenant], @ledger.accounts[tenant])
      is_cause = (old self).cause_of_switch(thread) is some(:charge(container, _))
        and tenant_of(@workload, Int(container)) == tenant
      is_charged_for(:switch, was, now)
        and now.charges.switches - was.charges.switches
          == if is_cause { @workload.get(:switch) } else { 0 }
    }
  }

  // One that a batch caused is held with it.
  claim if succeeds and (old self).cause_of_switch(thread) is some(:hold(hold)) {
    @ledger.holds.at(hold).cycles == (old @ledger).holds.at(hold).cycles + @workload.get(:switch)
  }

  if @last_run != thread {
    @spend(@switch_tag(thread), @workload.get(:switch), on_processor: none)
  }

  @threads[thread].was_preempted = false
  @running = thread
  @last_run = thread
  @turn_left = @workload.get(:quantum)
}

// Sharing the machine causes a switch back after the timer. Any other is caused by the message that
// the thread starts or resumes.
fn Kernel.switch_tag(self, thread: ThreadId) -> Tag {
  if @threads[thread].was_preempted { return @overhead_tag(:switch) }
  match @threads[thread].inbox.first().tag {
    :charge(container, _) => :charge(container, :switch)
    :hold(hold) => :hold(hold)
  }
}

// Runs a thread until its step is done, an event is due or its turn is over. The timer is off while
// no other thread is ready.
fn Kernel.run_thread(edit self, thread: ThreadId) {
  proved require @is_in_order(), @tracks_holds(), @running == thread
  claim if succeeds { keeps_count(old self, self) }
  claim if succeeds { keeps_books(old self, self) }
  claim if succeeds { @tracks_holds() }

  needed = @step_cost(thread) - @threads[thread].spent
  var burst: Cycles = needed
  if not @ready.is_empty() {
    if @turn_left == 0 and needed > 0 {
      @preempt(thread, needed)
      return @run_quiet_laps()
    }

    burst = min(burst, @turn_left)
  }

  if @timeline.next_time() is some(time) { burst = min(burst, time - @now()) }
  @turn_left -= min(burst, @turn_left)
  @work(thread, burst)
  if burst == needed { @finish_step(thread) }
}

fn Kernel.preempt(edit self, thread: ThreadId, needed: Cycles) {
  proved require @is_in_order(), @tracks_holds(), @running == thread
  claim if succeeds { keeps_count(old self, self) }
  claim if succeeds { keeps_books(old self, self) }
  claim if succeeds { @tracks_holds() and @running is none }

  @spend(@overhead_tag(:timer), @workload.get(:timer), on_processor: thread)
  @threads[thread].was_preempted = true
  @threads[thread].stops += 1
  @running = none
  @requeue(thread, needed)
}
