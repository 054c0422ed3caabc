// What each step and job costs, and what it does once those cycles are spent.
part of kernel

// Returns none once a thread is past its script's last step, or if its job has no script.
inline fn Kernel.next_step(self, thread: ThreadId) -> Step? {
  match @threads[thread].inbox.first().job {
    :program(script, _) | :request(script, _) =>
      @workload.scripts[script].get(@threads[thread].step)
    :identify(_) | :flush(_, _) => none
  }
}

fn Kernel.step_cost(self, thread: ThreadId) -> Cycles {
  step = @next_step(thread) else return @cost_to_finish(@threads[thread].inbox.first().job)
  match step {
    :work(cycles) => cycles
    :sleep(_) | :read_page | :write_pages(_) => 0
    :call(_) | :send(_) => @workload.get(:message)
  }
}

fn Kernel.cost_to_finish(self, job: Job) -> Cycles {
  match job {
    :program(_, _) | :request(_, _) => 0
    :identify(cause) => @cost_to_identify(cause)
    :flush(_, cycles) => cycles
  }
}

// Carries out a step whose cycles have all been spent. Inlining this saves about 4% of the
// instructions for a short step.
inline fn Kernel.finish_step(edit self, thread: ThreadId) {
  proved require @is_step_paid(thread)
  proved require @is_in_order(), @tracks_holds(), @running == thread
  claim if succeeds { keeps_count(old self, self) }
  claim if succeeds { keeps_books(old self, self) }
  claim if succeeds { @tracks_holds() }

  step = @next_step(thread) else return @finish_job(thread)
  requester = @requester(thread)
  @move_on(thread)
  @carry_out(step, thread, requester)
}

// Goes to the next step, or back to the first if a process has another round to run.
fn Kernel.move_on(edit self, id: ThreadId) {
  proved require @is_in_order(), @step_of(id) is not none, @is_step_paid(id)
  claim keeps_count(old self, self)
  claim if (old self).step_of(id) is some(step)
      and (old self).message_of(id)?.tag is some(:charge(requester, _)) {
    hands_over(old self, self, meter => in_step(@workload, step, requester, meter))
  }

  edit thread = @threads[id]
  thread.step += 1
  thread.spent = 0
  thread.stops = 0
  :program(script, rounds) = thread.inbox.first().job else return
  if thread.step == @workload.scripts[script].size and thread.round + 1 < rounds {
    thread.round += 1
    thread.step = 0
  }
}

fn Kernel.carry_out(edit self, step: Step, thread: ThreadId, requester: ContainerId) {
  proved require @is_in_order()
  claim if succeeds { keeps_count(old self, self) }
  claim if succeeds {
    takes_on(old self, self, meter => in_step(@workload, step, requester, meter))
  }

  if step is :call(_) | :send(_) { @admit() }
  match step {
    :work(_) => {}
    :sleep(cycles) => @schedule(@after(cycles), :wake(thread))
    :call(request) => @send(request, requester, caller: thread)
    :send(request) => @send(request, requester, caller: none)
    :read_page => @start_disk(:page_read(thread, requester))
    :write_pages(pages) => @write(requester, pages)
  }

  if step is :sleep(_) | :call(_) | :read_page { @running = none }
}

fn Kernel.finish_job(edit self, id: ThreadId) {
  proved require @is_step_paid(id), @step_of(id) is none
  proved require @is_in_order(), @tracks_holds(), @running == id
  claim if succeeds { keeps_count(old self, self) }
  claim if succeeds { keeps_books(old self, self) }
  claim if succeeds { @tracks_holds() }

  message = @take_message(id)
  match take message.job {
    :program(_, _) => {
      @catch_up_servers(container_in(message.tag))
      @ledger.note_exit(container_in(message.tag))
    }
    :request(_, caller) => {
      @unfinished -= 1
      if caller is some(waiting) { @ready.push_back(:thread(waiting)) }
    }
    :identify(cause) => @identify(hold_in(message.tag), cause)
    :flush(writers, _) => @finish_flush(hold_in(message.tag), writers)
  }
}
