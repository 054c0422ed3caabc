// How a tag follows a request. Every message has a tag, and a thread works under that of the
// message that it's handling. A request that it sends gets the same container, and so on through
// any number of servers. boot.stet gives each process and port its container.
part of kernel

type Message { tag: Tag, job: Job }
  // A script runs for a known owner, and the kernel's own jobs run under a hold.
  claim match @job {
    :program(_, _) => @tag is :charge(_, :own)
    :request(_, _) => @tag is :charge(_, :served)
    :identify(_) | :flush(_, _) => @tag is :hold(_)
  }

type Job =
  | program(ScriptId, rounds: Count)            // a process's whole life, which ends with its exit
  | request(ScriptId, caller: ThreadId?)        // the caller, if there is one, is waiting for it
  | identify(Cause)                             // for the driver, after an interrupt
  | flush(writers: List<Contribution>, Cycles)  // for the flusher

// The container that a thread's script is running for. In a server, it came with the request.
fn Kernel.requester(self, thread: ThreadId) -> ContainerId {
  container_in(@threads[thread].inbox.first().tag)
}

fn container_in(tag: Tag) -> ContainerId {
  :charge(container, _) = tag else panic("a script runs for a known owner")
  container
}

fn hold_in(tag: Tag) -> HoldId {
  :hold(hold) = tag else panic("the kernel's own jobs run under a hold")
  hold
}

fn Kernel.send(edit self, request: Request, container: ContainerId, caller: ThreadId?) {
  proved require @is_in_order()
  claim queues(old self, self, 1)
  claim takes_on(old self, self, meter => in_step(@workload, :send(request), container, meter))

  message = Message { tag: :charge(container, :served), job: :request(request.script, caller) }
  @post(@servers[Int(request.server)], message)
}

// A thread whose inbox isn't empty is already running, ready or waiting for something else.
fn Kernel.post(edit self, thread: ThreadId, take message: Message) {
  proved require @is_in_order()
  claim queues(old self, self, backlog_of_job(message.job))
  claim takes_on(old self, self, meter => in_message(@workload, message, meter))

  if @threads[thread].inbox.is_empty() { @ready.push_back(:thread(thread)) }
  @threads[thread].inbox.push(message)
}

// Removes the message that a thread has finished with.
fn Kernel.take_message(edit self, id: ThreadId) -> Message {
  proved require @is_step_paid(id), @step_of(id) is none
  proved require @is_in_order()
  claim queues(old self, self, -backlog_of_job(result.job))
  claim hands_over(old self, self, meter => if result.tag is :hold(_) {
    in_message(@workload, result, meter)
  } else {
    0
  })

  edit thread = @threads[id]
  message = thread.inbox.pop() else panic("a running thread has a message")
  (thread.round, thread.step, thread.spent, thread.stops) = (0, 0, 0, 0)
  if thread.inbox.is_empty() { @running = none }
  prove every meter: Meter { progress(@workload, @threads[id], meter) == 0 }
  prove every meter: Meter {
    in_thread(@workload, @threads[id], meter)
      == in_thread(@workload, (old self).threads[id], meter)
        - if message.tag is :hold(_) { in_message(@workload, message, meter) } else { 0 }
  }

  message
}

// Spends cycles on a thread's step, under the tag of the message that it's handling. Inlining this
// and both `spend`s below it saves about 5% of a run's instructions.
inline fn Kernel.work(edit self, thread: ThreadId, cycles: Cycles) {
  proved require @is_in_order()
  claim if succeeds { keeps_count(old self, self) }
  claim if succeeds { keeps_books(old self, self) }

  @spend(@threads[thread].inbox.first().tag, cycles, on_processor: thread)
  @threads[thread].spent += cycles
  prove every meter: Meter {
    in_thread(@workload, @threads[thread], meter)
        - in_thread(@workload, (old self).threads[thread], meter)
      == progress(@workload, (old self).threads[thread], meter)
        - progress(@workload, @threads[thread], meter)
  }
}

// Spends cycles under a tag. The bill by process gives them to whichever thread is on the
// processor, even if it was only interrupted.
inline fn Kernel.spend(edit self, tag: Tag, cycles: Cycles, on_processor: ThreadId?) {
  proved require tag is not :charge(_, :interrupt | :flush)

  @ledger.set_process(
    if on_processor is some(thread) { @threads[thread].process } else { @own_process }
  )
  @ledger.set_tag(tag)
  @ledger.spend(cycles)
}

fn Kernel.overhead_tag(self, kind: Overhead) -> Tag { :charge(@overhead[Int(kind)], :own) }
