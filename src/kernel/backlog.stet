// The limit on floods, and why the queues stay within it: the kernel's count of what's unfinished
// always equals the packets, requests and flushes that are in them.
part of kernel

pub data Flood { limit: Size }

// Counts a new packet, request or flush. Nothing is ever dropped, so a flood ends the run.
fn Kernel.admit(edit self) {
  if @unfinished >= @workload.max_unfinished { fail Flood { limit: @workload.max_unfinished } }
  @unfinished += 1
}

spec fn Kernel.is_within_limit(self) -> Bool {
  @backlog() == @unfinished <= @workload.max_unfinished
}

spec fn Kernel.backlog(self) -> Int {
  @network.ring.items().size
    + @threads.sum(thread => backlog_of_inbox(thread.inbox.items()))
    + backlog_of_events(@timeline.events())
    + @finished_on_disk.items().sum(cause => backlog_of_cause(cause))
}

// A step changes the count just as it does the queues, and doesn't take it past the limit.
spec fn keeps_count(was: Kernel, now: Kernel) -> Bool { queues(was, now, 0) }

// The same, for a step that queues things that are already counted. It's a negative number of them
// if it takes them out for its caller.
spec fn queues(was: Kernel, now: Kernel, counted: Int) -> Bool {
  now.backlog() - was.backlog() == now.unfinished - was.unfinished + counted
    and now.unfinished <= max(was.unfinished, was.workload.max_unfinished)
}

spec fn backlog_of_inbox(messages: [Message]) -> Int {
  messages.sum(message => backlog_of_job(message.job))
}

spec fn backlog_of_job(job: Job) -> Int {
  match job {
    :program(_, _) => 0
    :request(_, _) | :flush(_, _) => 1
    :identify(cause) => backlog_of_cause(cause)
  }
}

spec fn backlog_of_events(events: [Event]) -> Int { events.sum(event => backlog_of_event(event)) }

spec fn backlog_of_event(event: Event) -> Int {
  match event {
    :deliver(_, message) => backlog_of_job(message.job)
    :disk_done(cause) => backlog_of_cause(cause)
    :wake(_) | :packet(_) | :flush_due => 0
  }
}

// A read doesn't count, and an interrupt's packets are still in the ring.
spec fn backlog_of_cause(cause: Cause) -> Int { Int(cause is :batch_written(_)) }
