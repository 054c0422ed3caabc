// The kernel's devices, and the work that it does for them before it knows who should pay.
part of kernel

// Why an interrupt was raised. Its handler doesn't look at this, and leaves it to the driver.
type Cause = page_read(reader: ThreadId, ContainerId)

fn Kernel.start_read(edit self, reader: ThreadId) {
  @start_disk(:page_read(reader, @requester(reader)))
  @running = none
}

// The disk works on any number of requests at once, and each takes the same time.
fn Kernel.start_disk(edit self, take cause: Cause) {
  @timeline.add(@ledger.after(@workload.get(:disk_delay)), :disk_done(cause))
}

fn Kernel.next_interrupt(edit self) -> Cause? { @finished_on_disk.pop_front() }

// Runs an interrupt's handler, on top of whatever thread is running. That thread is seldom the
// owner, so the time is held, and the hold goes on to the driver as its message's tag.
fn Kernel.interrupt(edit self, take cause: Cause) {
  tag = Tag.hold(@ledger.open_hold())
  @spend(tag, @workload.get(:interrupt))
  @post(@daemons[Int(Daemon.driver)], Message { tag, job: :identify(cause) })
}

fn Kernel.cost_to_identify(self, cause: Cause) -> Cycles {
  match cause {
    :page_read(_, _) => @workload.get(:identify)
  }
}

// The driver has now spent the time that it takes to find an interrupt's owners.
fn Kernel.identify(edit self, hold: HoldId, take cause: Cause) {
  match take cause {
    :page_read(reader, container) => {
      @ledger.settle(hold, :interrupt, [Contribution { container, weight: 1 }])
      @ready.push_back(reader)
    }
  }
}

fn hold_in(tag: Tag) -> HoldId {
  :hold(hold) = tag else panic("the kernel's own jobs run under a hold")
  hold
}
