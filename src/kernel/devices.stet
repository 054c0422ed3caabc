// The kernel's devices, and the work that it does for them before it knows who should pay.
part of kernel

// Why an interrupt was raised. Its handler doesn't look at this, and leaves it to the driver.
type Cause =
  | page_read(reader: ThreadId, ContainerId)
  | batch_written(writers: List<Contribution>)
  | packets(Count)

data Socket { container: ContainerId, request: Request }

data Network {
  sockets: Map<PortNumber, Socket> = Map(),
  ring: Queue<PortNumber> = Queue.new(),  // The packets that the driver hasn't looked at.
  unreported: Size = 0,                   // How many of those have come since the last interrupt.
}

// The disk works on any number of requests at once, and each takes the same time.
fn Kernel.start_disk(edit self, take cause: Cause) {
  @schedule(@after(@workload.get(:disk_delay)), :disk_done(cause))
}

// Packets keep to their own schedule, however late the kernel is in noticing them.
fn Kernel.receive(edit self, traffic: Traffic) {
  proved require @is_in_order()
  claim if succeeds { keeps_count(old self, self) }
  claim if succeeds {
    takes_on(old self, self, meter => traffic_demand(@workload, traffic, meter))
  }

  @admit()
  @network.ring.push(traffic.port)
  @network.unreported += 1
  if traffic.count > 1 {
    start = traffic.start.checked_add(traffic.gap) else fail ClockOverflow {}
    @schedule(start, :packet(Traffic { ..traffic, start, count: traffic.count - 1 }))
  }
}

// The disk comes first. One interrupt reports all the packets that are waiting.
inline fn Kernel.next_interrupt(edit self) -> Cause? {
  proved require @is_in_order()
  claim queues(old self, self, -Int(result is some(:batch_written(_))))
  claim hands_over(old self, self, meter => if result is some(cause) {
    in_cause(@workload, cause, meter)
  } else {
    0
  })

  if @finished_on_disk.pop() is some(cause) { return cause }
  if @network.unreported == 0 { return none }
  :packets(replace(edit @network.unreported, 0))
}

// Runs an interrupt's handler, on top of whatever thread is running. That thread is seldom the
// owner, so the time is held, and the hold goes on to the driver as its message's tag.
fn Kernel.interrupt(edit self, take cause: Cause) {
  proved require @is_in_order(), @tracks_holds()
  claim if succeeds { queues(old self, self, backlog_of_cause(cause)) }
  claim if succeeds {
    takes_on(old self, self, meter => in_cause(@workload, cause, meter))
  }

  claim if succeeds { @tracks_holds() }

  tag = Tag.hold(@ledger.open_hold())
  @spend(tag, @workload.get(:interrupt), on_processor: @running)
  @post(@daemons[Int(Daemon.driver)], Message { tag, job: :identify(cause) })
}

fn Kernel.cost_to_identify(self, cause: Cause) -> Cycles {
  match cause {
    :page_read(_, _) | :batch_written(_) => @workload.get(:identify)
    :packets(count) => @workload.get(:identify).checked_mul(count) else fail ClockOverflow {}
  }
}

// The driver has now spent the time that it takes to find an interrupt's owners.
fn Kernel.identify(edit self, hold: HoldId, take cause: Cause) {
  proved require @is_in_order(), @tracks_holds_but(1)
  claim queues(old self, self, backlog_of_cause(cause))
  claim takes_on(old self, self, meter => in_cause(@workload, cause, meter))
  claim @tracks_holds()

  match take cause {
    :page_read(reader, container) => {
      @ledger.settle(hold, :interrupt, [Contribution { container, weight: 1 }])
      @ready.push_back(:thread(reader))
    }
    :batch_written(writers) => {
      @ledger.settle(hold, :interrupt, writers)
      @unfinished -= 1
    }
    :packets(count) => {
      var owners = List<Contribution>()
      owners.reserve_exact(count)
      for _ in 0..count {
        invariant @tracks_holds_but(1)
        invariant keeps_count(old self, self)
        invariant hands_over(old self, self, meter => if meter.activity is :interrupt {
          weight_in(@workload, owners, meter)
        } else {
          0
        })

        owners.push(Contribution { container: @route_packet(), weight: 1 })
      }

      @ledger.settle(hold, :interrupt, owners)
    }
  }
}

// Sends the oldest packet to the server that listens on its port, and returns its owner.
fn Kernel.route_packet(edit self) -> ContainerId {
  proved require @is_in_order(), @tracks_holds_but(1)
  claim keeps_count(old self, self)
  claim hands_over(
    old self,
    self,
    meter => Int(meter.activity is :interrupt and is_for(@workload, result, meter)),
  )
  claim @tracks_holds_but(1)

  port = @network.ring.pop() else panic("a reported packet is in the ring")
  socket = @network.sockets.get(port) else {
    @unfinished -= 1
    return @overhead[Int(Overhead.stray)]
  }

  // The request takes its packet's place among what's unfinished.
  @send(socket.request, socket.container, caller: none)
  socket.container
}
