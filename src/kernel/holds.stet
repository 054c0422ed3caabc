// Why no hold is open when a run ends: each is waiting in a daemon's inbox, and a daemon that has
// work is always running or ready. Nothing here is compiled.
part of kernel

// The daemons' threads come after those of the processes and the servers.
spec fn first_daemon(workload: Workload) -> Int { workload.processes.size + workload.servers.size }

spec fn Kernel.tracks_holds(self) -> Bool { @tracks_holds_but(0) }

// `in_hand` counts the holds that have left an inbox, and are about to be settled.
spec fn Kernel.tracks_holds_but(self, in_hand: Int) -> Bool {
  first = first_daemon(@workload)
  @has_threads_in_order()
    and @keeps_daemons_apart()
    and spares_daemons(@workload, @timeline.events())
    and @ledger.holds.size()
      == @threads[first].inbox.items().size + @threads[first + 1].inbox.items().size + in_hand
    and @is_scheduled(@daemons[0])
    and @is_scheduled(@daemons[1])
}

spec fn Kernel.has_threads_in_order(self) -> Bool {
  first = first_daemon(@workload)
  @threads.size == first + 2
    and @daemons.size == 2
    and Int(@daemons[0]) == first
    and Int(@daemons[1]) == first + 1
    and every server in @servers { Int(server) < first }
}

// The daemons get all of the held work, and no script, which could make one wait.
spec fn Kernel.keeps_daemons_apart(self) -> Bool {
  every at, thread in @threads {
    every message in thread.inbox.items() {
      (message.tag is :hold(_)) == (at >= first_daemon(@workload))
    }
  }
}

spec fn spares_daemons(workload: Workload, events: [Event]) -> Bool {
  every event in events {
    if event is :deliver(thread, message) {
      Int(thread) < first_daemon(workload) and message.tag is :charge(_, _)
    }
  }
}

spec fn Kernel.is_scheduled(self, id: ThreadId) -> Bool {
  @threads.get(Int(id)) is some(thread)
    and (thread.inbox.is_empty() or @running == id or @ready.items().has(:thread(id)))
}
