// A write only marks pages as dirty. Later, the flusher sends everyone's to the disk in one batch.
part of kernel

pub data TooManyPages {}

data DirtyPages {
  by_writer: Map<ContainerId, Weight> = Map(),  // In the order that they first wrote.
  total: Int = 0,
}

fn Kernel.write(edit self, writer: ContainerId, pages: Count) {
  proved require @is_in_order()
  claim if succeeds { keeps_count(old self, self) }
  claim if succeeds {
    takes_on(old self, self, meter => in_step(@workload, :write_pages(pages), writer, meter))
  }

  if @dirty.total == 0 { @schedule(@after(@workload.get(:flush_delay)), :flush_due) }

  @dirty.total = @dirty.total.checked_add(pages) else fail TooManyPages {}
  @dirty.by_writer[writer] = (@dirty.by_writer.get(writer) else 0) + pages
}

// Closes the batch, and hands it to the flusher. Any later write begins the next one.
fn Kernel.start_flush(edit self) {
  proved require @is_in_order()
  claim if succeeds { keeps_count(old self, self) }
  claim if succeeds { keeps_books(old self, self) }

  @admit()
  cycles = @dirty.total.checked_mul(@workload.get(:flush_page))?.checked_add(@workload.get(:flush))
  writers = @dirty.by_writer.map((container, weight) => Contribution { container, weight })
  job = Job.flush(writers, cycles else fail ClockOverflow {})
  @dirty = DirtyPages {}
  @post(@daemons[Int(Daemon.flusher)], Message { tag: :hold(@ledger.open_hold()), job })
}

// The writers go along with the disk's request, because they also pay for its interrupt.
fn Kernel.finish_flush(edit self, hold: HoldId, take writers: List<Contribution>) {
  proved require @is_in_order()
  claim if succeeds { queues(old self, self, 1) }
  claim if succeeds {
    takes_on(old self, self, meter => if meter.activity is :flush | :interrupt {
      weight_in(@workload, writers, meter)
    } else {
      0
    })
  }

  @ledger.settle(hold, :flush, writers)
  @start_disk(:batch_written(writers))
}
