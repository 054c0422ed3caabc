// The machine's clock, and the books in which each of its busy cycles is entered twice: once by
// the billing tag that's current, and once by the process that's on the processor.
import cost
import ./split { Cycles }

pub type AccountId = index of Ledger.accounts
pub type ContainerId = index of Ledger.containers
pub type ProcessId = index of Ledger.by_process

pub type Activity = own | served | interrupt | flush

// What one tenant, or one kind of overhead, has been charged.
pub type Account {
  pub readonly total: Cycles = 0,
  pub readonly own: Cycles = 0,
  pub readonly served: Cycles = 0,
  pub readonly interrupts: Cycles = 0,
  pub readonly flushes: Cycles = 0,
  pub readonly after_exit: Cycles = 0,  // The part of the total whose requester had exited.
}
  claim @total == @own + @served + @interrupts + @flushes

// A resource container stands for a requester. It's never freed or reused, so a tag that's still in
// a queue when its requester exits can't come to mean another tenant.
pub data Container { account: AccountId, has_exited: Bool = false }

// Says where the cycles that are spent go.
pub type Tag = charge(ContainerId, Activity)

pub data ClockOverflow {}

pub type Ledger {
  pub readonly now: Cycles = 0,
  pub readonly idle: Cycles = 0,
  pub readonly accounts: List<Account> = [],
  pub readonly containers: List<Container> = [],
  pub readonly by_process: List<Cycles> = [],
  pub readonly tag: Tag? = none,
  pub readonly process: ProcessId? = none,
}
  // Every busy cycle is in exactly one account, and on exactly one process's bill.
  claim @accounts.sum(account => account.total) == @now - @idle
  claim @by_process.sum() == @now - @idle

  // A container belongs to the same account for good, whether or not its requester has exited.
  claim every method {
    @containers.size >= old @containers.size and every i in 0..old @containers.size {
      @containers[i].account == (old @containers)[i].account
    }
  }

pub fn Ledger.new() -> Ledger { Ledger {} }

pub fn Ledger.add_account(edit self) -> AccountId {
  @accounts.push(Account {})
  AccountId.at(@accounts, @accounts.size - 1)
}

pub fn Ledger.add_container(edit self, account: AccountId) -> ContainerId {
  claim @containers[result].account == account

  @containers.push(Container { account })
  ContainerId.at(@containers, @containers.size - 1)
}

pub fn Ledger.add_process(edit self) -> ProcessId {
  @by_process.push(0)
  ProcessId.at(@by_process, @by_process.size - 1)
}

pub fn Ledger.note_exit(edit self, container: ContainerId) {
  claim @accounts == old @accounts

  @containers[container].has_exited = true
}

pub fn Ledger.set_tag(edit self, tag: Tag) {
  claim identical(self, Ledger { ..old self, tag })
  claim cost.steps() <= 1
  claim never allocates

  @tag = tag
}

pub fn Ledger.set_process(edit self, process: ProcessId) { @process = process }

// Returns the time that's a number of cycles from now.
pub fn Ledger.after(self, cycles: Cycles) -> Cycles {
  @now.checked_add(cycles) else fail ClockOverflow {}
}

pub fn Ledger.idle_until(edit self, time: Cycles) {
  require time >= @now

  claim @now == time and @accounts == old @accounts

  @idle += time - @now
  @now = time
}

// Keeps the processor busy for a number of cycles, under the current tag and process.
pub fn Ledger.spend(edit self, cycles: Cycles) {
  claim fails == (old @now + cycles > Int.max_value())
  claim if succeeds { @now == old @now + cycles and @idle == old @idle }

  // The container's account pays for all of it, and no other pays anything.
  claim if succeeds and old @tag is some(:charge(container, _)) {
    every i in 0..@accounts.size {
      @accounts[i].total - (old @accounts)[i].total
        == if i == Int((old self).containers[container].account) { cycles } else { 0 }
    }
  }

  claim cost.steps() <= 1
  claim never allocates

  tag = @tag else panic("a tag is set before any work")
  process = @process else panic("a process is set before any work")
  @now = @after(cycles)
  @by_process[process] += cycles
  match tag {
    :charge(id, activity) => {
      container = @containers[id]
      @accounts[container.account].add(
        activity,
        cycles,
        if container.has_exited { cycles } else { 0 },
      )
    }
  }
}

fn Account.add(edit self, activity: Activity, cycles: Cycles, after_exit: Cycles) {
  @total += cycles
  @after_exit += after_exit
  match activity {
    :own => @own += cycles
    :served => @served += cycles
    :interrupt => @interrupts += cycles
    :flush => @flushes += cycles
  }
}
