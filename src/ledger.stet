// The machine's clock, and the books in which each of its busy cycles is entered twice: once by
// the billing tag that's current, and once by the process that's on the processor.
import idmap { IdMap }
import ./charges { Activity, Charges, Column }
import ./periods { Debit, Periods, charges_as_spent }
import ./split { Cycles, Weight, is_proportional, split }

pub type AccountId = index of Ledger.accounts
pub type ContainerId = index of Ledger.containers
pub type ProcessId = index of Ledger.processes
pub type HoldId = idmap.Id<Hold>

pub type Payer = tenant | overhead

// What one tenant, or one kind of overhead, has been charged.
pub type Account {
  pub readonly name: Text,
  pub readonly payer: Payer,
  pub readonly charges: Charges = Charges {},
}
  claim @charges.total
    == @charges.own + @charges.served + @charges.switches + @charges.interrupts + @charges.flushes
  claim @charges.after_exit <= @charges.total

// The time that a process has had on the processor. A shared process is billed to nobody.
pub data ProcessTime { name: Text, billed_to: AccountId?, cycles: Cycles = 0 }

// A resource container stands for a requester. It's never freed or reused, so a tag that's still in
// a queue when its requester exits can't come to mean another tenant.
pub data Container { account: AccountId, has_exited: Bool = false }

// Cycles that have been spent for owners who aren't known yet, or who will share them.
pub data Hold { cycles: Cycles = 0 }

// Says where the cycles that are spent go.
pub type Tag = charge(ContainerId, Activity) | hold(HoldId)

// A container's part in a batch, such as the pages that it wrote.
pub data Contribution { container: ContainerId, weight: Weight }

// What a hold was divided by when it was settled.
pub spec data Batch { activity: Activity, contributions: List<Contribution> }

// An account's part in a batch, and how much of that came from requesters that have exited.
data Stake { weight: Int = 0, exited: Int = 0 }

pub data ClockOverflow {}

pub type Ledger {
  pub readonly now: Cycles = 0,
  pub readonly idle: Cycles = 0,
  pub readonly accounts: List<Account> = [],
  pub readonly containers: List<Container> = [],
  pub readonly holds: IdMap<Hold> = IdMap.new(),
  pub readonly processes: List<ProcessTime> = [],
  pub readonly tag: Tag? = none,
  pub readonly process: ProcessId? = none,
  pub readonly periods: Periods? = none,  // These are only kept for invoices.
  pub readonly batches: ProofOnly<List<Batch>> = proof_only([]),
}
  // Every busy cycle is in exactly one account or hold, and on exactly one process's bill.
  claim @accounts.sum(account => account.charges.total) + @holds.values.sum(hold => hold.cycles)
    == @now - @idle
  claim @processes.sum(process => process.cycles) == @now - @idle

  // At every moment, the periods have just what the tenants have been charged, and what's held.
  claim if @periods is some(periods) {
    has_same_charges(periods, @accounts)
      and periods.held() == @holds.values.sum(hold => hold.cycles)
      and (periods.held() == 0 or periods.is_open_at(@now))
  }

  // A container belongs to the same account for good, whether or not its requester has exited.
  claim every method {
    @containers.size >= old @containers.size and every i in 0..old @containers.size {
      @containers[i].account == (old @containers)[i].account
    }
  }

  // Only spending and settling change what an account has been charged.
  claim every method except [spend, settle] { (old @accounts).is_prefix_of(@accounts) }
  claim every method except [settle] { @batches == old @batches }

spec fn has_same_charges(periods: Periods, accounts: [Account]) -> Bool {
  every at: Int, column: Column {
    periods.charged(at, column)
      == if accounts.get(at) is some(account) and account.payer is :tenant {
        account.charges.cycles_in(column)
      } else {
        0
      }
  }
}

pub fn Ledger.new(take periods: Periods? = none) -> Ledger {
  proved require if periods is some(given) { given.list.is_empty() }

  Ledger { periods }
}

pub fn Ledger.add_account(edit self, name: Str, payer: Payer) -> AccountId {
  claim @accounts == old @accounts + [Account { name, payer }] and Int(result) == old @accounts.size
  claim identical(self, Ledger { ..old self, accounts: @accounts })

  @accounts.push(Account { name, payer })
  AccountId.at(@accounts, @accounts.size - 1)
}

pub fn Ledger.add_container(edit self, account: AccountId) -> ContainerId {
  claim @containers == old @containers + [Container { account }]
  claim Int(result) == old @containers.size
  claim identical(self, Ledger { ..old self, containers: @containers })

  @containers.push(Container { account })
  ContainerId.at(@containers, @containers.size - 1)
}

pub fn Ledger.add_process(edit self, name: Str, billed_to: AccountId?) -> ProcessId {
  claim @processes == old @processes + [ProcessTime { name, billed_to }]
  claim Int(result) == old @processes.size
  claim identical(self, Ledger { ..old self, processes: @processes })

  @processes.push(ProcessTime { name, billed_to })
  ProcessId.at(@processes, @processes.size - 1)
}

pub fn Ledger.note_exit(edit self, container: ContainerId) {
  claim identical(self, Ledger { ..old self, containers: @containers })
  claim @containers.size == old @containers.size and every i in 0..@containers.size {
    @containers[i].has_exited == (i == Int(container) or (old @containers)[i].has_exited)
  }

  @containers[container].has_exited = true
}

pub fn Ledger.set_tag(edit self, tag: Tag) {
  // Interrupts and flushes are only charged by settling a hold.
  proved require tag is not :charge(_, :interrupt | :flush)

  claim identical(self, Ledger { ..old self, tag })
  claim never allocates

  @tag = tag
}

pub fn Ledger.set_process(edit self, process: ProcessId) {
  claim identical(self, Ledger { ..old self, process })
  claim never allocates

  @process = process
}

// Returns the time that's a number of cycles from now.
fn Ledger.after(self, cycles: Cycles) -> Cycles {
  @now.checked_add(cycles) else fail ClockOverflow {}
}

// When the period of the latest busy cycle closes, or else when the clock ends.
pub fn Ledger.latest_close(self) -> Cycles {
  periods = @periods else return Int.max_value()
  latest = periods.list.last() else return 0
  latest.number.checked_mul(periods.length) else Int.max_value()
}

pub fn Ledger.idle_until(edit self, time: Cycles) {
  require time >= @now

  // So a batch is always settled in a period that has a busy cycle.
  proved require @holds.size() == 0

  claim identical(self, Ledger { ..old self, now: time, idle: @idle })

  @idle += time - @now
  @now = time
}

// Keeps the processor busy for a number of cycles, under the current tag and process.
pub inline fn Ledger.spend(edit self, cycles: Cycles) {
  claim (fails ClockOverflow(_)) == (old @now + cycles > Int.max_value())
  claim if old @periods is none { fails == (old @now + cycles > Int.max_value()) }
  claim if fails { identical(self, old self) }
  claim if succeeds { @now == old @now + cycles and @idle == old @idle }
  claim @containers == old @containers and @tag == old @tag and @process == old @process
  claim @accounts.size == old @accounts.size and @processes.size == old @processes.size

  // The current process is billed for all of it, whatever the tag is.
  claim if succeeds {
    old @process is some(current) and every i, was in old @processes {
      @processes[i].name == was.name
        and @processes[i].billed_to == was.billed_to
        and @processes[i].cycles - was.cycles == if i == Int(current) { cycles } else { 0 }
    }
  }

  // The container's account pays for all of it, and no other pays anything.
  claim if succeeds and old @tag is some(:charge(container, _)) {
    every i in 0..@accounts.size {
      @accounts[i].charges.total - (old @accounts)[i].charges.total
        == if i == Int((old self).containers[container].account) { cycles } else { 0 }
    }
  }

  // It goes in the tag's column, and is after exit just if the requester has exited.
  claim if succeeds and old @tag is some(:charge(container, activity)) {
    identical(@holds, old @holds) and every i, was in old @accounts {
      is_charged_for(activity, was, @accounts[i])
        and @accounts[i].charges.after_exit - was.charges.after_exit
          == if @containers[container].has_exited {
            @accounts[i].charges.total - was.charges.total
          } else {
            0
          }
    }
  }

  // Nobody is charged for cycles that are held.
  claim if succeeds and old @tag is some(:hold(hold)) {
    @accounts == old @accounts
      and @holds.at(hold).cycles == (old @holds).at(hold).cycles + cycles
      and keeps_other_holds(old @holds, @holds, hold)
  }

  // Each cycle is in the period in which it's spent.
  claim if succeeds and old @periods is some(was) and old @tag is some(:charge(id, activity)) {
    Container { account, has_exited } = (old self).containers[id]
    debit = debit_to(old @accounts, Int(account), activity)
    @periods is some(now) and charges_as_spent(was, now, old @now, @now, debit, has_exited)
  }

  claim if succeeds and old @periods is some(was) and old @tag is some(:hold(_)) {
    @periods is some(now) and charges_as_spent(was, now, old @now, @now, none, false)
  }

  tag = @tag else panic("a tag is set before any work")
  process = @process else panic("a process is set before any work")
  end = @after(cycles)

  // The periods come first, since they may fail, and then nothing must have changed.
  match tag {
    :charge(id, activity) => {
      Container { account, has_exited } = @containers[id]
      if edit @periods is some(periods) {
        periods.spend(@now, end, debit_to(@accounts, Int(account), activity), has_exited)
      }

      @accounts[account].charges.add(activity, cycles, if has_exited { cycles } else { 0 })
    }
    :hold(hold) => {
      if edit @periods is some(periods) { periods.spend(@now, end, debit: none, has_exited: false) }
      add_to_hold(edit @holds, hold, cycles)
    }
  }

  @now = end
  @processes[process].cycles += cycles
}

fn add_to_hold(edit holds: IdMap<Hold>, hold: HoldId, cycles: Cycles) {
  claim never allocates

  holds.at(hold).cycles += cycles
}

fn debit_to(accounts: [Account], account: Size, activity: Activity) -> Debit {
  Debit { account, payer: accounts[account].payer, activity }
}

pub fn Ledger.open_hold(edit self) -> HoldId {
  claim not (old @holds).has(result) and @holds.has(result) and @holds.at(result).cycles == 0
  claim keeps_other_holds(old @holds, @holds, result)
  claim identical(self, Ledger { ..old self, holds: @holds })

  @holds.add(Hold {})
}

// Whether every hold but one is as it was: open with the same cycles, or not open.
pub spec fn keeps_other_holds(was: IdMap<Hold>, now: IdMap<Hold>, changed: HoldId) -> Bool {
  every hold: HoldId {
    if hold != changed {
      now.has(hold) == was.has(hold) and if was.has(hold) { now.at(hold) == was.at(hold) }
    }
  }
}

// Whether an account is still the same payer's, and only one activity's column has changed.
pub spec fn is_charged_for(activity: Activity, was: Account, now: Account) -> Bool {
  now.name == was.name
    and now.payer == was.payer
    and (activity is :own or now.charges.own == was.charges.own)
    and (activity is :served or now.charges.served == was.charges.served)
    and (activity is :switch or now.charges.switches == was.charges.switches)
    and (activity is :interrupt or now.charges.interrupts == was.charges.interrupts)
    and (activity is :flush or now.charges.flushes == was.charges.flushes)
}

// The weight that an account's containers have contributed.
pub spec fn weight_of(account: Int, contributions: [Contribution], containers: [Container]) -> Int {
  contributions.sum(each => {
    if containers.get(Int(each.container)) is some(container)
        and Int(container.account) == account {
      each.weight
    } else {
      0
    }
  })
}

// Closes a hold, and divides its cycles among the accounts that contributed. They're divided by
// account and not by container, so that rounding can't add up against a tenant with many processes.
pub fn Ledger.settle(edit self, hold: HoldId, activity: Activity, contributions: [Contribution]) {
  require @holds.has(hold), not contributions.is_empty()

  claim not @holds.has(hold) and keeps_other_holds(old @holds, @holds, hold)
  claim identical(self, Ledger {
    ..old self,
    accounts: @accounts,
    holds: @holds,
    periods: @periods,
    batches: @batches,
  })

  claim @batches == old @batches + [Batch { activity, contributions }]
  claim @accounts.size == old @accounts.size
  claim every i, was in old @accounts { is_charged_for(activity, was, @accounts[i]) }

  // Between them, the accounts pay exactly what was held.
  claim @accounts.sum(account => account.charges.total)
    == (old @accounts).sum(account => account.charges.total) + (old @holds).at(hold).cycles

  // Each account pays for its own part of the batch, and one that had no part pays nothing.
  claim every i in 0..@accounts.size {
    is_proportional(
      @accounts[i].charges.total - (old @accounts)[i].charges.total,
      (old @holds).at(hold).cycles,
      weight_of(i, contributions, old @containers),
      contributions.sum(each => each.weight),
    )
  }

  // None of it goes in a period that closed before now.
  claim keeps_closed_periods(old @periods, @periods, @now)

  cycles = @holds.at(hold).cycles
  @batches = proof_only(@batches + [Batch { activity, contributions }])

  // Most interrupts have one owner, and need no division.
  if contributions is [only] {
    container = @containers[only.container]
    _ = @holds.remove(hold)
    after_exit = if container.has_exited { cycles } else { 0 }
    return release(
      Int(container.account),
      activity,
      cycles,
      after_exit,
      edit @accounts,
      edit @periods,
    )
  }

  stakes = stakes_in(contributions, @containers).entry_list()
  shares = split(cycles, stakes.map(stake => stake.value.weight))
  spec whole = contributions.sum(each => each.weight)
  prove stakes.map(stake => stake.value.weight).sum() == whole
  prove whole >= 1
  prove every at in 0..stakes.size {
    is_proportional(
      shares[at],
      cycles,
      weight_of(stakes[at].key, contributions, @containers),
      whole,
    )
  }

  _ = @holds.remove(hold)
  for done, stake in stakes {
    invariant @accounts.size == old @accounts.size
    invariant keeps_closed_periods(old @periods, @periods, @now)
    invariant if @periods is some(periods) {
      has_same_charges(periods, @accounts)
        and old @periods is some(was)
        and periods.held() == was.held() - shares[..done].sum()
        and periods.is_open_at(@now) == was.is_open_at(@now)
    }

    invariant every i, was in old @accounts { is_charged_for(activity, was, @accounts[i]) }
    invariant every at in 0..stakes.size {
      if 0 <= stakes[at].key < @accounts.size {
        @accounts[stakes[at].key].charges.total - (old @accounts)[stakes[at].key].charges.total
          == if at < done { shares[at] } else { 0 }
      }
    }

    invariant every i in 0..@accounts.size {
      @accounts[i].charges.total == (old @accounts)[i].charges.total
        or any at in 0..done { stakes[at].key == i }
    }

    after_exit = Int(i128(shares[done]) * stake.value.exited / stake.value.weight)
    release(stake.key, activity, shares[done], after_exit, edit @accounts, edit @periods)
  }
}

spec fn keeps_closed_periods(before: Periods?, after: Periods?, time: Int) -> Bool {
  was = before else return after is none
  now = after else return false
  now.length == was.length and every last: Int, tenant: Int, column: Column {
    if last * was.length < time {
      now.charged_through(last, tenant, column) == was.charged_through(last, tenant, column)
    }
  }
}

// Charges an account its share of a hold.
fn release(
  account: Size,
  activity: Activity,
  share: Cycles,
  after_exit: Cycles,
  edit accounts: List<Account>,
  edit periods: Periods?,
) {
  proved require after_exit <= share

  accounts[account].charges.add(activity, share, after_exit)
  if edit periods is some(kept) {
    kept.release(debit_to(accounts, account, activity), share, after_exit)
  }
}

// Adds up contributions by account, in the order that the accounts first contributed.
fn stakes_in(contributions: [Contribution], containers: [Container]) -> Map<Int, Stake> {
  claim every account: Int {
    (result.get(account)?.weight else 0) == weight_of(account, contributions, containers)
  }

  claim every _, stake in result { 0 <= stake.exited <= stake.weight }
  claim result.values().sum(stake => stake.weight) == contributions.sum(each => each.weight)

  var stakes = Map<Int, Stake>()
  for done, contribution in contributions {
    invariant every account: Int {
      (stakes.get(account)?.weight else 0) == weight_of(account, contributions[..done], containers)
    }

    invariant every _, stake in stakes { 0 <= stake.exited <= stake.weight }

    container = containers[Int(contribution.container)]
    edit stake = stakes.get_or_insert(Int(container.account), Stake {})
    stake.weight += contribution.weight
    if container.has_exited { stake.exited += contribution.weight }
  }

  stakes
}
