import ./periods { Period }

// Two tenants, of which the first has two containers.
data Books { ledger: Ledger, ann: ContainerId, ann_again: ContainerId, bob: ContainerId }

fn open_books(take periods: Periods? = none) -> Books {
  var ledger = Ledger.new(periods)
  first = ledger.add_account("ann", :tenant)
  second = ledger.add_account("bob", :tenant)
  ledger.set_process(ledger.add_process("server", none))
  ann = ledger.add_container(first)
  ann_again = ledger.add_container(first)
  bob = ledger.add_container(second)
  Books { ledger, ann, ann_again, bob }
}

fn tenant(name: Str, charges: Charges) -> Account { Account { name, payer: :tenant, charges } }

fn Ledger.spend_as(edit self, tag: Tag, cycles: Cycles) {
  @set_tag(tag)
  @spend(cycles)
}

fn Ledger.totals(self) -> List<Int> { @accounts.map(account => Int(account.charges.total)) }

test "the tag decides who is charged, and the process doesn't" {
  var books = open_books()
  books.ledger.spend_as(:charge(books.ann, :own), 10)
  books.ledger.spend_as(:charge(books.bob, :served), 200)
  books.ledger.spend_as(:charge(books.ann_again, :served), 3)
  expect books.ledger.accounts == [
    tenant("ann", Charges { total: 13, own: 10, served: 3 }),
    tenant("bob", Charges { total: 200, served: 200 }),
  ]
  expect books.ledger.processes[0].cycles == 213
}

test "a container is still charged after its requester exits" {
  var books = open_books()
  books.ledger.spend_as(:charge(books.ann, :own), 10)
  books.ledger.note_exit(books.ann)
  books.ledger.spend_as(:charge(books.ann, :served), 5)
  books.ledger.spend_as(:charge(books.ann_again, :served), 1)
  expect books.ledger.accounts[0]
    == tenant("ann", Charges { total: 16, own: 10, served: 6, after_exit: 5 })
}

test "idle time is charged to nobody" {
  var books = open_books()
  books.ledger.idle_until(50)
  books.ledger.spend_as(:charge(books.bob, :own), 7)
  expect books.ledger.now == 57 and books.ledger.idle == 50 and books.ledger.totals() == [0, 7]
}

test "the clock refuses to overflow" {
  var books = open_books()
  books.ledger.spend_as(:charge(books.bob, :own), Int.max_value())
  expect books.ledger.spend(1) fails ClockOverflow {}
}

fn Ledger.hold_for(edit self, cycles: Cycles) -> HoldId {
  hold = @open_hold()
  @spend_as(:hold(hold), cycles)
  hold
}

fn part(container: ContainerId, weight: Weight) -> Contribution {
  Contribution { container, weight }
}

test "held cycles are charged only when they're settled, in any order" {
  var books = open_books()
  first = books.ledger.hold_for(30)
  second = books.ledger.hold_for(400)
  books.ledger.spend_as(:hold(first), 5)
  expect books.ledger.totals() == [0, 0] and books.ledger.processes[0].cycles == 435

  books.ledger.settle(second, :interrupt, [part(books.ann, 1)])
  expect books.ledger.totals() == [400, 0]

  books.ledger.settle(first, :interrupt, [part(books.bob, 1)])
  expect books.ledger.accounts[1] == tenant("bob", Charges { total: 35, interrupts: 35 })
  expect books.ledger.holds.size() == 0
}

test "a tenant's containers count as one contributor" {
  var books = open_books()
  hold = books.ledger.hold_for(2)

  // Rounded one by one, the first two would each get a cycle.
  books.ledger.settle(hold, :flush, [
    part(books.ann, 1),
    part(books.ann_again, 1),
    part(books.bob, 1),
  ])
  expect books.ledger.totals() == [1, 1]
}

test "a batch is charged to a requester that exits while it's held" {
  var books = open_books()
  hold = books.ledger.hold_for(100)
  books.ledger.note_exit(books.ann)
  books.ledger.settle(hold, :flush, [
    part(books.ann, 1),
    part(books.bob, 1),
    part(books.ann_again, 2),
  ])
  expect books.ledger.accounts == [
    tenant("ann", Charges { total: 75, flushes: 75, after_exit: 25 }),
    tenant("bob", Charges { total: 25, flushes: 25 }),
  ]
}

// If a change looked at every container, account or hold, this would be far over its time limit.
test "changing tags doesn't slow down as the books grow" {
  var books = open_books(), tags = List<Tag>()
  for _ in 0..100_000 {
    account = books.ledger.add_account("", :tenant)
    tags.push(:charge(books.ledger.add_container(account), :served))
    tags.push(:hold(books.ledger.open_hold()))
  }

  for _ in 0..5 {
    for tag in tags { books.ledger.spend_as(tag, 1) }
  }

  expect books.ledger.now == 1_000_000 and books.ledger.accounts.last()?.charges.total == 5
}

fn Books.periods(self) -> List<Period> { @ledger.periods?.list else [] }

fn only(account: Size, charges: Charges) -> Map<Size, Charges> {
  Map.of_pairs([(account, charges)])
}

test "spending is divided at each close, and an idle period is left out" {
  var books = open_books(Periods.new(10, max_rows: 99))
  books.ledger.idle_until(17)
  books.ledger.spend_as(:charge(books.bob, :own), 5)
  books.ledger.note_exit(books.bob)
  books.ledger.spend_as(:charge(books.bob, :served), 8)
  books.ledger.idle_until(95)
  books.ledger.spend_as(:charge(books.ann, :own), 0)
  expect books.periods() == [
    Period { number: 2, tenants: only(1, Charges { own: 3, total: 3 }), busy: 3 },
    Period {
      number: 3,
      tenants: only(1, Charges { own: 2, served: 8, total: 10, after_exit: 8 }),
      busy: 10,
    },
  ]
}

test "a batch that's settled at a close is all in the period that's closing" {
  var books = open_books(Periods.new(10, max_rows: 99))
  hold = books.ledger.hold_for(20)
  books.ledger.spend_as(:hold(hold), 0)

  // Bob's share rounds to nothing, so he isn't listed.
  books.ledger.settle(hold, :flush, [part(books.ann, 99), part(books.bob, 1)])
  expect books.periods() == [
    Period { number: 1, held: 10, busy: 10 },
    Period { number: 2, tenants: only(0, Charges { flushes: 20, total: 20 }), busy: 10 },
  ]
}

test "the last period may end after the clock does" {
  most = Int.max_value()
  length = each(1, 2, most / 2 + 1, most - 1, most)
  var books = open_books(Periods.new(length, max_rows: 99))
  books.ledger.idle_until(most - 1)
  books.ledger.spend_as(:charge(books.ann, :own), 1)
  expect books.periods().map(period => (Int(period.number), Int(period.busy)))
    == [(most.ceil_div(length), 1)]
}
