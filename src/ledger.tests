// Two tenants, of which the first has two containers.
data Books { ledger: Ledger, ann: ContainerId, ann_again: ContainerId, bob: ContainerId }

fn open_books() -> Books {
  var ledger = Ledger.new()
  first = ledger.add_account()
  second = ledger.add_account()
  ledger.set_process(ledger.add_process())
  ann = ledger.add_container(first)
  ann_again = ledger.add_container(first)
  bob = ledger.add_container(second)
  Books { ledger, ann, ann_again, bob }
}

fn Ledger.spend_as(edit self, tag: Tag, cycles: Cycles) {
  @set_tag(tag)
  @spend(cycles)
}

fn Ledger.totals(self) -> List<Int> { @accounts.map(account => Int(account.total)) }

test "the tag decides who is charged, and the process doesn't" {
  var books = open_books()
  books.ledger.spend_as(:charge(books.ann, :own), 10)
  books.ledger.spend_as(:charge(books.bob, :served), 200)
  books.ledger.spend_as(:charge(books.ann_again, :served), 3)
  expect books.ledger.accounts
    == [Account { total: 13, own: 10, served: 3 }, Account { total: 200, served: 200 }]
  expect books.ledger.by_process == [213]
}

test "a container is still charged after its requester exits" {
  var books = open_books()
  books.ledger.spend_as(:charge(books.ann, :own), 10)
  books.ledger.note_exit(books.ann)
  books.ledger.spend_as(:charge(books.ann, :served), 5)
  books.ledger.spend_as(:charge(books.ann_again, :served), 1)
  expect books.ledger.accounts[0] == Account { total: 16, own: 10, served: 6, after_exit: 5 }
}

test "idle time is charged to nobody" {
  var books = open_books()
  books.ledger.idle_until(50)
  books.ledger.spend_as(:charge(books.bob, :own), 7)
  expect books.ledger.now == 57 and books.ledger.idle == 50 and books.ledger.totals() == [0, 7]
}

test "the clock refuses to overflow" {
  var books = open_books()
  books.ledger.spend_as(:charge(books.bob, :own), Int.max_value())
  expect books.ledger.spend(1) fails ClockOverflow {}
}
