import ./ledger { Contribution }

// Ann's job is interrupted by work for Bob, and a server finishes her request after she exits.
fn sample() -> Ledger {
  var books = Ledger.new()
  ann = books.add_account("ann", :tenant)
  job = books.add_container(ann)
  site = books.add_container(books.add_account("bob", :tenant))
  switches = books.add_container(books.add_account("context switches", :overhead))

  books.set_process(books.add_process("job", ann))
  books.set_tag(:charge(job, :own))
  books.spend(1000)
  hold = books.open_hold()
  books.set_tag(:hold(hold))
  books.spend(30)
  books.settle(hold, :interrupt, [Contribution { container: site, weight: 1 }])
  books.note_exit(job)

  books.idle_until(1035)
  books.set_process(books.add_process("db", none))
  books.set_tag(:charge(switches, :own))
  books.spend(70)
  books.set_tag(:charge(job, :switch))
  books.spend(200)
  books.set_tag(:charge(job, :served))
  books.spend(1700)
  books
}

test "a statement compares the two bills" {
  expect Statement.of(sample()).text() == """
    Charges by cause
    tenant  own work  in servers  switches  interrupts  flushes  total  after exit
    ann        1,000       1,700       200           0        0  2,900       1,900
    bob            0           0         0          30        0     30           0

    Declared overhead
    kind              cycles
    context switches      70

    Bill by process
    process  billed to  cycles
    job      ann         1,030
    db       (nobody)    1,970

    The two bills compared
    payer              by cause  by process  difference
    ann                   2,900       1,030       1,870
    bob                      30           0          30
    declared overhead        70           0          70
    billed to nobody          0       1,970      -1,970
    busy cycles           3,000       3,000           0

    The machine was busy for 3,000 cycles, and idle for 5.
    The bill by process leaves 65.7% of the busy cycles billed to nobody.

    """
}

test "a machine that was never busy has no percentage" {
  expect Statement.of(Ledger.new()).text().ends_with("busy for 0 cycles, and idle for 0.\n")
}
