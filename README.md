# Who Caused the Work

On a machine that tenants share, much of the time goes to servers, context switches, interrupts and
background flushes. A simple bill by process charges most of that to nobody. `whocaused` shows who
caused it.

It runs tenants' workloads on a simulated kernel with one processor. A billing tag goes along with
each request, so that shared work is charged to the tenant that caused it. It then prints a statement
that compares those charges with the bill by process. It can also
[invoice each billing period](#invoices), in money.

## A first run

This workload is [examples/shared_server.txt](examples/shared_server.txt). Ann's process sends three
inserts to a shared database, and exits without waiting for them. Bob's does some work of its own,
waits for one insert, and then sleeps.

    tenant ann
    tenant bob

    server db
      on insert
        work 9_000
        write 4

    process import of ann repeat 3
      send db.insert

    process report of bob
      work 20_000
      call db.insert
      sleep 2_000_000

Build the command and run it. With no file, or with `-`, it reads standard input.

    stet build -o tmp/whocaused
    tmp/whocaused examples/shared_server.txt

It prints this statement, in which the figures are processor cycles:

    Charges by cause
    tenant  own work  in servers  switches  interrupts  flushes   total  after exit
    ann          900      27,000     3,000       3,225   20,925  55,050      52,650
    bob       20,300       9,000     4,500       1,075    6,975  41,850           0

    Declared overhead
    kind              cycles
    context switches       0
    timer interrupts       0
    stray packets          0

    Bill by process
    process    billed to  cycles
    [kernel]   (nobody)   12,500
    import     ann           900
    report     bob        20,300
    db         (nobody)   36,000
    [driver]   (nobody)      800
    [flusher]  (nobody)   26,400

    The two bills compared
    payer              by cause  by process  difference
    ann                  55,050         900      54,150
    bob                  41,850      20,300      21,550
    declared overhead         0           0           0
    billed to nobody          0      75,700     -75,700
    busy cycles          96,900      96,900           0

    The machine was busy for 96,900 cycles, and idle for 1,967,800.
    The bill by process leaves 78.1% of the busy cycles billed to nobody.

"Charges by cause" is what each tenant owes. Its first five figures add up to the total.

| Column | What it counts |
|-|-|
| own work | The tenant's own processes, including the cost of sending their requests |
| in servers | The work that servers did for its requests |
| switches | The context switches that started or resumed its work. Their number depends on who else is running |
| interrupts | Its share of the disk's and the network's interrupts |
| flushes | Its share of flushing written pages to the disk |
| after exit | The part of the total that was charged after the process that caused it had exited. It isn't an extra charge |

Most of Ann's total is after exit, because the database did her inserts once her process had gone.

"Declared overhead" is what no tenant pays for: the timer's interrupts, the switches back to the
threads that it stopped, and stray packets, which are those for a port that no tenant owns.

"Bill by process" gives each cycle to whichever process was on the processor, even if it was only
being interrupted. Servers and the kernel's threads belong to no tenant, so their time is billed to
nobody, and Ann pays for just 900 cycles.

There's also [a larger example](examples/shared_host.txt), with
[its statement](examples/shared_host.out).

## Writing a workload

Declare each name before you use it. A server can only ask servers above it. Times are in cycles,
`#` begins a comment, and indentation is ignored.

Every line needs a line ending, even a last one that has only a comment or spaces. Without it, the
workload may have been cut short, and is refused. A cut between two lines can't be seen, so a
workload that has lost whole lines is billed for what's left.

| Declaration | Meaning |
|-|-|
| `tenant NAME` | Someone to bill |
| `server NAME` | A shared server, which handles one request at a time, in order |
| `on REQUEST` | A request that the server above handles. Its steps follow |
| `process NAME of TENANT [at TIME] [repeat COUNT]` | A tenant's program. Its steps follow, and then it exits |
| `port PORT of TENANT to SERVER.REQUEST` | Each packet for this port becomes the tenant's request |
| `packets COUNT to PORT [at TIME] [every CYCLES]` | Packets from outside. Without `every`, they come at once |
| `set SETTING CYCLES` | Changes a setting for the whole run |
| `period CYCLES` | The length of a billing period, at least 1. Without it, the whole run is period 1 |
| `price CENTS per CYCLES [for TENANT]` | The general price, or a tenant's own, which overrides it. Each is given once at most |
| `minimum CENTS [for TENANT]` | The [smallest amount that's worth invoicing](#minimums), from 0 to 2^63 - 1. A tenant's own overrides the general one, even if it's lower. Each is given once at most |

| Step | Meaning |
|-|-|
| `work CYCLES` | Uses the processor |
| `sleep CYCLES` | Waits |
| `call SERVER.REQUEST` | Sends a request, and waits until it's done |
| `send SERVER.REQUEST` | Sends a request, and goes on |
| `read` | Waits for a page from the disk |
| `write PAGES` | Leaves dirty pages for the flusher, and goes on |

| Setting | Default | What it is | Who pays |
|-|-:|-|-|
| `message` | 300 | Sending a request | The sender's tag |
| `interrupt` | 2,000 | A disk or network interrupt's handler | Held, and then its owners |
| `identify` | 800 | The driver finding the owner of a packet or a disk request | The same |
| `flush` | 20,000 | Flushing a batch of any size | The writers, by pages |
| `flush_page` | 400 | Flushing each page in it | The same |
| `switch` | 1,500 | A context switch | The work that it starts or resumes. A switch back after the timer is overhead |
| `timer` | 500 | The interrupt that ends a thread's turn | Overhead |
| `quantum` | 100,000 | The length of a turn, if another thread is ready | |
| `disk_delay` | 200,000 | How long the disk takes | |
| `flush_delay` | 1,000,000 | From a batch's first write until it's closed | |

[NOTES.md](NOTES.md) has the finer rules.

## Invoices

`--invoices` prints comma-separated rows for a spreadsheet, in place of the statement. Here two
tenants share a flush, which is still under way when the second period closes:

    period 505_000
    price 1 per 100

    tenant ann
    tenant bob
    price 3 per 200 for bob

    process import of ann
      write 3

    process report of bob
      work 10_000
      write 4
      sleep 1_300_000

`tmp/whocaused --invoices examples/shared_flush.txt` prints:

    period,payer,own work,in servers,switches,interrupts,flushes,total,after exit,amount
    1,ann,0,0,1500,0,0,1500,0,0.15
    1,bob,10000,0,1500,0,0,11500,0,1.72
    1,declared overhead,,,,,,0,,
    1,held at close,,,,,,0,,
    1,busy cycles,,,,,,13000,,
    2,declared overhead,,,,,,0,,
    2,held at close,,,,,,8500,,
    2,busy cycles,,,,,,8500,,
    3,ann,0,0,0,1843,10414,12257,12257,1.22
    3,bob,0,0,1500,2457,13886,17843,0,2.68
    3,declared overhead,,,,,,0,,
    3,held at close,,,,,,0,,
    3,busy cycles,,,,,,21600,,

Period 1 is the clock's first 505,000 cycles, busy or idle. A period with no busy cycle is left out.
Each has a row for every tenant that was charged in it, in the order declared, and then the overhead,
the cycles that are spent but not yet charged, and the cycles spent in the period.

Cycles belong to the period in which they're spent, but a flush's or an interrupt's all belong to the
one in which it's settled. An amount is the price of all the tenant's cycles so far, rounded down to
a cent, less its earlier amounts, unless a [minimum](#minimums) puts it off. So Bob's half cent from
period 1 is paid in period 3.

Import the payer column as text. A tenant's name is printed exactly as it was declared, and a
spreadsheet may take one such as `007` or `-A1` for a number or a formula.

### Minimums

If a tenant owes less than its minimum at a row, the amount is `0.00`, and what it owes is put off to
its next row. Otherwise the amount is all that it owes. So with `minimum 50`, amounts of 0.20, 0.20,
0.20 and 0.50 become 0.00, 0.00, 0.60 and 0.50. A minimum changes nothing but amounts, and a tenant
that none covers has nothing put off.

A tenant's last row has all that it owes, even if that's less than its minimum, so that its amounts
still add up to the price of its total. With `minimum 50`, 0.20 and 0.20 become 0.00 and 0.40.
A minimum therefore does nothing without a `period`, since each tenant's one row is then its last.

## Refusals and exit codes

The exit code is 1 if the workload is refused, 2 for a wrong option or a file that can't be read, 3
if the output couldn't be written, and 141 if the pipe that it went to was closed. A workload is
refused, and gets no statement, if:

- It has a mistake, or declares no tenant.
- Its last line has no line ending, so that it may have been cut short.
- It overflows the clock, which ends at cycle 2^63 - 1. It's refused at once if any one process's
  start, plus its own `work` and `sleep` over all its repeats, passes that. Any other overflow is
  only found when the run gets there.
- More than 10,000,000 packets, requests and flushes, counted together, are unfinished at once. A
  whole run may have any number, and none is ever dropped.
- One flush would have more than 2^63 - 1 pages.

With `--invoices`, a workload is also refused, and gets no rows, if:

- A tenant has no price, even one with no work.
- There would be more than 1,000,000 rows under the heading.
- A tenant's amounts would add up to more than 2^63 - 1 cents.

## What's proved, and what's only tested

The kernel enters each busy cycle in the *ledger*, which has an account for each tenant and each kind
of overhead. A flush or an interrupt is a *batch*, which may have several contributors. The ledger
keeps a batch's cycles in a *hold*, and then *settles* the hold by dividing them among those.

Apart from the first two topics below, what's proved holds of every run that gets as far as a
statement or invoices. It begins with the workload as it was parsed, and ends before the numbers
become text.

What's only tested is tried on examples and on random workloads. For the random ones, every name and
number in the printed statement and invoices is compared with that of a plain kernel, which shares no
code with the real one or with the parser.

One thing is neither, but is **checked on every run**: when the run ends, no process, request, packet
or dirty page is still waiting, and no turn is left uncharged. Otherwise the command would panic, and
print no statement or invoices.

### Reading a workload

It's **proved** that a workload that stops in the middle of a line is never read, and so never
billed, and that there's no statement for one that declares no tenant.

The rest of reading a workload is **only tested**, including who owns each process, port and request.

### Reaching the end of a run

It's **proved** that a run is refused for the clock before it begins just if some process's start,
`work` and `sleep` pass the last cycle.

It's **only tested** that a valid workload runs to its end, without a panic, unless it passes one of
the limits.

### The limit on floods

It's **proved** that after each thing that the kernel does, its count of what's unfinished is exactly
the packets, requests and flushes in its queues and on the disk, and is within the limit.

It's **only tested** that the limit is 10,000,000, that a run within it isn't refused, and when each
packet, request and flush begins and ends.

### The bills add up

These are **proved**:

- Every busy cycle is in exactly one account or hold, and on the bill of the process that the kernel
  named when it was spent. Only spending and settling move cycles, and neither touches any hold but
  its own.
- Tenant charges plus declared overhead equal the busy cycles exactly, and so does the bill by
  process. So do the payers' rows in "The two bills compared", for each bill.
- A tenant's five columns add up to its total, and "after exit" is at most that.

The order of turns, the amounts of overhead and of "after exit", and printing the results are **only
tested**. So are which process is on the processor, and which tenant it's billed to, in the bill by
process.

### A tag follows its request

These are **proved**:

- A tenant's "own work" and "in servers" are exactly the cycles of its processes, its ports' requests
  and all the requests that those lead to, as [src/demand.stet](src/demand.stet) works them out from
  the workload alone. That's so through any number of servers, whoever else is running, and whether
  or not the requester has exited. This relies on the check at the end of the run.
- A tag never changes tenant. Cycles spent under it go to that tenant alone, whether or not its
  requester has exited.
- Changing tags changes one field, and allocates nothing.

It's **only tested** that changing tags takes constant time. One test has 200,000 tags in the ledger.
Another counts the built program's instructions: a call and a read may take at most a tenth more with
5,000 tenants than with 10. That count needs valgrind, and is skipped without it.

### Interrupts and flushes are shared out

These are **proved**:

- Cycles spent under a hold are charged to nobody until it's settled, and only settling adds to a
  tenant's "interrupts" and "flushes". No cycles are still held when the statement is made.
- Settling a batch charges exactly the cycles that were held for it. Each tenant is less than one
  cycle from its exact share of that batch, so one that contributed nothing pays nothing. Rounding
  can still add up over many batches.
- Over a whole run, a tenant's contributions to flushes are exactly the pages that its work wrote.
  Its contributions to interrupts are exactly those pages, its reads and its ports' packets. This
  relies on the check at the end of the run.

It's **only tested** which batch each page, read or packet is in, what each flush and interrupt
costs, and who gets the cycles left over from rounding. It's also only tested that all of a batch's
cost is held for its owners, and none of it is booked as overhead.

### Who pays for a context switch

These are **proved**, for turns that are taken one at a time:

- No tenant is charged directly for a switch back to a thread that's marked as stopped by the timer.
- Any other switch to a process or a server goes in the "switches" of the tenant whose work it starts
  or resumes, and no other tenant pays. Any other to the driver or the flusher is held with its batch.

It's **only tested** when a switch is needed, which threads are marked as stopped by the timer, and
that nothing but a switch adds to "switches". It's also only tested that a switch back is overhead,
and that tenants don't pay for it later, as part of an interrupt or a flush. When threads take many
identical turns, the kernel charges those together, and who pays for their switches is only tested.

### Each cycle is in the right period

The ledger has its own clock, which no other code can move. Identical turns may be charged late and
out of order, so that the ledger's clock is behind the machine's for a while. These are **proved**,
for periods of any length, but go by the ledger's clock:

- A tenant's rows add up, in every column, to its account at the end of that run, which is what a
  statement prints.
- A period's tenant totals, overhead and held at close add up to its busy cycles plus what was held
  at the close before. Nothing is held at the last close.
- A cycle that's charged directly to a tenant is in its row for the period in which it's spent. A
  held cycle is in no tenant's row until it's settled, and then never in a period that closed before
  that.

These are **only tested**:

- The ledger's clock puts each cycle in the right period. Identical turns are all charged before the
  next close, and before their requester exits.
- Periods are as long as declared, and each has the right overhead and busy cycles. A batch isn't
  invoiced in a later period than its own.
- The right rows are printed, in the right order.
- Periods, prices, minimums and `--invoices` change neither the run nor the statement.

### Amounts and minimums

These are **proved**, for the price and the minimum that were found for each tenant:

- Its amounts add up to the price of its total, rounded down once, whatever its minimum.
- By any close, it's never been invoiced for more than the price of the cycles in its rows so far,
  rounded down once. Any of that price that's put off is less than its minimum.
- At each close, it's invoiced for nothing if it owes less than its minimum and has more cycles to
  come, and otherwise for all that it owes. So its amounts depend only on its own cycles, price and
  minimum.

These are **only tested**:

- The right price and minimum are found for each tenant.
- A workload has the same rows and cycles without its minimums, and changing one tenant's leaves the
  others' amounts as they were.
- Invoices are refused just for a missing price, too many rows or too large an amount, and the run
  stops early for its rows.

## Time and memory

Nothing in this section is proved. It's only tested that the time for many long jobs grows about as
their number does, and that memory follows what's waiting, and keeps to these figures.

It simulates about ten million calls to a server a second. A run's time grows with the number of
steps and packets, counting each repeat, but a step can be as long as you like, however many are
under way. 100,000 jobs of different lengths take a fifth of a second, and a month of work by 1,000
processes, with a packet a second, takes three seconds.

Memory grows with the size of the workload, and with the most packets, requests and flushes that wait
at once, however many have finished. At the limit, packets and requests take from 200 MB, for one
burst of stray packets, to about 1.1 GB, and less than 1.3 GB. Flushes take up to 1.7 GB, if all ten
million are on the disk at once. On top of those figures, a flush takes 16 bytes for each further
process or port that wrote to it, and a server that has had a queue takes up to 4 KB.
[slow/memory.sh](slow/memory.sh) measures the resident memory of the worst floods that are known.

A million rows of invoices take about 90 MB and a fifth of a second for one tenant, and 800 MB and
two seconds for a million tenants. Idle periods cost nothing. Each close takes about a tenth of a
microsecond for each thread that's taking turns then. So 1,000 processes that all compute through a
year of hourly periods take under a second, and through 250,000 periods, up to half a minute.

## Finding your way in the code

[src/main.stet](src/main.stet) has the parser read a workload, and the kernel run it. The top of
[src/kernel.stet](src/kernel.stet) lists the kernel's parts. They enter cycles in the
[ledger](src/ledger.stet), from which the [statement](src/statement.stet) or the
[invoices](src/invoices.stet) are made.

Beside each module's own tests, src/command_*.tests try the whole command, and the scripts in test/
try the built program at its real limits. The spec functions, src/plans.tests and src/plain_*.tests
may look like copies of the code that they check. They're kept apart so that one slip can't be in both.

To check a change, run `stet prove --thorough` and then `stet test --thorough --scripts`.
