# Who Caused the Work

`whocaused` runs tenants' workloads on a simulated kernel with shared servers. A billing tag goes
along with each request, so the time spent in servers, context switches, interrupts and background
flushes is charged to the tenant that caused it. The statement compares those charges with a simple
bill by process. It can also [invoice each billing period](#invoices), in money.

    stet build -o tmp/whocaused
    tmp/whocaused examples/shared_host.txt

With no file, it reads standard input. This is the end of
[that example's statement](examples/shared_host.out):

    The two bills compared
    payer                by cause  by process   difference
    shop               23,951,328           0   23,951,328
    analytics          29,251,322   2,628,500   26,622,822
    miner              30,001,500  30,397,500     -396,000
    declared overhead   1,412,750           0    1,412,750
    billed to nobody            0  51,590,900  -51,590,900
    busy cycles        84,616,900  84,616,900            0

    The machine was busy for 84,616,900 cycles, and idle for 156,254,600.
    The bill by process leaves 61.0% of the busy cycles billed to nobody.

The exit code is 1 if the workload is refused, 2 for a wrong option or a file that can't be read, 3
if the output couldn't be written, and 141 if the pipe that it went to was closed. A workload is
refused, and gets no statement, if:

- It has a mistake, or declares no tenant.
- Its last line has no line ending, so that it may have been cut short.
- It overflows the clock, which ends at cycle 2^63 - 1. It's refused at once if any one process's
  start, plus its own `work` and `sleep` over all its repeats, passes that. Any other overflow is
  only found when the run gets there.
- More than 10,000,000 packets, requests and flushes, counted together, are unfinished at once. A
  whole run may have any number, and none is ever dropped.

## Writing a workload

    tenant shop

    server db
      on insert
        work 9_000
        write 4

    process import of shop repeat 100
      send db.insert

Declare each name before you use it. A server can only ask servers above it. Times are in cycles,
`#` begins a comment, and indentation is ignored.

Every line needs a line ending, even a last one that has only a comment or spaces. Without it, the
workload may have been cut short, and is refused. A cut between two lines can't be seen, so a
workload that has lost whole lines is billed for what's left.

| Declaration | Meaning |
|-|-|
| `tenant NAME` | Someone to bill |
| `server NAME` | A shared server, which handles one request at a time, in order |
| `on REQUEST` | A request that the server above handles. Its steps follow |
| `process NAME of TENANT [at TIME] [repeat COUNT]` | A tenant's program. Its steps follow, and then it exits |
| `port PORT of TENANT to SERVER.REQUEST` | Each packet for this port becomes the tenant's request |
| `packets COUNT to PORT [at TIME] [every CYCLES]` | Packets from outside. Without `every`, they come at once |
| `set SETTING CYCLES` | Changes a setting for the whole run |
| `period CYCLES` | The length of a billing period, at least 1. Without it, the whole run is period 1 |
| `price CENTS per CYCLES [for TENANT]` | The general price, or a tenant's own, which overrides it. Each is given once at most |
| `minimum CENTS [for TENANT]` | The [smallest amount that's worth invoicing](#minimums), from 0 to 2^63 - 1. A tenant's own overrides the general one, even if it's lower. Each is given once at most |

| Step | Meaning |
|-|-|
| `work CYCLES` | Uses the processor |
| `sleep CYCLES` | Waits |
| `call SERVER.REQUEST` | Sends a request, and waits until it's done |
| `send SERVER.REQUEST` | Sends a request, and goes on |
| `read` | Waits for a page from the disk |
| `write PAGES` | Leaves dirty pages for the flusher, and goes on |

| Setting | Default | What it is | Who pays |
|-|-:|-|-|
| `message` | 300 | Sending a request | The sender's tag |
| `interrupt` | 2,000 | A disk or network interrupt's handler | Held, and then its owners |
| `identify` | 800 | The driver finding the owner of a packet or a disk request | The same |
| `flush` | 20,000 | Flushing a batch of any size | The writers, by pages |
| `flush_page` | 400 | Flushing each page in it | The same |
| `switch` | 1,500 | A context switch | The work that it starts or resumes. A switch back after the timer is overhead |
| `timer` | 500 | The interrupt that ends a thread's turn | Overhead |
| `quantum` | 100,000 | The length of a turn, if another thread is ready | |
| `disk_delay` | 200,000 | How long the disk takes | |
| `flush_delay` | 1,000,000 | From a batch's first write until it's closed | |

The bill by process gives each cycle to whichever process was on the processor, even if it was only
being interrupted. Servers and the kernel's threads belong to no tenant, so their time is billed to
nobody. [NOTES.md](NOTES.md) has the finer rules.

## Invoices

`--invoices` prints comma-separated rows for a spreadsheet, in place of the statement. Here two
tenants share a flush, which is still under way when the second period closes:

    period 505_000
    price 1 per 100

    tenant ann
    tenant bob
    price 3 per 200 for bob

    process import of ann
      write 3

    process report of bob
      work 10_000
      write 4
      sleep 1_300_000

`tmp/whocaused --invoices examples/shared_flush.txt` prints:

    period,payer,own work,in servers,switches,interrupts,flushes,total,after exit,amount
    1,ann,0,0,1500,0,0,1500,0,0.15
    1,bob,10000,0,1500,0,0,11500,0,1.72
    1,declared overhead,,,,,,0,,
    1,held at close,,,,,,0,,
    1,busy cycles,,,,,,13000,,
    2,declared overhead,,,,,,0,,
    2,held at close,,,,,,8500,,
    2,busy cycles,,,,,,8500,,
    3,ann,0,0,0,1843,10414,12257,12257,1.22
    3,bob,0,0,1500,2457,13886,17843,0,2.68
    3,declared overhead,,,,,,0,,
    3,held at close,,,,,,0,,
    3,busy cycles,,,,,,21600,,

Period 1 is the clock's first 505,000 cycles, busy or idle. A period with no busy cycle is left out.
Each has a row for every tenant that was charged in it, in the order declared, and then the overhead,
the cycles that are spent but not yet charged, and the cycles spent in the period.

Cycles belong to the period in which they're spent, but a flush's or an interrupt's all belong to the
one in which it's settled. An amount is the price of all the tenant's cycles so far, rounded down to
a cent, less its earlier amounts, unless a [minimum](#minimums) puts it off. So Bob's half cent from
period 1 is paid in period 3.

Import the payer column as text. A tenant's name is printed exactly as it was declared, and a
spreadsheet may take one such as `007` or `-A1` for a number or a formula.

With `--invoices`, a workload is also refused, and gets no rows, if:

- A tenant has no price, even one with no work.
- There would be more than 1,000,000 rows under the heading.
- A tenant's amounts would add up to more than 2^63 - 1 cents.

### Minimums

If a tenant owes less than its minimum at a row, the amount is `0.00`, and what it owes is put off to
its next row. Otherwise the amount is all that it owes. So with `minimum 50`, amounts of 0.20, 0.20,
0.20 and 0.50 become 0.00, 0.00, 0.60 and 0.50. A minimum changes nothing but amounts, and a tenant
that none covers has nothing put off.

A tenant's last row has all that it owes, even if that's less than its minimum, so that its amounts
still add up to the price of its total. With `minimum 50`, 0.20 and 0.20 become 0.00 and 0.40.
A minimum therefore does nothing without a `period`, since each tenant's one row is then its last.

## What's proved

A workload that stops in the middle of a line is never read, and so never billed. A run is refused
for the clock before it begins just if some process's start, `work` and `sleep` pass the last cycle.

The rest hold of every run that gets as far as a statement or invoices. They begin with the workload
as it was parsed, and end before the numbers become text.

When threads take many identical turns, the kernel charges those turns together, and may do that
later, so that the ledger's clock is behind for a while. For those turns, it's only tested who pays
for the switches. What's proved about periods goes by the ledger's clock, and it's only tested that
this puts each cycle in the right one.

The kernel, against what [src/demand.stet](src/demand.stet) works out from the workload alone:

- A tenant's "own work" and "in servers" are exactly the cycles of its processes, its ports'
  requests and all the requests that those lead to. That's so through any number of servers, whoever
  else is running, and whether or not the requester has exited.
- Over a whole run, a tenant's contributions to flushes are exactly the pages that its work wrote.
  Its contributions to interrupts are exactly those pages, its reads and its ports' packets.
- No cycles are still held, waiting for an owner, when the statement is made.

Who pays for a context switch, though when one is needed is only tested:

- No tenant is charged directly for a switch back to a thread that's marked as stopped by the timer.
  That tenants don't pay for it later, as part of an interrupt or a flush, is only tested.
- Any other switch to a process or a server goes in the "switches" of the tenant whose work it starts
  or resumes, and no other tenant pays. Any other to the driver or the flusher is held with its batch.

The limit on floods:

- After each thing that the kernel does, its count of what's unfinished is exactly the packets,
  requests and flushes in its queues and on the disk, and is within the limit.

The ledger, whose clock no other code can move. It keeps a batch's cycles in a *hold*,
and then *settles* the hold by dividing them among the contributors:

- Every busy cycle is in exactly one account or hold, and on the bill of the process that the kernel
  named when it was spent.
- Only spending and settling move cycles, and neither touches any hold but its own.
- Settling a batch charges exactly the cycles that were held for it. Each tenant is less than one
  cycle from its exact share of that batch, so one that contributed nothing pays nothing. Rounding
  can still add up over many batches.
- Only settling adds to a tenant's "interrupts" and "flushes".
- A tag never changes tenant. Cycles spent under it go to that tenant alone, whether or not its
  requester has exited. Cycles spent under a hold are charged to nobody until it's settled.
- Changing tags changes one field, and allocates nothing.

The statement:

- Tenant charges plus declared overhead equal the busy cycles exactly, and so does the bill by
  process. So do the payers' rows in "The two bills compared", for each bill.
- There's none for a workload that declares no tenant.
- A tenant's five columns add up to its total, and "after exit" is at most that.

The invoices, for periods of any length. Finding each tenant's price and minimum is only tested.

- A tenant's rows add up, in every column, to its account at the end of that run, which is what a
  statement prints.
- Its amounts add up to the price of its total, rounded down once, whatever its minimum.
- By any close, it's never been invoiced for more than the price of the cycles in its rows so far,
  rounded down once. Any of that price that's put off is less than its minimum.
- At each close, it's invoiced for nothing if it owes less than its minimum and has more cycles to
  come, and otherwise for all that it owes. So its amounts depend only on its own cycles, price and
  minimum.
- A period's tenant totals, overhead and held at close add up to its busy cycles plus what was held
  at the close before. Nothing is held at the last close.
- A cycle that's charged directly to a tenant is in its row for the period in which it's spent. A
  held cycle is in no tenant's row until it's settled, and then never in a period that closed before
  that.

## What's checked on every run

That no process, request, packet or dirty page is still waiting when the run ends. If one were, the
command would panic and print no statement. The kernel's first two rules rely on this check, with or
without `--invoices`. It also checks that no turn is left uncharged then.

## What's only tested

On random workloads, every name and number in the printed statement and invoices is compared with
that of a plain kernel, which shares no code with the real one or with the parser. That and the
examples test:

- Reading a workload, including who owns each process, port and request, and printing the results.
- Which batch each page, read or packet is in, and what each flush and interrupt costs.
- That all of that cost is held for its owners, and none of it is booked as overhead.
- The order of turns, and the amount of overhead.
- When a switch is needed, which threads are marked as stopped by the timer, and that a switch back
  to one of those is overhead.
- Who pays for the switches in a run of identical turns, and that nothing but a switch adds to
  "switches".
- In the bill by process, which process is on the processor, and which tenant it's billed to.
- Who gets the cycles left over from rounding, and the amount of "after exit".
- That the limit on floods is 10,000,000, that a run within it isn't refused, and when each packet,
  request and flush begins and ends.
- That periods, prices, minimums and `--invoices` don't change the run, and that periods are as long
  as declared.
- That a workload has the same rows and cycles without its minimums, and that changing one tenant's
  leaves the others' amounts as they were.
- That identical turns, which are charged together and out of order, are all charged before the next
  close, and before their requester exits.
- Each period's overhead and busy cycles, which rows are printed and in what order, and that a batch
  isn't invoiced in a later period than its own.
- That invoices are refused just for a missing price, too many rows or too large an amount, and that
  the run stops early for its rows.
- That the time for many long jobs grows about as their number does.
- That memory follows what's waiting, and keeps to the figures below.
- That a valid workload runs to its end, without a panic, unless it passes one of the limits.

That changing tags takes constant time is tested with 200,000 tags in the ledger, and by counting the
built program's instructions: a call and a read may take at most a tenth more with 5,000 tenants
than with 10. That count needs valgrind, and is skipped without it.

## Time and memory

It simulates about ten million calls to a server a second. A run's time grows with the number of
steps and packets, counting each repeat, but a step can be as long as you like, however many are
under way. 100,000 jobs of different lengths take a fifth of a second, and a month of work by 1,000
processes, with a packet a second, takes three seconds.

Memory grows with the size of the workload, and with the most packets, requests and flushes that wait
at once, however many have finished. At the limit, packets and requests take from 200 MB, for one
burst of stray packets, to about 1.1 GB, and less than 1.3 GB. Flushes take up to 1.7 GB, if all ten
million are on the disk at once. On top of those figures, a flush takes 16 bytes for each further
process or port that wrote to it, and a server that has had a queue takes up to 4 KB.
[slow/memory.sh](slow/memory.sh) measures the resident memory of the worst floods that are known.

A million rows of invoices take about 90 MB and a fifth of a second for one tenant, and 800 MB and
two seconds for a million tenants. Idle periods cost nothing. Each close takes about a tenth of a
microsecond for each thread that's taking turns then. So 1,000 processes that all compute through a
year of hourly periods take under a second, and through 250,000 periods, up to half a minute.
