# Who Caused the Work

`whocaused` runs tenants' workloads on a simulated kernel with shared servers. A billing tag goes
along with each request, so the time spent in servers, interrupts and background flushes is charged
to the tenant that caused it. The statement compares those charges with a simple bill by process.

    stet build -o tmp/whocaused
    tmp/whocaused examples/shared_host.txt

With no file, it reads standard input. This is the end of
[that example's statement](examples/shared_host.out):

    The two bills compared
    payer                by cause  by process   difference
    shop               18,614,882           0   18,614,882
    analytics          28,882,518   2,628,500   26,254,018
    miner              30,000,000  30,397,500     -397,500
    declared overhead   7,119,500           0    7,119,500
    billed to nobody            0  51,590,900  -51,590,900
    busy cycles        84,616,900  84,616,900            0

    The machine was busy for 84,616,900 cycles, and idle for 156,254,600.
    The bill by process leaves 61.0% of the busy cycles billed to nobody.

The exit code is 1 for a mistake in the workload or one that overflows the clock, 2 for a wrong
option or a file that can't be read, and 3 if the output couldn't be written.

## Writing a workload

    tenant shop

    server db
      on insert
        work 9_000
        write 4

    process import of shop repeat 100
      send db.insert

Declare each name before you use it. A server can only ask servers above it. Times are in cycles,
`#` begins a comment, and indentation is ignored.

| Declaration | Meaning |
|-|-|
| `tenant NAME` | Someone to bill |
| `server NAME` | A shared server, which handles one request at a time, in order |
| `on REQUEST` | A request that the server above handles. Its steps follow |
| `process NAME of TENANT [at TIME] [repeat COUNT]` | A tenant's program. Its steps follow, and then it exits |
| `port PORT of TENANT to SERVER.REQUEST` | Each packet for this port becomes the tenant's request |
| `packets COUNT to PORT [at TIME] [every CYCLES]` | Packets from outside. Without `every`, they come at once |
| `set SETTING CYCLES` | Changes a setting for the whole run |

| Step | Meaning |
|-|-|
| `work CYCLES` | Uses the processor |
| `sleep CYCLES` | Waits |
| `call SERVER.REQUEST` | Sends a request, and waits until it's done |
| `send SERVER.REQUEST` | Sends a request, and goes on |
| `read` | Waits for a page from the disk |
| `write PAGES` | Leaves dirty pages for the flusher, and goes on |

| Setting | Default | What it is | Who pays |
|-|-:|-|-|
| `message` | 300 | Sending a request | The sender's tag |
| `interrupt` | 2,000 | A disk or network interrupt's handler | Held, and then its owners |
| `identify` | 800 | The driver finding the owner of a packet or a disk request | The same |
| `flush` | 20,000 | Flushing a batch of any size | The writers, by pages |
| `flush_page` | 400 | Flushing each page in it | The same |
| `switch` | 1,500 | A context switch | Overhead |
| `timer` | 500 | The interrupt that ends a thread's turn | Overhead |
| `quantum` | 100,000 | The length of a turn, if another thread is ready | |
| `disk_delay` | 200,000 | How long the disk takes | |
| `flush_delay` | 1,000,000 | From a batch's first write until it's closed | |

The bill by process gives each cycle to whichever process was on the processor, even if it was only
being interrupted. Servers and the kernel's threads belong to no tenant, so their time is billed to
nobody. [NOTES.md](NOTES.md) has the finer rules.

## What's proved

These are about the ledger (src/ledger.stet), which is the only code that can move the clock.

- Every busy cycle is in exactly one account or hold. In a statement, tenant charges plus declared
  overhead equal the busy cycles exactly, and so does the bill by process.
- Settling a batch charges exactly the cycles that were held for it. Each tenant is less than one
  cycle from its exact share, so one that contributed nothing pays nothing.
- A tag's container never changes tenant. Cycles spent under it go to that tenant alone, whether or
  not its requester has exited. Cycles spent under a hold are charged to nobody until it's settled.
- Changing tags changes one field, and allocates nothing.

That no hold is still open at the end is checked on every run.

## What's only tested

- That the kernel gives the ledger the right tags and contributors. Both bills are compared, to the
  cycle, with those of a plain kernel that shares none of its code, on random workloads.
- That changing tags takes constant time, with 200,000 tags.
- Who gets the cycles left over from rounding, how a tenant's total is divided among the columns,
  reading a workload, and printing the statement.

It simulates about ten million calls to a server a second. Memory grows with the number of processes
and with the requests and packets that are waiting, whose queues have no limit.
