# Notes

## Open questions
None.

## Rules that must always hold
"I" is a tenant.

1. Tenant charges plus declared overhead equal the machine's busy cycles exactly. So does the bill by process, so the two bills can be compared.
2. A batch is split in proportion to contributions, with no cycle lost to rounding. No tenant is a whole cycle away from its exact share of that batch.
3. My "own work" and "in servers" are exactly what my workload asks for, and never another tenant's work. That's so however many servers my requests pass through, and whoever else is running.
4. Work that finishes after its requester exits is still charged to that requester's tenant.
5. Interrupt time is charged to nobody until its owner is identified, and I'm never invoiced for a cycle before it has been spent and identified as mine. Nothing is still held when the statement is printed, or at the last close.
6. Changing tags takes constant time.
7. I pay for the switches that start or resume my work, never for another tenant's, and never for a switch back after the timer ended my turn.
8. However long the periods are, my rows add up to my line of the statement in every column, and my amounts add up to the price of my total, rounded down once.
9. A period's tenant totals, overhead and held at close add up to its busy cycles plus what was held at the close before.
10. A minimum changes only the amounts of the tenants that it covers, and no row or cycle. By any close, I've been invoiced no more than I would have been with no minimum.
11. I'm never billed from a workload that stops in the middle of a line.
12. The memory for packets, requests and flushes follows the most that wait at once, however many have finished.

## Other rules

### Reading a workload
- A line ends with LF, CR LF or CR, and nothing else. A byte order mark is skipped at the start of a workload.
- Names have ASCII letters, digits, `_` and `-`. A server and a process can't share one. A setting can be set once, and a port, from 1 to 65,535, has one owner.
- Every declaration but `on` ends the process or server above it.
- A general price or minimum covers tenants declared above and below it.

### The machine
- A run goes on until every request, flush and interrupt is finished, and the same workload always gives the same statement.
- Threads take turns in the order they became ready. The driver and the flusher have no priority, so interrupt time can be held for many turns.
- A thread that's alone runs with no timer interrupts, but uses up its turn, so it may be preempted as soon as another is ready. Going back to the thread that ran last costs no switch.
- Interrupts and switches can't be interrupted. Each disk request has its own interrupt, and those come first. One network interrupt reports all the packets that are waiting.
- The disk takes the same time for every request, and has no queue.
- Replies, and starting a read or a write, cost no cycles. Nor does passing a packet to its server, beyond `identify`.

### Who pays
- A switch back to any thread whose last turn was ended by the timer is overhead, even if the timer stopped it between two jobs. Any other is paid for by the work that it starts or resumes, even if it follows a timer interrupt, and even if that work only has to exit or reply. In a server, that's one request, and not those queued behind it. In the driver or the flusher, it's the batch, so the switch shows under "interrupts", "flushes" or "stray packets".
- A tenant's contribution to a network interrupt is its number of packets. A flush's writers also pay for the interrupt that ends it, by the same pages.
- The cycles that rounding leaves over go to the largest remainders, and in a tie, to the first contributor. Nothing is carried between batches, so the same tenant can pay that one cycle in each of many equal batches.
- Held time counts as "after exit" or not when it's settled. In a batch, that's the exited processes' part of the tenant's share, rounded down. Work from a port is never after exit.
- In the bill by process, `[kernel]` has the context switches, and the interrupts that came while no thread was on the processor.

### Invoices
- A step, switch or timer interrupt that crosses a close is divided there, unless its cycles are held. "After exit" goes with the cycles that it describes.
- A batch is settled, with any stray packets' shares, when the flusher finishes it or the driver has identified it. One that's settled exactly at a close belongs to the period that's closing.
- A tenant whose share of a batch is 0 cycles gets no row for that. A run with no busy cycle prints only the heading.

### Refusals
- Mistakes in lines are reported first, then "no tenant", then with `--invoices` the first tenant with no price, and then a process that can't fit on the clock by itself, all before the run. A run that passes several limits may get any of their messages.
- A last line with no ending is reported after the mistakes in earlier lines, and before any other in that line. A workload that's empty, or only a byte order mark, has no last line, and is refused for having no tenant. A tenant with no work isn't refused, and gets its zeros.
- A run is refused as soon as it passes the limit on floods, or is known to need too many rows. It's refused for an amount once it has ended.
- Toward the limit on floods, a packet counts from its arrival until the driver has identified it, and then its request takes its place. The driver identifies an interrupt's packets together, once it has spent the time for all of them.
- A request counts until its server has finished it. A flush counts once, however many writers it has, from its batch's closing until the driver has identified the interrupt that ends it. Processes, reads and dirty pages don't count.
