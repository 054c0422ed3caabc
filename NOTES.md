# Notes

## Open questions
None.

## Rules that must always hold
1. Tenant charges plus declared overhead equal the machine's busy cycles exactly.
2. A batch is split in proportion to contributions, with no cycle lost to rounding. No tenant is a whole cycle away from its exact share of that batch.
3. Work that finishes after its requester exits is still charged to that requester's tenant.
4. I pay for the work that my requests cause, however many servers they pass through, and never for another tenant's.
5. Interrupt time is charged to nobody until its owner is identified, and none is still held when the statement is printed.
6. Changing tags takes constant time.
7. The bill by process covers the same busy cycles, so the two bills can be compared.
8. I pay for the switches that start or resume my work, never for another tenant's, and never for a switch back after the timer ended my turn.
9. My "own work" and "in servers" are exactly what my workload asks for, whoever else is running.
10. However long the periods are, my rows add up to my line of the statement in every column, and my amounts add up to the price of my total, rounded down once.
11. A period's tenant totals, overhead and held at close add up to its busy cycles plus what was held at the close before. Nothing is held at the last close.
12. I'm never invoiced for a cycle before it has been spent and identified as mine.
13. A minimum changes only amounts. The rows, and the cycles in them, are the same without it.
14. By any close, I've been invoiced no more than I would have been with no minimum.
15. Another tenant's minimum never changes my amounts.
16. I'm never billed from a workload that stops in the middle of a line.
17. The memory for packets, requests and flushes follows the most that wait at once, however many have finished.

## Other rules
- The machine has one processor.
- Timer interrupts are overhead, and so are stray packets, which are those for a port that no tenant owns.
- A switch back to a thread whose last turn was ended by the timer is overhead. That's so for a server, the driver and the flusher too, even if the timer stopped it between two jobs.
- Any other switch is paid for by the work that it starts or resumes, even if it follows a timer interrupt, and even if that work only has to exit or reply. In a server, that's the request that it begins or resumes, and not those queued behind it.
- Such a switch to the driver or the flusher is added to the batch that it starts on, before that's split. So it shows under "interrupts", "flushes" or "stray packets", and not under "switches".
- A tenant's contribution to a flush is the pages that it wrote, and to a network interrupt, its number of packets.
- The cycles that rounding leaves over go to the largest remainders, and in a tie, to the first contributor. Nothing is carried between batches, so the same tenant can pay that one cycle in each of many equal batches.
- A run goes on until every request, flush and interrupt is finished. The same workload always gives the same statement.
- "After exit" is the part of a tenant's total that was charged after the process that caused it had exited. Held time counts when it's settled. In a batch, it's the exited processes' part of the tenant's share, rounded down. Work from a port is never after exit.
- Threads take turns in the order they became ready. The driver and the flusher have no priority, so interrupt time can be held for many turns.
- A thread that's alone runs with no timer interrupts, but uses up its turn, so it may be preempted as soon as another is ready. Going back to the thread that ran last costs no switch.
- Interrupts and switches can't be interrupted. Each disk request has its own interrupt, and those come first. One network interrupt reports all the packets that are waiting.
- A flush's writers also pay for the interrupt that ends it, by the same pages.
- The disk takes the same time for every request, and has no queue.
- Replies, and starting a read or a write, cost no cycles. Nor does passing a packet to its server, beyond `identify`.
- In the bill by process, `[kernel]` has the context switches, and the interrupts that came while no thread was on the processor.
- A workload's line ends with LF, CR LF or CR. A last line with none is reported after the mistakes in earlier lines, and before any other in that line. A workload that's empty, or only a byte order mark, has no last line, and is refused for having no tenant.
- Names have ASCII letters, digits, `_` and `-`. A server and a process can't share one. A setting can be set once, and a port, from 1 to 65,535, has one owner.
- A run that would pass cycle 2^63 - 1, or put more pages than that in one flush, is refused and prints no statement.
- No packet is ever dropped. A run is refused as soon as more than 10,000,000 packets, requests and flushes are unfinished at once. Processes, reads and dirty pages don't count.
- A packet counts from its arrival until the driver has identified it, and then its request takes its place. The driver identifies an interrupt's packets together, once it has spent the time for all of them.
- A request counts until its server has finished it. A flush counts from its batch's closing until the driver has identified the interrupt that ends it. It counts once, however many writers it has.
- A workload that declares no tenant is refused before it's run, so that's the message even if it would also flood or overflow. A mistake in a line is reported first. A tenant with no work gets its zeros.
- Periods, prices and minimums change neither the run nor the statement. A close forces no flush, ends no turn and splits no batch.
- Cycles that aren't held belong to the period in which they're spent. A step, switch or timer interrupt that crosses a close is divided there.
- All of a batch's held cycles, including stray packets' shares, belong to the period in which it's settled. That's when the flusher finishes it, or the driver has identified it. One that's settled exactly at a close belongs to the period that's closing.
- In the invoices, "after exit" goes with the cycles that it describes.
- A tenant whose share of a batch is 0 cycles gets no row for that. A run with no busy cycle prints only the heading.
- The general price covers tenants declared above and below it. A tenant's own price comes after that tenant's declaration. The same goes for minimums. Like any declaration, `period`, `price` and `minimum` end the process or server above them.
- A row at which a tenant owes less than its minimum has the amount 0.00, and any other has all that it owes. Its last row always has all that it owes, even if other tenants' rows go on.
- A tenant's name is printed exactly as it was declared, even `007` or `-A1`.
- Mistakes in lines are reported first, then "no tenant", then with `--invoices` the first tenant with no price, and then a process that can't fit on the clock by itself, all before the run. A run that passes several limits may get any of their messages.
- A run is refused for its rows as soon as it's known to need too many, and for an amount once it has ended.
