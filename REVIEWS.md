# Reviews

## 2027-01-07

Tried: odd encodings and line endings; links, pipes, slow input and lost output; the ends of the
clock and the page count; 500,000 tenants, 65,535 ports and a chain of 300,000 servers; packet
floods; five minutes of generated tests; and four planted mistakes, to see what the claims permit.
No run panicked or ended with work waiting.

### Bugs, both fixed

1. **Work went unbilled, with no warning.** `work 5 # c<CR>work 7` billed 5 cycles, and should bill
   12, since a comment ends with its line. A file with only CR endings and a comment at its top gave
   a statement of zeros.
2. **Long work by two tenants took minutes.** Two processes with `work 10_800_000_000_000`, an hour
   each at 3 GHz, took 4 s, so a month would have taken 45 minutes. A month now takes 10 ms.

### What the claims permit

Each of these mistakes passed every proof.

- Booking an interrupt's handler as overhead, never noting an exit, or leaving a tenant's process
  out of its bill by process. Tests catch all three, and README.md says that they're only tested.
- Refusing a run that fits on the clock. No test caught that at large times, and now one does.

### For the owner to decide

SPEC.md doesn't settle these, so they're unchanged.

1. **Should a tenant pay for the context switches that it causes?** A tenant alone on the machine
   makes a million calls of `work 700`. It pays 1 billion cycles, and 3 billion are overhead. Two of
   its processes that repeat `sleep 0` keep the machine fully busy, and it pays nothing. A switch
   could instead be charged to the tag of the work that it starts.
2. **Should rounding be carried between batches?** With the default costs, three tenants with equal
   packets in 100,000 interrupts pay 146,700,000, 146,700,000 and 146,600,000. With `interrupt 1`
   and `identify 0`, two such tenants pay 100,000 and 0. Giving each spare cycle to the tenant that
   has underpaid most would even that out.
3. **Should a flood be dropped or refused?** `packets 100_000_000 to 23` takes 2.3 GB, and 30 million
   packets `every 2000` take 2.9 GB. A flood too large for the clock keeps taking memory, and never
   gets as far as being refused. A queue limit would need a rule for who pays for what's dropped.
4. **Should an empty workload be refused?** If the program that pipes a workload in fails before it
   prints anything, the statement is all zeros, and the exit code is 0.

## 2027-01-07, after invoices and minimums

Tried: 10,000 random workloads against a separate model with exact integers, with periods from 1
cycle, prices and minimums up to 2^63 - 1, and names such as `007` and `for`; owing exactly the
minimum; malformed minimums; the clock's last cycle; both sides of the limits on rows and floods; a
file that's doubled, cut short, linked or in UTF-16; the program's own output as input; lost output;
many long jobs at once; and three planted mistakes. No run panicked, and none differed from the model.

### Bug, since fixed

1. **Many processes with long work take minutes.** README.md says that a run's time grows with its
   steps and packets, "but a step can be as long as you like". So each of these should take seconds
   at most. Neither has a period or uses `--invoices`.

   100,000 jobs of one step each, from 1 ms to 100 s at 3 GHz, took **341 s**. If each has
   `work 150_000_000_000`, which is as much in all, they take 0.13 s. The first 10,000 jobs took
   2.6 s, 20,000 took 11 s, and 50,000 took 77 s.

       { echo 'tenant a'
         for i in $(seq 100000); do echo "process p$i of a"; echo "work $((i * 3000000))"; done
       } | tmp/main

   A month of work by 1,000 processes, with one packet a second, took **218 s**. Without the packets
   it takes 0.01 s, and with the packets but `work 7_776`, 0.16 s.

       { echo 'tenant a'
         for i in $(seq 1000); do echo "process p$i of a"; echo 'work 7_776_000_000_000'; done
         echo 'packets 2_592_000 to 80 every 3_000_000_000'
       } | tmp/main

### What the claims permit

Each of these mistakes passed every proof. Tests catch all three, and README.md now says, beside
each rule, which part is only tested.

- Adding a switch back to the driver or the flusher, after the timer, to its batch, so that tenants
  pay for it. README.md had called it proved that no tenant does.
- Charging a tenant for a switch when its thread ran last, so that none was needed.
- Letting identical turns that are charged together cross a close, which puts cycles in the wrong
  periods. README.md listed that as only tested, but also called "never invoiced early" proved.

### For the owner to decide

1. **Should a tenant's last row be invoiced below its minimum?** This is NOTES.md's open question.
   The ticket says that such a row is 0.00, with no exception. With `minimum 50`, amounts of 0.20,
   0.20, 0.20 and 0.01 become 0.00, 0.00, 0.60 and 0.01. With no `period`, every row is a last row,
   so a minimum does nothing at all: a team that bills each month as one run still sends invoices
   for 0.03.
2. **Should a tenant's "switches" depend on who else is running?** A process with `sleep 10_000` and
   `repeat 1000` pays 1,500 cycles when it's alone. Add `packets 2000 to 9 every 8000`, for a port
   that nobody owns, and it pays 1,501,500. Another tenant's process that does the same as it has
   that effect too. Rule 8 allows it, but a stranger can raise a bill a thousandfold.
3. **Should rounding be carried between batches, now that it's money?** The first review's two equal
   tenants, with `interrupt 1`, `identify 0`, `switch 0` and `price 1 per 1`, are invoiced 1000.00 and
   nothing. It's less than a cycle for each batch, so it matters little at real prices.
4. **Should a workload that may be cut short be refused?** `head -c -30 examples/shared_flush.txt`
   ends in `work 10_00`, with no line ending. It's invoiced with exit code 0: Ann pays 2.85 in place
   of 1.37, and Bob 0.37 in place of 4.40. The format has no mark for its end.

## 2027-01-07, a third look

Tried: memory, against README.md's figures; options, file names and odd numbers; closed and
non-blocking streams, and a reader that stalls for a minute; files of 3 million `packets` lines, 5
million steps, a million requests, a million readers, and 500,000 prices and minimums; and the 24
given cases.

In place of a model, which could share the code's reading of the rules, each of 3,000 random
workloads was compared with five variants of itself: work cut into steps of at most one turn, a start
10^15 periods later, periods three times as long, an idle tenant and server added, and the tenants
declared in reverse. No wrong bill was found. The last review's bug is still there: its first 20,000
jobs took 14 s.

### Bugs, since fixed

README.md says that memory grows with the processes and with what's waiting, and that at the limit of
10,000,000, what's waiting takes up to "about 1.3 GB". Both of these break that.

1. **Bursts that are long finished add up, until memory runs out.** Here 200 servers each get one
   burst of a million packets. A burst takes 1.5 billion cycles and they're 10 billion apart, so at
   most a tenth of the limit is ever waiting. It should take about what one burst does, which is
   83 MB. It took **11.8 GB**. With 10 servers it took 0.6 GB, and with 50, 3.0 GB.

       { echo 'tenant a'
         for i in $(seq 200); do
           printf "server s$i\non get\nwork 700\nport $i of a to s$i.get\n"
           echo "packets 1_000_000 to $i at ${i}0_000_000_000"
         done
       } | tmp/main

   Given 4 GB, by `ulimit -d 4000000`, it stopped with "The program ran out of memory", a stack trace,
   exit code 102 and no statement. With every burst sent to port 1, the charges are the same, and it
   takes 86 MB, with or without that `ulimit`.

2. **A flood within the limit takes up to 3.2 GB.** Each of these should take about 1.3 GB at most, and
   the second another 0.16 GB for its flushes' writers. The first, with one server and the default
   settings, took **2.3 GB**, against 1.35 GB with `work 700`.

       tenant a
       server s
       on get
       work 9_000
       port 80 of a to s.get
       packets 10_000_000 to 80 every 2000

   The second, whose settings are far-fetched, took **3.2 GB**.

       tenant a
       set flush 1000
       set flush_delay 0
       set disk_delay 1_000_000_000_000_000
       process p of a repeat 10_000_000
       write 1

### For the owner to decide

README.md or NOTES.md allows each of these.

1. **Should the limit on floods count a flush's writers?** If the flusher falls behind, memory can run
   out long before the run is refused. With the default settings, 1,000 processes that repeat
   `write 10` and `sleep 1_000_000` take 0.23 GB for 20,000 rounds, and 2.3 GB for 200,000.
2. **Should a `repeat` of plain work be as quick as one long step?** `repeat 1_000_000_000` of
   `work 1_000` is under six minutes at 3 GHz, and takes 14 s. At that rate, a month would take 30 hours.
3. **Should a Unicode line separator in a comment be refused?** Some editors show U+2028 as a new
   line, but only LF and CR end one here. So `work 5 # c<U+2028>work 7` bills 5 cycles, with no warning.
4. **Should a byte order mark be allowed after line 1?** Two files that each begin with one are
   refused when they're joined by `cat`. The mark is invisible in the message, which reads
   `line 2: unknown keyword 'tenant'`.
