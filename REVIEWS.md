# Reviews

## 2027-01-07

Tried: odd encodings and line endings; links, pipes, slow input and lost output; the ends of the
clock and the page count; 500,000 tenants, 65,535 ports and a chain of 300,000 servers; packet
floods; five minutes of generated tests; and four planted mistakes, to see what the claims permit.
No run panicked or ended with work waiting.

### Bugs, both fixed

1. **Work went unbilled, with no warning.** `work 5 # c<CR>work 7` billed 5 cycles, and should bill
   12, since a comment ends with its line. A file with only CR endings and a comment at its top gave
   a statement of zeros.
2. **Long work by two tenants took minutes.** Two processes with `work 10_800_000_000_000`, an hour
   each at 3 GHz, took 4 s, so a month would have taken 45 minutes. A month now takes 10 ms.

### What the claims permit

Each of these mistakes passed every proof.

- Booking an interrupt's handler as overhead, never noting an exit, or leaving a tenant's process
  out of its bill by process. Tests catch all three, and README.md says that they're only tested.
- Refusing a run that fits on the clock. No test caught that at large times, and now one does.

### For the owner to decide

SPEC.md doesn't settle these, so they're unchanged.

1. **Should a tenant pay for the context switches that it causes?** A tenant alone on the machine
   makes a million calls of `work 700`. It pays 1 billion cycles, and 3 billion are overhead. Two of
   its processes that repeat `sleep 0` keep the machine fully busy, and it pays nothing. A switch
   could instead be charged to the tag of the work that it starts.
2. **Should rounding be carried between batches?** With the default costs, three tenants with equal
   packets in 100,000 interrupts pay 146,700,000, 146,700,000 and 146,600,000. With `interrupt 1`
   and `identify 0`, two such tenants pay 100,000 and 0. Giving each spare cycle to the tenant that
   has underpaid most would even that out.
3. **Should a flood be dropped or refused?** `packets 100_000_000 to 23` takes 2.3 GB, and 30 million
   packets `every 2000` take 2.9 GB. A flood too large for the clock keeps taking memory, and never
   gets as far as being refused. A queue limit would need a rule for who pays for what's dropped.
4. **Should an empty workload be refused?** If the program that pipes a workload in fails before it
   prints anything, the statement is all zeros, and the exit code is 0.
