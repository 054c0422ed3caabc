# Notes

## Open questions
SPEC.md is a short brief. These are the choices that most affect a bill.

- **What is declared overhead?** Context switches, timer interrupts, and packets for a port that no tenant owns. A switch depends on who else is running, so it isn't charged to a tenant.
- **What is a contribution?** In a flush, the pages that a tenant wrote. In a network interrupt, its number of packets.
- **Who gets the cycles that rounding leaves over?** The tenants with the largest remainders, and in a tie, the one that contributed first. Nothing is carried between batches, so the same tenant can pay that one cycle in each of many equal batches.
- **How many processors has the machine?** One.

## Rules that must always hold
1. Tenant charges plus declared overhead equal the machine's busy cycles exactly.
2. A batch is split in proportion to contributions, with no cycle lost to rounding. No tenant is a whole cycle away from its exact share.
3. Work that finishes after its requester exits is still charged to that requester's tenant.
4. I pay for the work that my requests cause, however many servers they pass through, and never for another tenant's.
5. Interrupt time is charged to nobody until its owner is identified, and none is still held when the statement is printed.
6. Changing tags takes constant time.
7. The bill by process covers the same busy cycles, so the two bills can be compared.
