Charges by cause
tenant       own work  in servers  interrupts    flushes       total  after exit
shop                0  11,760,000   2,693,582  4,161,300  18,614,882           0
analytics   2,600,000  21,600,000      83,818  4,598,700  28,882,518  22,965,618
miner      30,000,000           0           0          0  30,000,000           0

Declared overhead
kind                 cycles
context switches  6,595,500
timer interrupts    261,000
stray packets       263,000

Bill by process
process    billed to      cycles
[kernel]   (nobody)    8,233,500
import     analytics   2,628,500
hashes     miner      30,397,500
log        (nobody)    3,608,000
db         (nobody)   24,986,500
web        (nobody)    5,088,000
[driver]   (nobody)      878,400
[flusher]  (nobody)    8,796,500

The two bills compared
payer                by cause  by process   difference
shop               18,614,882           0   18,614,882
analytics          28,882,518   2,628,500   26,254,018
miner              30,000,000  30,397,500     -397,500
declared overhead   7,119,500           0    7,119,500
billed to nobody            0  51,590,900  -51,590,900
busy cycles        84,616,900  84,616,900            0

The machine was busy for 84,616,900 cycles, and idle for 156,254,600.
The bill by process leaves 61.0% of the busy cycles billed to nobody.
