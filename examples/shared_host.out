Charges by cause
tenant       own work  in servers   switches  interrupts    flushes       total  after exit
shop                0  11,760,000  3,972,000   3,805,930  4,413,398  23,951,328           0
analytics   2,600,000  21,600,000    282,000     125,720  4,643,602  29,251,322  23,284,922
miner      30,000,000           0      1,500           0          0  30,001,500           0

Declared overhead
kind               cycles
context switches  783,000
timer interrupts  261,000
stray packets     368,750

Bill by process
process    billed to      cycles
[kernel]   (nobody)    8,233,500
import     analytics   2,628,500
hashes     miner      30,397,500
log        (nobody)    3,608,000
db         (nobody)   24,986,500
web        (nobody)    5,088,000
[driver]   (nobody)      878,400
[flusher]  (nobody)    8,796,500

The two bills compared
payer                by cause  by process   difference
shop               23,951,328           0   23,951,328
analytics          29,251,322   2,628,500   26,622,822
miner              30,001,500  30,397,500     -396,000
declared overhead   1,412,750           0    1,412,750
billed to nobody            0  51,590,900  -51,590,900
busy cycles        84,616,900  84,616,900            0

The machine was busy for 84,616,900 cycles, and idle for 156,254,600.
The bill by process leaves 61.0% of the busy cycles billed to nobody.
