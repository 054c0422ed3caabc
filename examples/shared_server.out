Charges by cause
tenant  own work  in servers  switches  interrupts  flushes   total  after exit
ann          900      27,000     3,000       3,225   20,925  55,050      52,650
bob       20,300       9,000     4,500       1,075    6,975  41,850           0

Declared overhead
kind              cycles
context switches       0
timer interrupts       0
stray packets          0

Bill by process
process    billed to  cycles
[kernel]   (nobody)   12,500
import     ann           900
report     bob        20,300
db         (nobody)   36,000
[driver]   (nobody)      800
[flusher]  (nobody)   26,400

The two bills compared
payer              by cause  by process  difference
ann                  55,050         900      54,150
bob                  41,850      20,300      21,550
declared overhead         0           0           0
billed to nobody          0      75,700     -75,700
busy cycles          96,900      96,900           0

The machine was busy for 96,900 cycles, and idle for 1,967,800.
The bill by process leaves 78.1% of the busy cycles billed to nobody.
