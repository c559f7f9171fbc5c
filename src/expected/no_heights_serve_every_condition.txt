NOT READY: water would pool.
None of the available pole heights work. This is the nearest miss, which changes 2 poles.
The tables are for usual.

Conditions (m)
condition  spare  verdict
usual      0.600  water would pool
downpour   0.600  ready
day-five   0.600  ready

Anchors (m, N)
anchor  kind  height    was  pull   east  north    up
nw      wall   3.400         7638   5814  -4950   163
ne      wall   3.400         8293  -6095  -5600  -516
sw      pole   3.600  3.000  7756   5676   5200  -947
se      pole   3.000  3.300  7675  -5395   5350  1086

Headroom (m)
under          lowest  needed  at
guests          3.000   2.400  se  covered
all the cloth   3.000   2.000  se

Cords too level to drain
from  to
nw    a

Drip points (m, m²)
at      x      y  height  nodes   area  lands
se  5.000  0.000   3.000      4  15.47  clear of the guests
ne  5.200  4.300   3.400      1   3.01  clear of the guests
nw  0.000  4.100   3.400      1   2.93  clear of the guests

Cords (m, N)
from   to  length  tension
nw     ne   5.204     5204
ne     se   4.323     4324
se     sw   5.036     5036
sw     nw   4.105     4105
nw     a    2.433     1217
a      b    2.587     1294
b      ne   2.608     1305
sw     a    2.357     1297
se     b    2.425     1213
total      31.078

Nodes (m)
node      x      y  height  drains to
nw    0.000  4.100   3.400  drip point nw
ne    5.200  4.300   3.400  drip point ne
sw    0.000  0.000   3.600  drip point se
se    5.000  0.000   3.000  drip point se
a     1.229  2.000   3.384  drip point se
b     3.810  2.100   3.228  drip point se
