READY: no hollows, enough headroom, and no runoff on the guests.
At the poles' first heights, water would pool.
The best of all 4 choices of heights changes 1 pole.

Anchors (m, N)
anchor  kind  height    was  pull   east  north     up
sw      pole   4.000  3.000  4472   3000   3000  -1415
se      pole   3.000         4283  -3000   3000    585
ne      wall   3.000         4243  -3000  -3000     85
nw      wall   3.000         4283   3000  -3000    585

Headroom (m)
under          lowest  needed  at
family          3.000   2.400  se  reaches the cloth's edge
all the cloth   3.000   2.000  se

Drip points (m, m²)
at      x      y  height  nodes   area  lands
se  4.000  0.000   3.000      3  10.67  clear of the guests
ne  4.000  4.000   3.000      1   2.67  clear of the guests
nw  0.000  4.000   3.000      1   2.67  clear of the guests

Cords (m, N)
from   to  length  tension
sw     se   4.123     2062
se     ne   4.000     2000
ne     nw   4.000     2000
nw     sw   4.123     2062
sw     k    2.933     1467
k      ne   2.837     1419
se     k    2.837     1419
k      nw   2.837     1419
total      27.691

Nodes (m)
node      x      y  height  drains to
sw    0.000  0.000   4.000  drip point se
se    4.000  0.000   3.000  drip point se
ne    4.000  4.000   3.000  drip point ne
nw    0.000  4.000   3.000  drip point nw
k     2.000  2.000   3.223  drip point se
