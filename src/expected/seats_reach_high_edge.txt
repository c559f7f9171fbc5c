READY: no hollows, enough headroom, and no runoff on the guests.
The poles work at their first heights.

Anchors (m, N)
anchor  kind  height  was   pull   east  north     up
sw      pole   2.700        9994   7000   7000   1373
se      pole   2.600       10793  -7500   7500   1997
ne      wall   3.600       10058  -7000  -7000  -1777
nw      wall   3.600       10750   7500  -7500  -1753

Headroom (m)
under          lowest  needed  at
family          2.600   2.400  se  reaches the cloth's edge
all the cloth   2.600   2.000  se

Drip points (m, m²)
at      x      y  height  nodes   area  lands
se  4.000  0.000   2.600      3  10.67  clear of the guests
sw  0.000  0.000   2.700      2   5.33  clear of the guests

Cords (m, N)
from   to  length  tension
sw     k    2.856     1429
k      ne   2.873     1437
se     k    2.872     2155
k      nw   2.873     2155
sw     se   4.001     6002
se     ne   4.123     6185
ne     nw   4.000     6000
nw     sw   4.100     6150
total      27.698

Nodes (m)
node      x      y  height  drains to
sw    0.000  0.000   2.700  drip point sw
se    4.000  0.000   2.600  drip point se
ne    4.000  4.000   3.600  drip point se
nw    0.000  4.000   3.600  drip point sw
k     2.000  2.000   3.098  drip point se
