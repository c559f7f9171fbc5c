READY: no hollows, enough headroom, and no runoff on the guests.
At the poles' first heights, water would pool.
The best of all 9 choices of heights changes 1 pole.
The tables are for usual.

Conditions (m)
condition  spare  verdict
usual      0.500  ready
downpour   0.500  ready
day-five   0.500  ready

Anchors (m, N)
anchor  kind  height    was  pull   east  north    up
nw      wall   3.400         7649   5814  -4950  -443
ne      wall   3.400         8304  -6095  -5600  -668
sw      pole   3.100         7699   5676   5200   113
se      pole   2.900  3.400  7638  -5395   5350   784

Headroom (m)
under          lowest  needed  at
guests          2.900   2.400  se  covered
all the cloth   2.900   2.000  se

Drip points (m, m²)
at      x      y  height  nodes   area  lands
se  5.000  0.000   2.900      3  10.83  clear of the guests
sw  0.000  0.000   3.100      3  10.58  clear of the guests

Cords (m, N)
from   to  length  tension
nw     ne   5.204     5204
ne     se   4.334     4334
se     sw   5.004     5004
sw     nw   4.111     4111
nw     a    2.444     1222
a      b    2.583     1292
b      ne   2.617     1309
sw     a    2.349     1292
se     b    2.424     1213
total      31.069

Nodes (m)
node      x      y  height  drains to
nw    0.000  4.100   3.400  drip point sw
ne    5.200  4.300   3.400  drip point se
sw    0.000  0.000   3.100  drip point sw
se    5.000  0.000   2.900  drip point se
a     1.229  2.000   3.173  drip point sw
b     3.810  2.100   3.124  drip point se
