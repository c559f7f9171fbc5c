READY: no hollows, enough headroom, and no runoff on the guests.
At the poles' first heights, a limit is exceeded.
The best of all 9 choices of heights changes 1 pole.

Limits (N)
limit  on  allowed  greatest  in
lift   sw        0      -101  usual
lift   se     1246      1246  usual
pull   nw     9000      7650  usual
pull   ne     9000      8326  usual

Anchors (m, N)
anchor  kind  height    was  pull   east  north    up
nw      wall   3.400         7650   5814  -4950  -455
ne      wall   3.400         8326  -6095  -5600  -905
sw      pole   3.100         7698   5676   5200  -101
se      pole   2.700  3.400  7700  -5395   5350  1246

Headroom (m)
under          lowest  needed  at
guests          2.700   2.400  se  covered
all the cloth   2.700   2.000  se

Drip points (m, m²)
at      x      y  height  nodes   area  lands
se  5.000  0.000   2.700      4  15.62  clear of the guests
ne  5.200  4.300   3.400      1   3.01  clear of the guests
sw  0.000  0.000   3.100      1   2.78  clear of the guests

Cords (m, N)
from   to  length  tension
nw     ne   5.204     5204
ne     se   4.361     4362
se     sw   5.016     5016
sw     nw   4.111     4111
nw     a    2.446     1224
a      b    2.585     1293
b      ne   2.626     1313
sw     a    2.348     1292
se     b    2.439     1220
total      31.136

Nodes (m)
node      x      y  height  drains to
nw    0.000  4.100   3.400  drip point se
ne    5.200  4.300   3.400  drip point ne
sw    0.000  0.000   3.100  drip point sw
se    5.000  0.000   2.700  drip point se
a     1.229  2.000   3.149  drip point se
b     3.810  2.100   3.050  drip point se
