READY: no hollows, enough headroom, and no runoff on the guests.
At the poles' first heights, water would pool.
The best of all 9 choices of heights changes 1 pole.
The tables are for usual.

Conditions (m)
condition  spare  verdict
usual      0.200  ready
downpour   0.200  ready
day-five   0.200  ready

Limits (N)
limit  on  allowed  greatest  in
pull   ne     8300      8282  downpour
lift   se      700      -671  day-five
lift   sw     1850      1811  usual

Anchors (m, N)
anchor  kind  height    was  pull   east  north     up
nw      wall   3.400         7703   5814  -4950  -1012
ne      wall   3.400         8278  -6095  -5600   -107
sw      pole   2.600  3.100  7908   5676   5200   1811
se      pole   3.400         7652  -5395   5350   -906

Headroom (m)
under          lowest  needed  at
guests          2.600   2.400  sw  covered
all the cloth   2.600   2.000  sw

Drip points (m, m²)
at      x      y  height  nodes   area  lands
sw  0.000  0.000   2.600      4  15.62  clear of the guests
nw  0.000  4.100   3.400      1   2.93  clear of the guests
se  5.000  0.000   3.400      1   2.87  clear of the guests

Cords (m, N)
from   to  length  tension
nw     ne   5.204     5204
ne     se   4.305     4305
se     sw   5.064     5064
sw     nw   4.177     4178
nw     a    2.460     1231
a      b    2.591     1296
b      ne   2.607     1304
sw     a    2.387     1314
se     b    2.419     1210
total      31.214

Nodes (m)
node      x      y  height  drains to
nw    0.000  4.100   3.400  drip point nw
ne    5.200  4.300   3.400  drip point sw
sw    0.000  0.000   2.600  drip point sw
se    5.000  0.000   3.400  drip point se
a     1.229  2.000   3.034  drip point sw
b     3.810  2.100   3.245  drip point sw
