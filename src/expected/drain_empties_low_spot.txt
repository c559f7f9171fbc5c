READY: no hollows, enough headroom, and no runoff on the guests.
The poles work at their first heights.

Anchors (m, N)
anchor  kind  height  was  pull   east  north    up
nw      wall   3.400       7643   5850  -4900  -427
ne      wall   3.500       9254  -7350  -5600  -495
sw      wall   3.300       7645   5650   5150    24
se      wall   3.600       8587  -6650   5350  -945
tank    pole   2.600       2984   2500      0  1629

Headroom (m)
under          lowest  needed  at
guests          2.600   2.400  tank  covered
all the cloth   2.600   2.000  tank

Drip points (m, m²)
at        x      y  height  nodes   area  lands
tank  1.300  2.100   2.600      5  21.41  clear of the guests

Cords (m, N)
from   to    length  tension
nw     ne     5.205     5205
ne     se     4.306     4306
se     sw     5.009     5009
sw     nw     4.101     4102
nw     tank   2.516     1258
tank   ne     4.567     2284
sw     tank   2.567     1284
tank   se     4.370     2186
total        32.642

Nodes (m)
node      x      y  height  drains to
nw    0.000  4.100   3.400  drip point tank
ne    5.200  4.300   3.500  drip point tank
sw    0.000  0.000   3.300  drip point tank
se    5.000  0.000   3.600  drip point tank
tank  1.300  2.100   2.600  drip point tank
