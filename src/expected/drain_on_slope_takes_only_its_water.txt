READY: no hollows, enough headroom, and no runoff on the guests.
The poles work at their first heights.

Anchors (m, N)
anchor  kind  height  was  pull   east  north     up
nw      wall   3.900       7747   5814  -4950  -1307
ne      wall   4.300       8346  -6095  -5600  -1073
sw      wall   2.500       8351   5676   5200   3237
se      wall   3.900       7673  -5395   5350  -1071

Headroom (m)
under          lowest  needed  at
all the cloth   2.500   2.000  sw

Drip points (m, m²)
at      x      y  height  nodes   area  lands
a   1.229  2.000   3.344      3  12.83  clear of the guests
nw  0.000  4.100   3.900      1   2.93  clear of the guests
se  5.000  0.000   3.900      1   2.87  clear of the guests
sw  0.000  0.000   2.500      1   2.78  clear of the guests

Cords (m, N)
from   to  length  tension
nw     ne   5.219     5220
ne     se   4.323     4324
se     sw   5.192     5193
sw     nw   4.332     4333
nw     a    2.496     1248
a      b    2.625     1313
b      ne   2.647     1324
sw     a    2.495     1373
se     b    2.415     1208
total      31.745

Nodes (m)
node      x      y  height  drains to
nw    0.000  4.100   3.900  drip point nw
ne    5.200  4.300   4.300  drip point a
sw    0.000  0.000   2.500  drip point sw
se    5.000  0.000   3.900  drip point se
a     1.229  2.000   3.344  drip point a
b     3.810  2.100   3.815  drip point a
