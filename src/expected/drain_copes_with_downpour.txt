READY: no hollows, enough headroom, and no runoff on the guests.
The poles work at their first heights.
The tables are for downpour.

Conditions (m)
condition  spare  verdict
usual      1.100  ready
downpour   1.045  ready

Anchors (m, N)
anchor  kind  height  was  pull   east  north    up
nw      wall   3.400       7662   5814  -4950  -624
ne      wall   3.400       8282  -6095  -5600  -292
sw      pole   3.100       7710   5676   5200   431
se      pole   3.400       7621  -5395   5350  -585

Headroom (m)
under          lowest  needed  at
all the cloth   3.045   2.000  a

Drip points (m, m²)
at      x      y  height  nodes   area  lands
a   1.229  2.000   3.045      6  21.41  clear of the guests

Cords (m, N)
from   to  length  tension
nw     ne   5.204     5204
ne     se   4.305     4305
se     sw   5.009     5009
sw     nw   4.111     4111
nw     a    2.459     1230
a      b    2.584     1292
b      ne   2.618     1309
sw     a    2.348     1292
se     b    2.430     1216
total      31.067

Nodes (m)
node      x      y  height  drains to
nw    0.000  4.100   3.400  drip point a
ne    5.200  4.300   3.400  drip point a
sw    0.000  0.000   3.100  drip point a
se    5.000  0.000   3.400  drip point a
a     1.229  2.000   3.045  drip point a
b     3.810  2.100   3.116  drip point a
