NOT READY: water would pool.
None of the available pole heights work. This is the nearest miss, which changes 0 poles.

Anchors (m, N)
anchor  kind  height  was  pull   east  north    up
nw      wall   3.400       7679   5900  -4900  -374
ne      wall   3.500       8295  -6150  -5550  -429
sw      wall   3.300       7682   5700   5150    76
se      wall   3.600       7722  -5450   5400  -880
a       pole   2.710        638   -250      0   587
b       pole   2.700        850    250   -100   806

Headroom (m)
under          lowest  needed  at
all the cloth   2.700   2.000  b

Cords too level to drain
from  to
a     b

Hollows (m, m²)
at      x      y  height  nodes   area  depth
b   3.700  2.200   2.700      3  10.78  0.010

Drip points (m, m²)
at      x      y  height  nodes   area  lands
a   1.400  2.100   2.710      3  10.63  clear of the guests

Cords (m, N)
from   to  length  tension
nw     ne   5.205     5205
ne     se   4.306     4306
se     sw   5.009     5009
sw     nw   4.101     4102
nw     a    2.537     1269
a      b    2.302     1152
b      ne   2.702     1351
sw     a    2.592     1296
se     b    2.709     1355
total      31.463

Nodes (m)
node      x      y  height  drains to
nw    0.000  4.100   3.400  drip point a
ne    5.200  4.300   3.500  hollow b
sw    0.000  0.000   3.300  drip point a
se    5.000  0.000   3.600  hollow b
a     1.400  2.100   2.710  drip point a
b     3.700  2.200   2.700  hollow b
