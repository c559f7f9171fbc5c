NOT READY: water would pool; runoff lands on the guests; a limit is exceeded.
Only the poles' first heights were tried.
The tables are for gusty.

Conditions (m)
condition  spare  verdict
usual      0.700  ready
gusty      0.700  runoff lands on the guests
fresh      0.700  a limit is exceeded
downpour   0.692  water would pool

Limits (N)
limit  on     allowed  greatest  in
cord   se ne     6764      5597  fresh
cord   ne nw     6764      6765  fresh  OVER
lift   nw           0      -412  usual

Anchors (m, N)
anchor  kind  height  was  pull   east  north    up
nw      wall   3.400       7647   5814  -4950  -412
ne      wall   3.400       8277  -6095  -5600   -74
sw      pole   3.100       7725   5676   5200   646
se      pole   3.400       7607  -5395   5350  -373

Headroom (m)
under          lowest  needed  at
guests          3.100   2.400  sw  covered
all the cloth   3.100   2.000  sw

Drip points (m, m²)
at      x      y  height  nodes   area  lands
sw  0.000  0.000   3.100      6  21.41  ON guests

Cords (m, N)
from   to  length  tension
nw     ne   5.204     5204
ne     se   4.305     4305
se     sw   5.009     5009
sw     nw   4.111     4111
nw     a    2.439     1220
a      b    2.584     1292
b      ne   2.604     1303
sw     a    2.351     1294
se     b    2.416     1208
total      31.022

Nodes (m)
node      x      y  height  drains to
nw    0.000  4.100   3.400  drip point sw
ne    5.200  4.300   3.400  drip point sw
sw    0.000  0.000   3.100  drip point sw
se    5.000  0.000   3.400  drip point sw
a     1.229  2.000   3.233  drip point sw
b     3.810  2.100   3.311  drip point sw
