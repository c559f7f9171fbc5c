NOT READY: water would pool.
None of the available pole heights work. This is the nearest miss, which changes 0 poles.

Anchors (m, N)
anchor  kind  height  was  pull   east  north   up
a       wall   3.000       2500   2000   1500  -28
b       wall   3.000       2500  -2000   1500  -28
c       wall   3.000       1416  -1000  -1000  -78
d       wall   2.900       1003      0  -1000   72
e       wall   3.000       1416   1000  -1000  -78

Headroom (m)
under          lowest  needed  at
all the cloth   2.900   2.000  d

Panels too level to drain (m²)
corners     area
e a b c d  14.00

Drip points (m, m²)
at      x      y  height  nodes  area  lands
a   0.000  0.000   3.000      1  2.80  clear of the guests
b   4.000  0.000   3.000      1  2.80  clear of the guests
c   4.000  3.000   3.000      1  2.80  clear of the guests
d   2.000  4.000   2.900      1  2.80  clear of the guests
e   0.000  3.000   3.000      1  2.80  clear of the guests

Cords (m, N)
from   to  length  tension
a      b    4.000     2000
b      c    3.000     1500
c      d    2.238     1120
d      e    2.238     1120
e      a    3.000     1500
total      14.477

Nodes (m)
node      x      y  height  drains to
a     0.000  0.000   3.000  drip point a
b     4.000  0.000   3.000  drip point b
c     4.000  3.000   3.000  drip point c
d     2.000  4.000   2.900  drip point d
e     0.000  3.000   3.000  drip point e
