NOT READY: there's too little headroom.
None of the available pole heights work. This is the nearest miss, which changes 0 poles.

Anchors (m, N)
anchor  kind  height  was  pull   east  north    up
a       wall   2.600       2515   2000   1500   270
b       wall   2.700       2506  -2000   1500   170
c       wall   3.200       2522  -2000  -1500  -330
d       wall   3.100       2511   2000  -1500  -230

Headroom (m)
under          lowest  needed  at
guests          2.600   2.601  a   TOO LOW
all the cloth   2.600   2.600  a

Drip points (m, m²)
at      x      y  height  nodes  area  lands
b   4.000  0.000   2.700      2  6.00  clear of the guests
a   0.000  0.000   2.600      1  3.00  clear of the guests
d   0.000  3.000   3.100      1  3.00  clear of the guests

Cords (m, N)
from   to  length  tension
a      b    4.001     2001
b      c    3.041     1521
c      d    4.001     2001
d      a    3.041     1521
total      14.085

Nodes (m)
node      x      y  height  drains to
a     0.000  0.000   2.600  drip point a
b     4.000  0.000   2.700  drip point b
c     4.000  3.000   3.200  drip point b
d     0.000  3.000   3.100  drip point d
