NOT READY: there's too little headroom.
This is the nearest miss in 3 tries, and changes 0 poles. A higher --tries may do better.

Anchors (m, N)
anchor  kind  height  was  pull   east  north    up
a       pole   2.300       2535   2000   1500   420
b       pole   2.350       2527  -2000   1500   370
c       wall   3.200       2546  -2000  -1500  -480
d       wall   3.150       2537   2000  -1500  -430

Headroom (m)
under          lowest  needed  at
guests          2.300   2.400  a   TOO LOW
all the cloth   2.300   2.000  a

Drip points (m, m²)
at      x      y  height  nodes  area  lands
b   4.000  0.000   2.350      2  6.00  clear of the guests
a   0.000  0.000   2.300      1  3.00  clear of the guests
d   0.000  3.000   3.150      1  3.00  clear of the guests

Cords (m, N)
from   to  length  tension
a      b    4.000     2001
b      c    3.118     1560
c      d    4.000     2001
d      a    3.118     1560
total      14.237

Nodes (m)
node      x      y  height  drains to
a     0.000  0.000   2.300  drip point a
b     4.000  0.000   2.350  drip point b
c     4.000  3.000   3.200  drip point b
d     0.000  3.000   3.150  drip point d
