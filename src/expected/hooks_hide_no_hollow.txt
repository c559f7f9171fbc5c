NOT READY: water would pool.
None of the available pole heights work. This is the nearest miss, which changes 0 poles.

Anchors (m, N)
anchor  kind  height  was  pull   east  north    up
a       wall   3.000       1697   1200   1200   -22
a1      wall   3.000         36      0      0   -36
b       wall   3.000       1697  -1200   1200   -22
b1      wall   3.170         36      0      0   -36
c       wall   3.340       1712  -1200  -1200  -226
c1      wall   3.340         36      0      0   -36
d       wall   3.340       1712   1200  -1200  -226
d1      wall   3.170         36      0      0   -36

Headroom (m)
under          lowest  needed  at
all the cloth   2.992   2.000  m

Panels too level to drain (m²)
corners   area
m a a1 b  4.00

Cords too level to drain
from  to
a     m
b     m

Hollows (m, m²)
at      x      y  height  nodes  area  depth
m   2.000  2.000   2.992      4  9.78  0.008

Drip points (m, m²)
at      x      y  height  nodes  area  lands
a   0.000  0.000   3.000      2  2.67  clear of the guests
b   4.000  0.000   3.000      2  2.67  clear of the guests
a1  2.000  0.000   3.000      1  0.89  clear of the guests

Cords (m, N)
from   to  length  tension
a      a1   2.000      600
a1     b    2.000      600
b      b1   2.007      603
b1     c    2.007      603
c      c1   2.000      600
c1     d    2.000      600
d      d1   2.007      603
d1     a    2.007      603
a      m    2.828      849
m      c    2.850      855
b      m    2.828      849
m      d    2.850      855
total      27.385

Nodes (m)
node      x      y  height  drains to
a     0.000  0.000   3.000  drip point a
a1    2.000  0.000   3.000  drip point a1
b     4.000  0.000   3.000  drip point b
b1    4.000  2.000   3.170  drip point b
c     4.000  4.000   3.340  hollow m
c1    2.000  4.000   3.340  hollow m
d     0.000  4.000   3.340  hollow m
d1    0.000  2.000   3.170  drip point a
m     2.000  2.000   2.992  hollow m
