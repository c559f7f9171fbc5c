NOT READY: water would pool.
None of the available pole heights work. This is the nearest miss, which changes 0 poles.

Anchors (m, N)
anchor  kind  height  was  pull   east  north   up
a       wall   3.000       2829   2000   2000  -28
b       wall   3.000       2829  -2000   2000  -52
c       wall   2.975       2828  -2000  -2000   -3
d       wall   3.025       2829   2000  -2000  -77

Headroom (m)
under          lowest  needed  at
all the cloth   2.975   2.000  c

Panels too level to drain (m²)
corners   area
d a b c  16.00

Drip points (m, m²)
at      x      y  height  nodes  area  lands
c   4.000  4.000   2.975      2  8.00  clear of the guests
a   0.000  0.000   3.000      1  4.00  clear of the guests
b   4.000  0.000   3.000      1  4.00  clear of the guests

Cords (m, N)
from   to  length  tension
a      b    4.000     2000
b      c    4.000     2001
c      d    4.000     2001
d      a    4.000     2001
total      16.000

Nodes (m)
node      x      y  height  drains to
a     0.000  0.000   3.000  drip point a
b     4.000  0.000   3.000  drip point b
c     4.000  4.000   2.975  drip point c
d     0.000  4.000   3.025  drip point c
