READY: no hollows, enough headroom, and no runoff on the guests.
The poles work at their first heights.

Anchors (m, N)
anchor  kind  height  was  pull   east  north     up
a       wall   3.000       2840   2000   2000    260
b       wall   3.000       2840  -2000   2000    260
c       pole   3.600       2565  -1000  -1000  -2140
d       wall   3.600       2849   2000  -2000   -340
peg     wall   0.000       2289  -1000  -1000   1800

Headroom (m)
under          lowest  needed  at
guests          3.000   2.400  a   covered
band                -   2.400  -   uncovered
all the cloth   3.000   2.000  a

Drip points (m, m²)
at       x      y  height  nodes  area  lands
a    0.000  0.000   3.000      2  8.00  clear of the guests
b    4.000  0.000   3.000      2  8.00  clear of the guests
peg  6.000  6.000   0.000      1  0.00  no cloth drains here

Cords (m, N)
from   to   length  tension
a      b     4.000     2000
b      c     4.045     2023
c      d     4.000     2000
d      a     4.045     2023
c      peg   4.578     2290
total       20.668

Nodes (m)
node      x      y  height  drains to
a     0.000  0.000   3.000  drip point a
b     4.000  0.000   3.000  drip point b
c     4.000  4.000   3.600  drip point b
d     0.000  4.000   3.600  drip point a
peg   6.000  6.000   0.000  drip point peg
