READY: no hollows, enough headroom, and no runoff on the guests.
The poles work at their first heights.

Anchors (m, N)
anchor  kind  height  was  pull   east  north     up
a       wall   3.000       1863  -1200   -600  -1293
b       wall   3.000       3007  -1800   2400    207
c       wall   3.500       3014  -1800  -2400   -293
d       wall   3.500       3014   1800  -2400   -293
peg     wall   0.000       4500   3000   3000   1500

Headroom (m)
under          lowest  needed  at
all the cloth   3.000   2.000  a

Drip points (m, m²)
at        x       y  height  nodes  area  lands
a     0.000   0.000   3.000      2  8.64  clear of the guests
b     3.600   0.000   3.000      2  8.64  clear of the guests
peg  -6.000  -6.000   0.000      1  0.00  no cloth drains here

Cords (m, N)
from   to   length  tension
a      b     3.600     1800
b      c     4.826     2413
c      d     3.600     1800
d      a     4.826     2413
a      peg   9.000     4500
total       25.852

Nodes (m)
node       x       y  height  drains to
a      0.000   0.000   3.000  drip point a
b      3.600   0.000   3.000  drip point b
c      3.600   4.800   3.500  drip point b
d      0.000   4.800   3.500  drip point a
peg   -6.000  -6.000   0.000  drip point peg
