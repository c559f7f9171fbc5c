READY: no hollows, enough headroom, and no runoff on the guests.
The poles work at their first heights.

Anchors (m, N)
anchor  kind  height  was  pull   east  north   up
a       wall   3.000       2500   2000   1500   -9
b       wall   3.000       2500  -2000   1500   -9
c       wall   3.030       1803  -1000  -1500  -39
e       wall   3.030         24      0      0  -24
d       wall   3.030       1803   1000  -1500  -39

Headroom (m)
under          lowest  needed  at
all the cloth   3.000   2.000  a

Drip points (m, m²)
at      x      y  height  nodes  area  lands
a   0.300  0.000   3.000      3  7.20  clear of the guests
b   4.300  0.000   3.000      2  4.80  clear of the guests

Cords (m, N)
from   to  length  tension
a      b    4.000     2000
b      c    3.000     1501
c      e    2.000     1000
e      d    2.000     1000
d      a    3.000     1501
total      14.000

Nodes (m)
node      x      y  height  drains to
a     0.300  0.000   3.000  drip point a
b     4.300  0.000   3.000  drip point b
c     4.300  3.000   3.030  drip point b
e     2.300  3.000   3.030  drip point a
d     0.300  3.000   3.030  drip point a
