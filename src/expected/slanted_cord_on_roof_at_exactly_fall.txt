READY: no hollows, enough headroom, and no runoff on the guests.
The poles work at their first heights.

Anchors (m, N)
anchor  kind  height  was  pull   east  north   up
a       wall   3.000       3606   2000   3000   10
b       wall   3.000       1803  -1000   1500    5
c       wall   3.030       3606  -2000  -3000  -50
d       wall   3.030       1803   1000  -1500  -25

Headroom (m)
under          lowest  needed  at
all the cloth   3.000   2.000  a

Drip points (m, m²)
at      x      y  height  nodes  area  lands
a   0.000  0.000   3.000      2  3.00  clear of the guests
b   2.000  0.000   3.000      2  3.00  clear of the guests

Cords (m, N)
from   to  length  tension
a      b    2.000     1000
b      c    3.000     1501
c      d    2.000     1000
d      a    3.000     1501
a      c    3.606     1803
total      13.606

Nodes (m)
node      x      y  height  drains to
a     0.000  0.000   3.000  drip point a
b     2.000  0.000   3.000  drip point b
c     2.000  3.000   3.030  drip point b
d     0.000  3.000   3.030  drip point a
