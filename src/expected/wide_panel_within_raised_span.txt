READY: no hollows, enough headroom, and no runoff on the guests.
The poles work at their first heights.

Anchors (m, N)
anchor  kind  height  was  pull   east  north    up
a       wall   2.400       7214   6000   4000  -190
b       wall   2.400       7214  -6000   4000  -190
c       wall   2.500       7217  -6000  -4000  -290
d       wall   2.500       7217   6000  -4000  -290

Headroom (m)
under          lowest  needed  at
guests          2.400   2.400  a   covered
all the cloth   2.400   2.000  a

Drip points (m, m²)
at       x      y  height  nodes   area  lands
a    0.000  0.000   2.400      2  48.00  clear of the guests
b   12.000  0.000   2.400      2  48.00  clear of the guests

Cords (m, N)
from   to  length  tension
a      b   12.000     6000
b      c    8.001     4001
c      d   12.000     6000
d      a    8.001     4001
total      40.001

Nodes (m)
node       x      y  height  drains to
a      0.000  0.000   2.400  drip point a
b     12.000  0.000   2.400  drip point b
c     12.000  8.000   2.500  drip point b
d      0.000  8.000   2.500  drip point a
