READY: no hollows, enough headroom, and no runoff on the guests.
The poles work at their first heights.

Limits (N)
limit  on   allowed  greatest  in
cord   a b     1500      1500  usual

Anchors (m, N)
anchor  kind  height  was  pull   east  north    up
a       wall   3.000       2173   1500   1500   473
b       wall   3.000       2173  -1500   1500   473
c       wall   4.000       2186  -1500  -1500  -527
d       wall   4.000       2186   1500  -1500  -527

Headroom (m)
under          lowest  needed  at
all the cloth   3.000   2.000  a

Drip points (m, m²)
at      x      y  height  nodes  area  lands
a   1.400  0.000   3.000      2  4.50  clear of the guests
b   4.400  0.000   3.000      2  4.50  clear of the guests

Cords (m, N)
from   to  length  tension
a      b    3.000     1500
b      c    3.162     1582
c      d    3.000     1500
d      a    3.162     1582
total      12.325

Nodes (m)
node      x      y  height  drains to
a     1.400  0.000   3.000  drip point a
b     4.400  0.000   3.000  drip point b
c     4.400  3.000   4.000  drip point b
d     1.400  3.000   4.000  drip point a
