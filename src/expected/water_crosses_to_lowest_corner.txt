READY: no hollows, enough headroom, and no runoff on the guests.
The poles work at their first heights.

Anchors (m, N)
anchor  kind  height  was  pull   east  north    up
a       pole   3.000       2555   1500   2000   526
b       pole   3.100       2528   1500  -2000   377
c       pole   4.000       2022      0   2000  -298
d       pole   4.001       2010      0  -2000  -200
e       pole   4.500       2510  -1500   2000  -224
f       pole   4.600       2528  -1500  -2000  -373
m       pole   4.000         47      0      0   -47

Headroom (m)
under          lowest  needed  at
all the cloth   3.000   2.000  a

Drip points (m, m²)
at      x      y  height  nodes  area  lands
b   0.000  4.000   3.100      3  9.60  clear of the guests
a   0.000  0.000   3.000      2  7.20  clear of the guests
c   3.000  0.000   4.000      1  4.80  clear of the guests
e   6.000  0.000   4.500      1  2.40  clear of the guests

Cords (m, N)
from   to  length  tension
a      b    4.001     2001
b      d    3.132     1567
d      f    3.059     1530
f      e    4.001     2001
e      c    3.041     1521
c      a    3.162     1582
c      m    2.000     2000
m      d    2.000     2001
total      24.398

Nodes (m)
node      x      y  height  drains to
a     0.000  0.000   3.000  drip point a
b     0.000  4.000   3.100  drip point b
c     3.000  0.000   4.000  drip point c
d     3.000  4.000   4.001  drip point b
e     6.000  0.000   4.500  drip point e
f     6.000  4.000   4.600  drip point b
m     3.000  2.000   4.000  drip point a
