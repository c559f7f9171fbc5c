NOT READY: water would pool.
None of the available pole heights work. This is the nearest miss, which changes 0 poles.

Anchors (m, N)
anchor  kind  height  was  pull   east  north   up
a       wall   3.020       2000   2000      0  -20
b       wall   3.000       2000      0   2000    0
c       wall   3.020       2000  -2000      0  -20
d       wall   3.040       2000      0  -2000  -40

Headroom (m)
under          lowest  needed  at
all the cloth   3.000   2.000  b

Panels too level to drain (m²)
corners  area
d a b c  8.00

Drip points (m, m²)
at      x       y  height  nodes  area  lands
a   0.000   0.000   3.020      1  2.00  clear of the guests
b   2.000  -2.000   3.000      1  2.00  clear of the guests
c   4.000   0.000   3.020      1  2.00  clear of the guests
d   2.000   2.000   3.040      1  2.00  clear of the guests

Cords (m, N)
from   to  length  tension
a      b    2.828     1415
b      c    2.828     1415
c      d    2.828     1415
d      a    2.828     1415
total      11.314

Nodes (m)
node      x       y  height  drains to
a     0.000   0.000   3.020  drip point a
b     2.000  -2.000   3.000  drip point b
c     4.000   0.000   3.020  drip point c
d     2.000   2.000   3.040  drip point d
