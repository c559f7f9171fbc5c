NOT READY: a limit is exceeded.
None of the available pole heights work. This is the nearest miss, which changes 0 poles.

Limits (N)
limit  on   allowed  greatest  in
cord   b a        0         1  usual  OVER
lift   c          0        -3  usual

Anchors (m, N)
anchor  kind  height  was  pull  east  north  up
a       wall   3.000          3     0      0  -2
b       wall   3.000          3     0      0  -2
c       wall   3.001          3     0      0  -3

Headroom (m)
under          lowest  needed  at
all the cloth   3.000   2.000  a

Drip points (m, m²)
at      x      y  height  nodes  area  lands
a   0.000  0.000   3.000      2  0.50  clear of the guests
b   0.500  0.000   3.000      1  0.25  clear of the guests

Cords (m, N)
from   to  length  tension
a      b    0.500        1
b      c    3.041        1
c      a    3.000        1
total       6.541

Nodes (m)
node      x      y  height  drains to
a     0.000  0.000   3.000  drip point a
b     0.500  0.000   3.000  drip point b
c     0.000  3.000   3.001  drip point a
