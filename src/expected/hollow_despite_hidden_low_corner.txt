NOT READY: water would pool.
None of the available pole heights work. This is the nearest miss, which changes 0 poles.

Anchors (m, N)
anchor  kind  height  was  pull   east  north    up
a       wall   3.500       1705   1500      0  -811
n       wall   3.000       1359      0  -1250   533
q       wall   3.100       4010  -4000    250   139
p       wall   3.100       1561   1500   -250  -354
l       wall   2.400       2013   1000  -1500   896
s       wall   3.500       2789      0   2750  -463

Headroom (m)
under          lowest  needed  at
all the cloth   2.400   2.000  l

Hollows (m, m²)
at      x      y  height  nodes  area  depth
n   2.000  0.000   3.000      2  3.07  0.100

Drip points (m, m²)
at       x       y  height  nodes  area  lands
a    0.000   0.000   3.500      1  1.07  clear of the guests
q    4.000  -0.500   3.100      1  1.07  clear of the guests
p    0.000   1.000   3.100      1  0.40  clear of the guests
l   -1.000   2.000   2.400      1  0.40  clear of the guests

Cords (m, N)
from   to  length  tension
a      n    2.062     1031
n      q    2.064     1032
q      p    4.272     2137
p      l    1.578      789
l      a    2.492     1246
a      s    2.828     1415
s      q    2.532     1266
n      s    2.062     1031
total      19.889

Nodes (m)
node       x       y  height  drains to
a      0.000   0.000   3.500  drip point a
n      2.000   0.000   3.000  hollow n
q      4.000  -0.500   3.100  drip point q
p      0.000   1.000   3.100  drip point p
l     -1.000   2.000   2.400  drip point l
s      2.000  -2.000   3.500  hollow n
