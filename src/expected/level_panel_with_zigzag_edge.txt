NOT READY: water would pool.
None of the available pole heights work. This is the nearest miss, which changes 0 poles.

Anchors (m, N)
anchor  kind  height  was  pull   east  north   up
a       wall   3.000       1031   1000   -250    2
b       wall   3.030       1032   1000    250  -58
c       wall   3.000       1031   -250  -1000    2
d       wall   3.030       1032    250  -1000  -58
e       wall   3.000       1031  -1000    250    2
f       wall   3.030       1032  -1000   -250  -58
g       wall   3.000       1031    250   1000    2
h       wall   3.030       1032   -250   1000  -58

Headroom (m)
under          lowest  needed  at
all the cloth   3.000   2.000  a

Panels too level to drain (m²)
corners           area
b a h g f e d c  22.25

Drip points (m, m²)
at      x      y  height  nodes  area  lands
a   0.000  2.000   3.000      1  2.78  clear of the guests
b   0.000  3.500   3.030      1  2.78  clear of the guests
c   2.000  5.500   3.000      1  2.78  clear of the guests
d   3.500  5.500   3.030      1  2.78  clear of the guests
e   5.500  3.500   3.000      1  2.78  clear of the guests
f   5.500  2.000   3.030      1  2.78  clear of the guests
g   3.500  0.000   3.000      1  2.78  clear of the guests
h   2.000  0.000   3.030      1  2.78  clear of the guests

Cords (m, N)
from   to  length  tension
a      b    1.500      751
b      c    2.829     1415
c      d    1.500      751
d      e    2.829     1415
e      f    1.500      751
f      g    2.829     1415
g      h    1.500      751
h      a    2.829     1415
total      17.316

Nodes (m)
node      x      y  height  drains to
a     0.000  2.000   3.000  drip point a
b     0.000  3.500   3.030  drip point b
c     2.000  5.500   3.000  drip point c
d     3.500  5.500   3.030  drip point d
e     5.500  3.500   3.000  drip point e
f     5.500  2.000   3.030  drip point f
g     3.500  0.000   3.000  drip point g
h     2.000  0.000   3.030  drip point h
