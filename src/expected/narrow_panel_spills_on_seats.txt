NOT READY: runoff lands on the guests.
None of the available pole heights work. This is the nearest miss, which changes 0 poles.

Anchors (m, N)
anchor  kind  height  was  pull   east  north     up
a       wall   3.000       1534   1500    250   -203
n       wall   3.000        512   -250      0    447
q       wall   3.900       4157  -4000    250  -1103
p       wall   2.600       2920   2750   -500    847

Headroom (m)
under          lowest  needed  at
guests              -   2.400  -   uncovered
all the cloth   2.600   2.000  p

Drip points (m, m²)
at      x      y  height  nodes  area  lands
a   0.000  0.000   3.000      1  0.34  ON guests
n   3.000  0.000   3.000      1  0.34  ON guests
q   5.500  0.000   3.900      1  0.34  clear of the guests
p   0.000  0.500   2.600      1  0.34  clear of the guests

Cords (m, N)
from   to  length  tension
a      n    3.000     1500
n      q    2.657     1329
q      p    5.674     2837
p      a    0.640      321
total      11.971

Nodes (m)
node      x      y  height  drains to
a     0.000  0.000   3.000  drip point a
n     3.000  0.000   3.000  drip point n
q     5.500  0.000   3.900  drip point q
p     0.000  0.500   2.600  drip point p
