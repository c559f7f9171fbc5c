READY: no hollows, enough headroom, and no runoff on the guests.
At the poles' first heights, water would pool.
The best of all 9 choices of heights changes 1 pole.
The tables are for day-five.

Conditions (m)
condition  spare  verdict
usual      0.500  ready
downpour   0.500  ready
day-five   0.500  ready

Anchors (m, N)
anchor  kind  height    was  pull   east  north    up
nw      wall   3.400         4598   3489  -2970  -392
ne      wall   3.400         4995  -3657  -3360  -531
sw      pole   3.100         4619   3406   3120   -61
se      pole   2.900  3.400  4572  -3237   3210   343

Headroom (m)
under          lowest  needed  at
guests          2.900   2.400  se  covered
all the cloth   2.900   2.000  se

Drip points (m, m²)
at      x      y  height  nodes   area  lands
se  5.000  0.000   2.900      6  21.41  clear of the guests

Cords (m, N)
from   to  length  tension
nw     ne   5.204     3123
ne     se   4.334     2601
se     sw   5.004     3003
sw     nw   4.111     2467
nw     a    2.468      741
a      b    2.583      775
b      ne   2.645      794
sw     a    2.350      776
se     b    2.414      725
total      31.113

Nodes (m)
node      x      y  height  drains to
nw    0.000  4.100   3.400  drip point se
ne    5.200  4.300   3.400  drip point se
sw    0.000  0.000   3.100  drip point se
se    5.000  0.000   2.900  drip point se
a     1.229  2.000   2.984  drip point se
b     3.810  2.100   2.929  drip point se
