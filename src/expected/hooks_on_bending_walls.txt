READY: no hollows, enough headroom, and no runoff on the guests.
The poles work at their first heights.

Anchors (m, N)
anchor  kind  height  was  pull   east  north    up
a       wall   3.000       2063   1170   1677   276
a1      wall   3.020        254     60    246   -16
b       wall   3.130       1520  -1041   1107    40
b1      wall   3.500        383   -378    -60   -14
c       wall   4.000       1490   -801  -1176  -442
c1      wall   3.970         69    -60     15   -30
c2      wall   3.930         94     90    -12   -24
d       wall   3.900       2101    960  -1797  -514

Headroom (m)
under          lowest  needed  at
all the cloth   3.000   2.000  a

Drip points (m, m²)
at      x       y  height  nodes  area  lands
a   0.000   0.000   3.000      2  7.99  clear of the guests
b1  4.630   2.100   3.500      2  3.29  clear of the guests
b   4.000   0.000   3.130      1  2.39  clear of the guests
d   0.000   4.000   3.900      1  2.00  clear of the guests
a1  1.900  -0.410   3.020      1  1.07  clear of the guests
c1  2.700   3.980   3.970      1  0.66  clear of the guests
c2  1.200   4.010   3.930      1  0.66  clear of the guests

Cords (m, N)
from   to  length  tension
a      a1   1.944      584
a1     b    2.142      643
b      b1   2.223      668
b1     c    2.063      619
c      c1   1.300      391
c1     c2   1.501      451
c2     d    1.200      361
d      a    4.100     1230
a      m    2.847      854
m      c    2.909      873
b      m    2.835      851
m      d    2.887      867
total      27.952

Nodes (m)
node      x       y  height  drains to
a     0.000   0.000   3.000  drip point a
a1    1.900  -0.410   3.020  drip point a1
b     4.000   0.000   3.130  drip point b
b1    4.630   2.100   3.500  drip point b1
c     4.000   4.000   4.000  drip point b1
c1    2.700   3.980   3.970  drip point c1
c2    1.200   4.010   3.930  drip point c2
d     0.000   4.000   3.900  drip point d
m     2.000   2.000   3.321  drip point a
