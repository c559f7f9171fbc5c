# A courtyard of 12 m by 8 m, with the haveli's wall along its north side.
#
#   hook-w  a2  hook-1  a4  hook-2  a6  hook-e
#     b1    b2    b3    b4    b5    b6    b7
#    west   c2    c3   mast   c5    c6   east
#     d1    d2    d3    d4    d5    d6    d7
#     sw    e2    e3  south   e5    e6    se

#    name     x  y  height
wall hook-w   0  8  4.2
wall hook-1   4  8  4.2
wall hook-2   8  8  4.2
wall hook-e  12  8  4.2

#    name     x  y  heights, starting with the one to try first
pole west     0  4  3.6 2.7 3 4.2
pole east    12  4  3.6 2.7 3 4.2
pole mast     6  4  3.6 4.2 4.8
pole sw       0  0  3.6 2.4 3 4.2
pole south    6  0  3.6 3 4.2 4.8
pole se      12  0  3.6 2.4 3 4.2

knots a2 a4 a6
knots b1 b2 b3 b4 b5 b6 b7
knots c2 c3 c5 c6
knots d1 d2 d3 d4 d5 d6 d7
knots e2 e3 e5 e6

# The edge cords are tauter, so that they don't curve in too far.
cord 6 hook-w a2 hook-1 a4 hook-2 a6 hook-e
cord 6 hook-e b7 east d7 se e6 e5 south e3 e2 sw d1 west b1 hook-w

cord 1 b1 b2 b3 b4 b5 b6 b7
cord 1 west c2 c3 mast c5 c6 east
cord 1 d1 d2 d3 d4 d5 d6 d7
cord 1 a2 b2 c2 d2 e2
cord 1 hook-1 b3 c3 d3 e3
cord 1 a4 b4 mast d4 south
cord 1 hook-2 b5 c5 d5 e5
cord 1 a6 b6 c6 d6 e6

seating mandap  4 5.5   8 7.5
seating bride   2 2     5 5
seating groom   7 2    10 5
seating band    5 -1    7 1

headroom 2.7
