# canopy

Finds the shape of a cloth canopy on a net of tensioned cords, by the force density method. It
traces the rain across the cloth, and chooses pole heights that leave no pools, enough headroom and
no runoff on the guests. It prints the anchors' heights and pulls, the headroom, the hollows and drip
points, the cords' lengths and tensions, and where each node drains.

    stet build
    tmp/main examples/courtyard.canopy             # adjusts the poles
    tmp/main examples/courtyard.canopy --tries 1   # leaves them at their first heights

The first of those reports begins:

    READY: no hollows, enough headroom, and no runoff on the guests.
    At the poles' first heights, water would pool.
    The best of all 3,072 choices of heights changes 2 poles.

It exits with 0 if the canopy is ready, 1 if it isn't, and 2 if the design can't be used. Give `-`
as the file to read standard input.

## A design
Lines can come in any order, and `#` starts a comment. Lengths are in metres, with x to the east, y
to the north, and heights from level ground. Numbers go up to 100000, with up to three decimals.

| Line | What it gives |
|-|-|
| `wall NAME X Y HEIGHT` | A fixed anchor |
| `pole NAME X Y HEIGHT...` | A pole and its available heights, with the preferred one first |
| `knots NAME...` | Free knots, whose places the program finds |
| `cord TAUTNESS NODE NODE...` | A cord from each node to the next. Twice the tautness is twice the tension for each metre |
| `seating NAME X Y X Y...` | A seating area: two opposite corners of a rectangle, or all the corners in order |

| Setting | Unless you set it | What it is |
|-|-|-|
| `headroom` | 2.4 | The least height over the seating |
| `clearance` | 2 | The least height of any of the cloth |
| `splash` | 0.5 | How far from the seating runoff has to land |
| `fall` | 1 | The gentlest slope that drains, in percent |
| `weight` | 10 | The wet cloth's weight, in newtons for each square metre of ground |
| `tension` | 500 | The newtons in each metre of a cord whose tautness is 1 |

Cloth covers every mesh of the net. The net has to be in one piece, and seen from above its cords
may only meet at nodes. Cord lengths are as stretched, with nothing added for knots. Pulls are for
still air, so they aren't enough to size an anchor for wind.

## Choosing the heights
If the first heights aren't ready, the program looks for the ready shape that changes the fewest
poles, and among those the one with the most headroom to spare. If it finds none, it shows the
nearest miss. It tries every choice of heights if that fits in `--tries`, which by default is a few
seconds' worth for a courtyard. Otherwise it searches, may miss a ready shape, and says so.

A net of 15,000 nodes takes about 4 seconds, and one of 200,000 about 80.

## What's proved, and what isn't
Proved, for every shape that the search returns:
- Every pole stands at one of its available heights.
- The water from each node has exactly one end, and gets there only by running downhill.
- In a ready shape, all the water ends on the rim, and every node inside the rim has a lower neighbour.
- In a ready shape, each node that was found to be over the seating, or in the cloth, is high enough.
- The report begins with READY just when the shape is ready, and it's ready just when no hollow,
  level panel, low headroom or wet seating was found.

Checked on every run, before anything is printed: every cord's tension is above zero, and the forces
on every knot balance.

Only tested: reading the design; finding the rim, each node's neighbours, and the nodes over the
seating; that water takes the steepest cord and spills where it should; finding level panels and wet
seating; merging the water's ends into hollows; that the search finds the best shape when it tries
every choice; and the report's tables and the exit code.
