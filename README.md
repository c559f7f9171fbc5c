# canopy

`canopy` is a command that helps a tent maker stretch cloth over a courtyard, so that rain runs off it
away from the guests. You describe a net of cords, the walls and poles that hold it, and the seating
below. The program finds the shape that the net takes, by the force density method, and traces the
rain across the cloth. Then it chooses pole heights that leave no pools, enough headroom and no
runoff on the guests. You can also list conditions to get through, such as a downpour, and limits on
what your gear can take.

## The words that it uses
- A *node* is a place where cords meet. It's an *anchor* if a wall or a pole holds it, and otherwise
  it's a *knot*, which hangs wherever its cords and the cloth's weight put it.
- A *panel* is the cloth in one mesh of the net. Its *corners* are the nodes round it.
- A *guy* is a cord with no cloth on either side, such as one that runs out to a peg.
- The *rim* is the outside edge of the net. It includes both ends of any guy.
- A *drain* is an eyelet at a node, where water falls through the cloth.
- A *drip point* is a node where water leaves the canopy, on the rim or at a drain. An edge *spills*
  if the cloth slopes toward it, so that water falls all along it. Water that falls from the cloth
  in either way is *runoff*.
- A *hollow* is a place inside the rim where water has no way down and no drain, so it would pool.
  Water also pools on a *level panel* or along a *level cord*, which slope too gently to drain.
- *In plan* means as seen from above.

## Running it
You write the design in a text file. This one is examples/awning.canopy:

    # A 4 m square of cloth, between a wall on the north and two poles on the south.
    wall nw 0 4 3
    wall ne 4 4 3
    pole sw 0 0 3 2.5    # x, y, and then the heights that this pole can have
    pole se 4 0 3 2.5
    knots middle

    cord 1 nw ne se sw nw
    cord 1 nw middle se
    cord 1 ne middle sw

    seating guests 1 1 3 3

Each `wall` and `pole` has a place in metres, and a pole lists its heights with the preferred one
first. Each `cord` line gives a tautness, and then the nodes that the cord runs through. The guests
sit in the rectangle from (1, 1) to (3, 3). Build the program, and run it on that file:

    stet build
    tmp/main examples/awning.canopy

It prints this report:

    READY: no hollows, enough headroom, and no runoff on the guests.
    At the poles' first heights, water would pool.
    The best of all 4 choices of heights changes 1 pole.

    Anchors (m, N)
    anchor  kind  height    was  pull   east  north    up
    nw      wall   3.000         4257   3000  -3000  -353
    ne      wall   3.000         4244  -3000  -3000  -103
    sw      pole   2.500  3.000  4292   3000   3000   647
    se      pole   3.000         4257  -3000   3000  -353

    Headroom (m)
    under          lowest  needed  at
    guests          2.500   2.400  sw  covered
    all the cloth   2.500   2.000  sw

    Drip points (m, m²)
    at      x      y  height  nodes   area  lands
    sw  0.000  0.000   2.500      3  10.67  clear of the guests
    nw  0.000  4.000   3.000      1   2.67  clear of the guests
    se  4.000  0.000   3.000      1   2.67  clear of the guests

    Cords (m, N)
    from    to      length  tension
    nw      ne       4.000     2000
    ne      se       4.000     2000
    se      sw       4.031     2016
    sw      nw       4.031     2016
    nw      middle   2.832     1417
    middle  se       2.832     1417
    ne      middle   2.832     1417
    middle  sw       2.850     1425
    total           27.410

    Nodes (m)
    node        x      y  height  drains to
    nw      0.000  4.000   3.000  drip point nw
    ne      4.000  4.000   3.000  drip point sw
    sw      0.000  0.000   2.500  drip point sw
    se      4.000  0.000   3.000  drip point se
    middle  2.000  2.000   2.848  drip point sw

The program exits with 0 if the canopy is ready, 1 if it isn't, and 2 if the design can't be used.
Give `-` as the file to read standard input. Add `--tries 1` to leave the poles at their first
heights, which here shows a hollow at `middle`. There's a larger design in examples/courtyard.canopy.

## Reading the report
The first line is the verdict. It says READY, or else NOT READY and the faults. The next lines say
how the heights were chosen. Here the level awning would pool, and lowering one pole mends that. If
no heights that were tried are ready, the tables show the nearest miss.

- **Anchors** gives the height to set each pole at, and `was` gives its first height if that changed.
  So set `sw` at 2.5 m. `pull` is the whole force on the anchor in newtons, and `east`, `north` and
  `up` are its parts.
- **Headroom** gives the lowest height over each seating area and under all of the cloth, the height
  that's needed, and the lowest node. A row says `TOO LOW` if it fails. Otherwise a seating area's
  row says whether the cloth covers it, and it isn't a fault if it doesn't.
- **Drip points** gives each place where water leaves, how many nodes drain to it, and their share of
  the ground under the cloth. `lands` says `ON` and names the seating if its runoff wets the guests.
  Here most of the rain comes off at `sw`.
- **Cords** gives each cord's length and tension.
- **Nodes** gives each node's place, and the drip point or hollow that it drains to.

If water would pool, the report also lists the **Hollows** with their depths, the **Panels too level
to drain** and the **Cords too level to drain**, where there are any. Before you rely on a verdict,
read [its limits](#limits-of-the-verdict) and [what's proved](#whats-proved-and-what-isnt).

## A design
Lines can come in any order, and `#` starts a comment. Lengths are in metres, with x to the east, y
to the north, and heights from level ground. Numbers go up to 100000, with up to three decimals.

| Line | What it gives |
|-|-|
| `wall NAME X Y HEIGHT` | A fixed anchor |
| `pole NAME X Y HEIGHT...` | A pole and its available heights, with the preferred one first |
| `knots NAME...` | Free knots, whose places the program finds |
| `cord TAUTNESS NODE NODE...` | A cord from each node to the next. Twice the tautness is twice the tension for each metre |
| `seating NAME X Y X Y...` | A seating area: two opposite corners of a rectangle, or all the corners in order |
| `drain NODE...` | A drain at each node, where water falls through the cloth |
| `condition NAME SETTING VALUE...` | A state to get through, with its own `weight`, `tension` or `splash` |
| `limit pull NEWTONS ANCHOR...` | The most that each anchor's whole pull may be |
| `limit lift NEWTONS ANCHOR...` | The most that its upward pull may be. A downward pull is negative, and passes |
| `limit cord NEWTONS NODE NODE...` | The most tension in the cord from each node to the next, whichever way it was written |

| Setting | Unless you set it | What it is |
|-|-|-|
| `headroom` | 2.4 | The least height over the seating |
| `clearance` | 2 | The least height of any of the cloth |
| `splash` | 0.5 | How far from the seating runoff has to land |
| `fall` | 1 | The gentlest slope that drains, in percent |
| `weight` | 10 | The wet cloth's weight, in newtons for each square metre of ground |
| `tension` | 500 | The newtons in each metre of a cord whose tautness is 1 |
| `span` | 6 | The greatest width of a panel of cloth. It has to be above 0 |

Cloth covers every mesh of the net. The net has to be in one piece, and seen from above its cords
may only meet at nodes. Cord lengths are as stretched, with nothing added for knots. Pulls are for
still air, so they aren't enough to size an anchor for wind.

A panel's *width* is the greatest distance in plan between two of its corners, to the nearest
millimetre. A design can't be used if a panel is wider than `span`: add knots, or raise `span`.
**Cloth within `span` is taken not to sag between its cords, and raising it is at the tent maker's
risk.** A guy may have any length.

A panel's *breadth* is the least gap between two parallel lines that hold it between them in plan.
However its sides slope, a panel is too level if its highest corner is above its lowest by less than
`fall` of its breadth. Equal passes.

A panel's weight, and the rain on it, is shared among its corners. A *hook* is a wall anchor or pole
whose two neighbours round the panel are both anchors, and where the outline turns by less than 30°
in plan, either way. Each knot's share is 1 over the number of corners that aren't hooks, and the
panel's anchors, hooks included, share the rest equally. The pulls and the `area` columns follow
those shares.

## Drains
A low spot can empty through a drain. `drain NODE...` puts one at each knot, pole or wall anchor that
it names, in every condition. A node can only have one, and it can't be on the rim. Drains change
neither the shape nor the forces.

All of the water that gets to a drain ends there, even if a cord falls away from it, but a drain
doesn't draw water from other ways down. It's always a drip point, so it has to be `splash` from the
seating like any other. A hollow's depth is how far its water would rise before it could get, along
cords, to the rim or to a drain. Panels and cords that are too level still hold water, even between
two drains. **A drain is taken never to clog or overflow.**

## Conditions and limits
The poles go up once, so heights are only ready if every rule and limit holds in every condition.

    condition downpour weight 40
    condition day-five weight 30 tension 300
    limit lift 700 sw se

The design's own settings are the condition `usual`, which comes first. Each other condition sets
one or more of `weight`, `tension` and `splash`, and takes the rest from the design. **Only the
listed conditions are judged.** They don't combine, and a state between two ready ones may not be
ready.

A limit is a whole number of newtons from 0 to 100000. It's compared with the figure that the Anchors
or Cords table would print, and equal passes. Tensions are rounded up, but an excess of less than a
millionth of a newton is ignored. No tension prints as 0. An anchor or a cord can have one limit of
each kind. **Limits don't allow for wind.**

The verdict names the faults of all conditions. If you list any, a Conditions table gives each one's
least headroom to spare and its faults. A Limits table gives each limit's greatest figure, the first
condition that has it, and `OVER` if it's exceeded. The other tables show the first condition that
isn't ready, or else `usual`. `--condition NAME` picks another, and changes nothing else. It exits
with 2 if there's no such condition.

## Choosing the heights
If the first heights aren't ready, the program looks for the ready heights that change the fewest
poles, and among those the ones with the most headroom to spare in the worst condition. If it finds
none, it shows the nearest miss. It tries every choice of heights if that fits in `--tries`, which by
default is a few seconds' worth for a courtyard, and so is fewer with more conditions. Otherwise it
searches, may miss a ready shape, and says so.

A net of 15,000 nodes takes about 4 seconds, and one of 200,000 about 90. A single panel of
5,000 corners takes about 35, and that grows with the square of their number. Each condition is laid
out afresh, which adds about a quarter of a second and 20 MB for 15,000 nodes.

## Limits of the verdict
The cloth is judged by its cords and corners, and is taken not to sag within `span`. So:

- **A twisted panel that passes may still be gentler than `fall` over much of its cloth.**
- A corner that's in line with a side, or behind it, may stand up to a millimetre above the plane
  that falls away from that side, so water about that deep may be missed. If it's any higher, the
  side may be said to pool or spill though it wouldn't. More cords settle it.
- A steep panel between gentle cords, or a prop on one cord, may be said to pool. More cords settle
  it. That includes a flat panel that slopes by just `fall`, with no side that runs straight
  downhill.
- A guy over seating is measured at its lower end.
- No heights can mend a drain that's within `splash` of seating.

## What's proved, and what isn't
A rule that's *proved* has been shown by the compiler to hold for every design. One that's *tested*
has only been tried on examples and on generated designs. In short, it's proved that the verdict
follows the rules below, given the shape, slopes, distances and forces that the program works out.
Working those out, reading the design and printing the tables aren't proved. They're tested, and a
few of the results are checked on every run.

The proofs start from the design as it was read, and from the shape as it was worked out: where its
nodes are, and its panels and rim. They say nothing about a run that panics or exits with 2. In
them, a drop counts as falling by `fall` though it may be up to two micrometres short, since
heights are rounded.

Where a rule below says *judged*, it's proved that the verdict follows the program's judgement of the
cloth. That the judgement is right is only tested. So **it isn't proved that no water stands on a ready
canopy's cloth,** or that a canopy that isn't ready has a real fault. The limits above give cases of
both.

**These are proved,** for the shape in each condition, at the heights that are reported:
- No panel is wider than `span`, and a design is only refused for its widths if one is.
- Every pole stands at one of its available heights, which is the same in every condition.
- Every condition, including `usual`, has the same net, drains, seating and limits. The heights are
  ready if the shape is ready in all of them, and not otherwise.
- The water from each node has exactly one end, and only runs downhill. It runs along a cord that
  falls by `fall`, or to a lower corner of a panel that's judged to fall away. Inside the rim, it only
  stops at a drain or where it has no such way down.
- Each node is given one drip point or hollow, which is listed once, with the right count of nodes.
  If its water stops on the rim or at a drain, that's its drip point. Neighbouring nodes where water
  stands are one hollow.
- No drain is on the rim, and no water runs on from one. Each is listed as a drip point, and is never
  a hollow or part of one.
- A shape is ready if it keeps these rules, and not otherwise:
  - Every node inside the rim has a way down or a drain.
  - Every panel has a corner that's above another by `fall` of its breadth, and a side that falls by
    `fall`. If another side doesn't, the cloth is judged not to be too level.
  - Every cord between panels falls by `fall`, or the cloth beside it is judged to fall away.
  - Every corner of every panel has the `clearance`. If a panel or a rim cord is judged to reach over
    any seating, all of its nodes have the `headroom`.
  - No drip point on the cloth is within `splash` of any seating, and nor is any edge of the cloth
    that's judged to spill. No edge is left out. That every drain is on the cloth rests on the check
    of the rim below.
  - No limit is exceeded by the forces as they're worked out and rounded. So before the rounding, no
    cord is over its limit by as much as a millionth of a newton, and no anchor by more than 0.51 N.
- Water from the cloth ends on the cloth, and never at the far end of a guy, so a guy can't hide
  runoff on the guests. This rests on the check of the guys below.
- "None of the available pole heights work" is only written if the program would call no choice of
  heights ready, with all conditions and limits together.
- The report begins with READY, and the exit code is 0, if the heights are ready and not otherwise,
  whichever condition the tables show.

**These are checked on every run,** in each condition, before anything is printed:
- Every cord's tension is above zero, and the forces on every knot balance.
- No panel is missing, and the rim is just the nodes that panels don't surround.
- No water can leave the cloth along a guy for a node that isn't on the cloth.

**These are only tested:**
- The proofs share some geometry with the code, and so can't show that it's right. It gives a panel's
  sides, lengths and distances, whether a panel or a cord reaches over the seating, and how the cloth
  slopes beside a cord, which decides spills, level panels, level cords and where water crosses a
  panel. These, the rim and the panels are compared with a plain model, on hundreds of irregular nets
  of flat panels. Twisted panels are compared with a fine sheet of taut cloth, and so are narrow ones
  with a corner in line with a side or behind it. No spill or level cord may be missed, though some
  that the sheet doesn't have are reported.
- A width is rounded to the nearest millimetre, and a refusal names the right corners and the right
  number of panels.
- A panel's breadth is that of the narrowest strip along any two of its corners.
- Cloth that slopes by exactly `fall` drains, within the limits above, and a roof that's a millimetre
  short doesn't. Flat roofs are drawn at several slants, near the origin and far from it.
- Only real edges and cords between panels are judged, and every place where water can cross a panel
  is found.
- The cloth's weight is shared among the knots as described, which the check of their balance takes
  as given. Anchors along a straight cord move no knot.
- The tensions and pulls that limits are compared with are right, and the tables print the same
  figures. A tension exactly at its limit passes, wherever the origin is.
- Water takes the steepest cord, whether or not another leads to a drain, and doesn't follow a guy
  from one piece of cloth to another.
- Drains change neither the shape nor the forces.
- Hollows that don't touch stay apart and have the right depths, and a drip point names the right
  seating.
- The search tries every choice when `--tries` allows, and then finds the best ready heights or the
  nearest miss.
- The design is read as it's written, including each condition's settings, what each limit is on and
  where the drains are. One that can't be used gets the right message and exit code.
- The report's tables, and the faults that it names, are right. Generated reports are read back, and
  their figures checked against the rules. Those with conditions and limits are compared with plain
  reports, one for each condition and choice.

## Working on the program
`stet prove` proves the claims, and `stet test --scripts` runs the tests. Each module in src/ begins
by saying what it's for, and is named for its rule if it has one, as level_panels.stet is. The tests
of a subject are in the .tests file of that name, and the whole reports that they expect are in
src/expected/. NOTES.md has the rules that must always hold, and the finer ones that aren't here.
