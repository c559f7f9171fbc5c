# Reviews

## 2027-01-09, after drains were added

### What I tried
- 9,000 random nets with drains, guys and seating. Each was run again with its lines shuffled and its
  plan moved or mirrored, and again without its drains. Steepest cords, hollows' depths, the counts
  of nodes and wet seating were checked by a separate model. For about 900 of them, with a second
  condition, the search was compared with a run for each choice of heights. Drains gave no fault.
- 25,000 small designs with extreme numbers, of which about 2,000 got a report. None panicked.
- The edges of `fall`, `splash` and the limits; odd numbers and names; an empty design, one given
  twice, a link, a folder, and a report piped back in.
- Nets of about 15,000 nodes, a hub with 360 spokes, and up to 300 seating areas. The slowest took
  10 seconds.

### Bugs, worst first

**1. A wide panel that's nearly level is READY if its edge zigzags.**

    wall a 0 2 3
    wall b 0 3.5 3.03
    wall c 2 5.5 3
    wall d 3.5 5.5 3.03
    wall e 5.5 3.5 3
    wall f 5.5 2 3.03
    wall g 3.5 0 3
    wall h 2 0 3.03
    cord 1 a b c d e f g h a

- Right: NOT READY, since water would pool. The 22 m² of cloth is 5.5 m across and level to within
  3 cm. Solved as a taut sheet, three quarters of it slopes by less than `fall`, and a sixth by less
  than 0.1%. NOTES.md says that water stands unless a cord or the cloth falls by `fall`, and that a
  canopy that would hold a pool is never called ready (rule 4).
- The program: READY, and exit 0. So is a ring of 24 anchors, 5.8 m across, at 3 and 3.008 m in turn.
  Yet it refuses this octagon if it's tilted evenly by 5 cm, or has a weightless knot in its middle
  (`knots m`, `cord 1 a m e`, `cord 1 b m f`, `weight 0`).
- NOTES.md's rule for panels only looks beside the cords, and README.md excepts a panel whose sides
  all fall. I count it as a bug all the same, since it breaks rule 4.

**2. A flat roof that slopes by just `fall` is said to pool, if a cord crosses it at a slant.**

    wall a 0 0 3
    wall b 2 0 3
    wall c 2 3 3.03
    wall d 0 3 3.03
    cord 1 a b c d a
    cord 1 a c

- Right: READY. The cloth is one plane that falls by 1%, and `fall` is "the gentlest slope that
  drains". Without the last line it's the same plane, and is READY.
- The program: "NOT READY: water would pool. None of the available pole heights work", with `a c`
  under "Cords too level to drain", and exit 1.
- It refused 38 of 144 such rectangles. The verdict can also turn on where the origin is: a 2 m square
  that rises from 3 to 3.02 is READY from x = 0 to 2, and NOT READY from x = 0.3 to 2.3.

**3. A tension of a whole number of newtons can print one too high, and fail an equal limit.**

    wall a 1.4 0 3
    wall b 4.4 0 3
    wall c 4.4 3 4
    wall d 1.4 3 4
    cord 1 a b c d a
    limit cord 1500 a b

- Right: READY. The cord `a b` is exactly 3 m long at 500 N a metre, which is 1500 N, and "equal
  passes". With x = 1 and 4 in place of 1.4 and 4.4, the program agrees.
- The program: prints 1501 in the Cords and Limits tables, `OVER`, and "None of the available pole
  heights work", with exit 1. About 2% of the random nets printed another tension once they were
  moved or mirrored.

### For the owner to decide
README.md or NOTES.md allows each of these, but they could hurt a user.

- **May most of a four-cornered panel be too level?** A 4 m square with three corners at 3 m and one
  at 3.04 is READY, though over three quarters of it slopes by less than 1%.
- **Should steep cloth between gentle cords count as a pool?** A flat panel with corners (0, 0, 3.025),
  (2.9, -0.5, 3), (5.8, 0, 3.025) and (2.9, 0.5, 3.05) slopes by 5%. It's "too level to drain", since
  none of its cords falls by 1%.
- **Should a design with a drain over the seating get a message of its own?** No heights can make it
  ready, but the report only gives the usual nearest miss. The ticket doesn't say that a drain wets
  the seating, and one on a peak, where no water gathers, does so too.
- **Is the search good enough on a fine net?** Take the first net in test/large.sh, and add 14 by 14
  seating areas, each 0.4 m square, every 0.7 m from (1, 1). The report is NOT READY, with a nearest
  miss that changes 12 poles, and it suggests a higher `--tries`. Lowering just `n0_30` and `n0_60` to
  2.5 is READY.

## 2027-01-09, a second look at the same code

### What I tried
I left drains and extreme numbers to the review above. The code hasn't changed since then.

- 12,000 irregular nets with a second condition and limits. About 6,700 got a report, and 690 of
  those had a cord or an island of cloth inside a panel. A separate model checked places, lengths,
  tensions, pulls, limits, areas, headroom over concave seating, and refusals. It found no fault.
- 8,000 nets on one tilted plane, and panels with a corner in line with a side or behind it. I set the
  latter against a taut sheet, solved on a grid of 1 to 3 cm.
- The same cloth with more anchors along its edges, or another cord across it.
- CRLF, a byte order mark, tabs, UTF-16, control characters in seating names, the example cut short
  at every byte, a full disk, and the edges of `--tries`. These gave no fault.
- Searches of millions of tries with up to 261 chairs, and 300 conditions. The slowest took 5 seconds.

### Bugs, worst first
Each of these is READY by the letter of one of NOTES.md's other rules. I count them as bugs, since
they break rule 4 or 6 of those that must always hold.

**1. More hooks along a wall take the weight off the knots, and so hide a pool.**

    wall a 0 0 3
    wall a1 2 0 3
    wall b 4 0 3
    wall b1 4 2 3.17
    wall c 4 4 3.34
    wall c1 2 4 3.34
    wall d 0 4 3.34
    wall d1 0 2 3.17
    knots m
    cord 1 a a1 b b1 c c1 d d1 a
    cord 1 a m c
    cord 1 b m d
    weight 40
    tension 300

- Right: NOT READY, with a hollow at `m`, at 2.992 m. That's what the program says without `a1`, `b1`,
  `c1` and `d1`. They lie on straight edges that were already taken not to sag, so the cloth is the
  same four flat triangles, and `m` still carries a third of each.
- The program: READY, and exit 0, with `m` at 3.036 m.
- It grows with the number of hooks. With `c` and `d` at 3.2 m and only the corners, `m` is a hollow
  78 mm deep. With a hook every half metre along the same edges, `m` is 124 mm higher, and it's READY.
  The headroom under such a knot is overstated by as much.
- NOTES.md says that a panel's weight is shared equally among its corners, and each hook counts as one.

**2. A hollow 10 cm deep is READY if a concave panel has a low corner somewhere else.**

    wall a 0 0 3.5
    wall n 2 0 3
    wall q 4 -0.5 3.1
    wall p 0 1 3.1
    wall l -1 2 2.4
    wall s 2 -2 3.5
    cord 1 a n q p l a s q
    cord 1 n s

- Right: NOT READY, with a hollow at `n`. All three of its cords rise, and the only lower node, `l`, is
  round the corner behind `p`. In a taut sheet, water rises 10 cm at `n` before it can get away. Flat
  triangles hold it too: with `cord 1 n p` and `cord 1 a p`, the program finds a hollow 0.100 deep.
- The program: READY, and exit 0. It says that `n` drains to `drip point l`.
- A level valley is missed too. Take the design of bug 3 without its seating, and add `wall s 3 -2 3.9`,
  `cord 1 a s q` and `cord 1 n s`. The sheet rises on both sides of the last 1.3 m of the level cord
  `a n`, but it's READY.
- NOTES.md lets a corner that's in line with a side, or behind it, stand above the plane that falls
  away. Yet it also says that a slope that's in doubt counts as spilling, or as pooling.

**3. A narrow panel with an anchor partway along one edge is READY, though it spills on the guests.**

    wall a 0 0 3
    wall n 3 0 3
    wall q 5.5 0 3.9
    wall p 0 0.5 2.6
    cord 1 a n q p a
    seating guests 1.9 -1 2.4 -0.25

- Right: NOT READY, since runoff lands on the guests. A taut sheet slopes toward the edge `a n` from
  x = 1.7 to 3, and by 15% to 60% beside the seats. They're 0.25 m from that edge, and `splash` is 0.5.
  README.md takes such a sheet as its measure, "in which no spill or valley may be missed".
- The program: READY, and exit 0, with every drip point `clear of the guests`.
- The same rule in NOTES.md allows it as allows bug 2. Little cloth drains there, and I found no such
  spill in 328 ready panels that were 0.7 to 3 m deep.

### For the owner to decide
NOTES.md allows both of these, but they refuse a canopy that would work.

- **Should a prop under a flat, sloping roof count as a hollow?** Take a 4 m square that rises from 3 m
  at y = 0 to 3.4 m at y = 4. Put `pole m 2 2 3.2` in its plane, with one cord, to an anchor at
  (2, 4, 3.4) on the top edge. The cloth slopes by 10% everywhere, but `m` is a hollow 0.200 deep.
  Of about 7,300 nets on a plane that slopes by 10% or more, 37 were said to pool.
- **Should a guy's headroom be measured at its peg?** A guy from (4, 4, 4) to a peg at (4, 10, 0) is
  over 3.6 m up where it crosses `seating guests 3 3 5 4.5`. The report gives that seating a headroom
  of 0.000, at the peg, and no pole height can mend it.
