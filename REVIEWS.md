# Reviews

## 2027-01-09, after drains were added

### What I tried
- 9,000 random nets with drains, guys and seating. Each was run again with its lines shuffled and its
  plan moved or mirrored, and again without its drains. Steepest cords, hollows' depths, the counts
  of nodes and wet seating were checked by a separate model. For about 900 of them, with a second
  condition, the search was compared with a run for each choice of heights. Drains gave no fault.
- 25,000 small designs with extreme numbers, of which about 2,000 got a report. None panicked.
- The edges of `fall`, `splash` and the limits; odd numbers and names; an empty design, one given
  twice, a link, a folder, and a report piped back in.
- Nets of about 15,000 nodes, a hub with 360 spokes, and up to 300 seating areas. The slowest took
  10 seconds.

### Bugs, worst first

**1. A wide panel that's nearly level is READY if its edge zigzags.**

    wall a 0 2 3
    wall b 0 3.5 3.03
    wall c 2 5.5 3
    wall d 3.5 5.5 3.03
    wall e 5.5 3.5 3
    wall f 5.5 2 3.03
    wall g 3.5 0 3
    wall h 2 0 3.03
    cord 1 a b c d e f g h a

- Right: NOT READY, since water would pool. The 22 m² of cloth is 5.5 m across and level to within
  3 cm. Solved as a taut sheet, three quarters of it slopes by less than `fall`, and a sixth by less
  than 0.1%. NOTES.md says that water stands unless a cord or the cloth falls by `fall`, and that a
  canopy that would hold a pool is never called ready (rule 4).
- The program: READY, and exit 0. So is a ring of 24 anchors, 5.8 m across, at 3 and 3.008 m in turn.
  Yet it refuses this octagon if it's tilted evenly by 5 cm, or has a weightless knot in its middle
  (`knots m`, `cord 1 a m e`, `cord 1 b m f`, `weight 0`).
- NOTES.md's rule for panels only looks beside the cords, and README.md excepts a panel whose sides
  all fall. I count it as a bug all the same, since it breaks rule 4.

**2. A flat roof that slopes by just `fall` is said to pool, if a cord crosses it at a slant.**

    wall a 0 0 3
    wall b 2 0 3
    wall c 2 3 3.03
    wall d 0 3 3.03
    cord 1 a b c d a
    cord 1 a c

- Right: READY. The cloth is one plane that falls by 1%, and `fall` is "the gentlest slope that
  drains". Without the last line it's the same plane, and is READY.
- The program: "NOT READY: water would pool. None of the available pole heights work", with `a c`
  under "Cords too level to drain", and exit 1.
- It refused 38 of 144 such rectangles. The verdict can also turn on where the origin is: a 2 m square
  that rises from 3 to 3.02 is READY from x = 0 to 2, and NOT READY from x = 0.3 to 2.3.

**3. A tension of a whole number of newtons can print one too high, and fail an equal limit.**

    wall a 1.4 0 3
    wall b 4.4 0 3
    wall c 4.4 3 4
    wall d 1.4 3 4
    cord 1 a b c d a
    limit cord 1500 a b

- Right: READY. The cord `a b` is exactly 3 m long at 500 N a metre, which is 1500 N, and "equal
  passes". With x = 1 and 4 in place of 1.4 and 4.4, the program agrees.
- The program: prints 1501 in the Cords and Limits tables, `OVER`, and "None of the available pole
  heights work", with exit 1. About 2% of the random nets printed another tension once they were
  moved or mirrored.

### For the owner to decide
README.md or NOTES.md allows each of these, but they could hurt a user.

- **May most of a four-cornered panel be too level?** A 4 m square with three corners at 3 m and one
  at 3.04 is READY, though over three quarters of it slopes by less than 1%.
- **Should steep cloth between gentle cords count as a pool?** A flat panel with corners (0, 0, 3.025),
  (2.9, -0.5, 3), (5.8, 0, 3.025) and (2.9, 0.5, 3.05) slopes by 5%. It's "too level to drain", since
  none of its cords falls by 1%.
- **Should a design with a drain over the seating get a message of its own?** No heights can make it
  ready, but the report only gives the usual nearest miss. The ticket doesn't say that a drain wets
  the seating, and one on a peak, where no water gathers, does so too.
- **Is the search good enough on a fine net?** Take the first net in test/large.sh, and add 14 by 14
  seating areas, each 0.4 m square, every 0.7 m from (1, 1). The report is NOT READY, with a nearest
  miss that changes 12 poles, and it suggests a higher `--tries`. Lowering just `n0_30` and `n0_60` to
  2.5 is READY.
