# Notes

## What must always hold
1. Every cord is in tension, and every knot is balanced.
2. Every pole stands at one of its available heights, which is the same in every condition.
3. The water from each node only runs downhill, and ends at exactly one drip point or hollow. A node
   with a drain is never reported as a hollow.
4. A canopy is never called ready if, in any condition:
   - it would hold a pool, within the limits that README.md gives;
   - it has too little headroom;
   - water from the cloth lands on the guests, whatever guys it has;
   - a panel is wider than `span`;
   - an anchor or a cord exceeds its limit. A tension's excess of less than a millionth of a newton
     doesn't count.
5. The report only says that no pole heights work when none serve all conditions and limits together.
6. Adding anchors along a straight cord between two anchors, in line and at its height, never moves
   a knot.
7. Wherever the origin is, a tension exactly at its limit passes, and a slope of exactly `fall`
   drains, within the limits that README.md gives.

## Other rules

### The design
- Cords that come within a millimetre in plan count as touching. A cord that's shorter than that in
  plan, such as a vertical tie, is refused.
- The name of a node or a condition can't have a control character.
- A limit's number may be written with decimals if they're all 0, as in `700.0`.
- A design is refused if the cords are far too slack to carry the cloth in any condition.
- A design with panels that are too wide is refused before any heights are tried. The message counts
  them, and names the widest one's two furthest corners, or one such pair on a tie.
- If several drains are on the rim, the message names the first that was written.

### Weight and tension
- The weight of pooled water isn't added to the cloth's.
- A node that a panel's outline passes twice, as along a cord that ends inside it, counts as two of
  its corners, and takes two shares of its weight.
- A tension is that of the balanced net, before its knots' heights are rounded.

### Slopes
- Knots' heights are rounded to a micrometre, so a slope passes if moving its nodes by a micrometre
  or two would give it `fall`. Even with `fall 0`, level cloth and cords hold water.
- A triangle is flat, and a convex panel of four corners twists evenly along each side. In any other
  panel, the cloth only counts as falling away from a side if all of the corners are under a plane
  that does. A corner that's in line with the side, or behind it, may be above that plane by as much
  as the plane falls in half of the corner's distance from the side, up to a millimetre. That holds
  for crossing a panel, for level cords and for spills.
- A slope that's left in doubt counts as spilling, or as pooling. So a panel that's concave or has
  over four corners may be refused though it would work, and so may a node where a level edge bends
  just a little, or a gentle ridge that dips. More cords across the panel settle it.

### Where water goes
- Water isn't split between cords that are equally steep.
- If no cord falls from a node, but a panel runs straight past it or bends round it, and falls away
  from one of its two cords there, water runs to that panel's lowest corner.
- Water doesn't leave the cloth along a guy: it drips where it would without the guy. A drip point
  that's a corner of no panel wets nobody, in the verdict or in the search. It's listed with its
  nodes, and `lands` reads `no cloth drains here`.
- A node on the rim is a drip point if the cloth beside it slopes outward, or if water has no way
  down from it. That includes a node on a wall: there are no gutters.
- Runoff falls straight down from the cloth's drip points, even a drain on a peak, and from the whole
  of each rim cord that the cloth slopes toward.

### Pools
- A node can be a hollow even if it's on a pole or tied down. A hollow of several nodes is named for
  the lowest, and a drain between two hollows doesn't join them. A hollow's depth is 0 if the way out
  never rises, but falls too gently to drain.
- A panel is also too level if the cloth slopes by less than `fall` beside any one of its cords. With
  four corners, it has to be beside over 60% of their length. That slope is a mean over the corners,
  in which the near ones count most.
- A cord between panels is too level if it doesn't fall by `fall`, and along some of it the cloth
  falls away on neither side. That's so even if both of its ends drain.

### Headroom
- Headroom over seating is the lowest corner of any panel, or the lower end of any cord, that
  reaches over it. On a coarse net that can be less than the true headroom, and is never more than
  that of cloth that doesn't sag.
- A guy may come down below `clearance`.

### The search and the report
- The nearest miss is the choice of heights with the fewest faults, added up over all conditions. In
  each, a node counts once if it drains badly, and once for each row of the headroom table that it's
  too low for. A level panel or cord counts once, and an anchor or a cord once for each limit that
  it's over, however far.
- A try is one choice of heights, in all conditions. The default for `--tries` is divided by the
  number of conditions.
- The same design and `--tries` always give the same report.
- Heights, and headroom to spare, print rounded down to a millimetre, and pulls to the nearest newton.
- Every cord is over a limit of 0, however slight its tension.
- A limit on a cord names its nodes in the order of the `limit` line.
