# Notes

## Open questions
- Should a flat panel that slopes by exactly `fall` drain if none of its sides runs straight
  downhill, as on a diamond? Rule 13 says so, but a panel between gentle cords is to stay as it is.
  For now it's said to pool, and README.md gives that as a limit.

## What must always hold
1. Every cord is in tension, and every knot is balanced.
2. Every pole stands at one of the heights that I have for it.
3. The water from each node ends at exactly one drip point or hollow, and only runs downhill.
4. A canopy that would hold a pool is never called ready, within the limits that README.md gives.
5. A canopy with too little headroom is never called ready.
6. Water from the cloth never lands on the guests under a ready canopy, whatever guys it has.
7. I'm only told that no pole heights work when none serve all conditions and limits together.
8. A canopy with a panel wider than `span` is never called ready.
9. A ready canopy, at one set of heights, has no pool, enough headroom and dry guests in every
   condition.
10. No anchor or cord of a ready canopy exceeds its limit in any condition. A tension's excess of
    less than a millionth of a newton doesn't count.
11. No node with a drain is ever reported as a hollow.
12. Adding anchors along a straight cord between two anchors, in line and at its height, never moves
    a knot.
13. A slope of exactly `fall` drains, and a tension exactly at its limit passes, wherever the origin
    is.

## Other rules
- Headroom counts over each seating area (`headroom`), and by a lower figure under all of the cloth
  (`clearance`), since guests walk about too.
- Seating that the canopy doesn't cover isn't a fault, but the report says that it's uncovered.
- The cloth has weight, which makes its knots sag. The weight of pooled water isn't added, and nor
  is wind.
- Water stands unless a cord or the cloth falls by `fall`. Knots' heights are rounded to a
  micrometre, so a slope passes if moving its nodes by a micrometre or two would give it that. Even
  with `fall 0`, level cloth and cords hold water.
- Water runs from node to node along the cord that falls most steeply. It isn't split on a tie.
- If no cord falls, but a panel runs straight past the node or bends round it, and falls away from
  one of its two cords there, water runs to that panel's lowest corner.
- Water doesn't leave the cloth along a guy cord: it drips where it would without the guy.
- A node on the rim is a drip point if the cloth beside it slopes outward, or if water has no way
  down from it. That includes a node on a wall: there are no gutters.
- A triangle is flat, and a convex panel of four corners twists evenly along each side. In any
  other panel, the cloth only counts as falling away from a side if all of the corners are under a
  plane that does. A corner that's in line with the side, or behind it, may be above that plane by
  as much as the plane falls in half of the corner's distance from the side, up to a millimetre.
  That holds for crossing a panel, for level cords and for spills.
- Where a panel's corners leave its slope in doubt, it counts as spilling, or as pooling. So a panel
  that's concave or has over four corners may be refused though it would work, and so may a node
  where a level edge bends just a little, or a gentle ridge that dips. More cords across the panel
  settle it.
- Runoff is water from the cloth. A drip point that's a corner of no panel wets nobody, in the
  verdict or in the search. It's listed with its nodes, and `lands` reads `no cloth drains here`.
- Runoff falls straight down from the cloth's drip points, and from the whole of each rim cord that
  the cloth slopes toward. Seating is wet if it's closer to any of that than `splash`.
- A drain's water is runoff too, even if it's on a peak and only takes its own node's water.
- A node inside the rim with no way down and no drain is a hollow, even if it's on a pole or tied
  down. Neighbouring ones are one hollow, named for the lowest. A drain between two doesn't join
  them.
- A hollow's depth is how far its water would rise before it could get, along cords, to the rim or
  to a drain. It's 0 if the way there never rises, but falls too gently to drain.
- If several drains are on the rim, the message names the first that was written.
- A panel holds water too if none of its cords falls, or if the cloth slopes by less than `fall`
  beside any one of them. With four corners, it has to be beside over 60% of their length. That
  slope is a mean over the corners, in which the near ones count most. A panel that's too level, by
  these rules or for its breadth, is listed apart from the hollows, since no node drains to it, and
  the shape isn't ready.
- So does a cord between panels, if it doesn't fall and along some of it the cloth falls away on
  neither side. That's so even if both of its ends drain, or have drains. Such cords are listed too.
- Headroom over seating is the lowest corner of any panel, or the lower end of any cord, that
  reaches over it. On a coarse net that can be less than the true headroom, and is never more than
  that of cloth that doesn't sag.
- A guy cord, with no cloth on either side, may come down below `clearance`. Over seating, it still
  needs the `headroom`.
- A design with panels that are too wide is refused before any heights are tried. The message counts
  them, and names the widest one's two furthest corners, or one such pair on a tie.
- A node that a panel's outline passes twice, as along a cord that ends inside it, counts as two of
  its corners, and takes two shares of its weight.
- Cords that come within a millimetre in plan count as touching. A cord that's shorter than that in
  plan, such as a vertical tie, is refused.
- Heights, and headroom to spare, print rounded down to a millimetre. Tensions are rounded up to a
  newton, and pulls to the nearest. A limit is compared with that rounded figure. No tension prints
  as 0, so every cord is over a limit of 0.
- A tension is that of the balanced net, before its knots' heights are rounded.
- A condition is judged just as the design would be with its settings written in. So if the cords
  are far too slack to carry the cloth in any condition, the design is refused.
- A condition's name, like a node's, can't have a control character.
- A limit's number may be written with decimals if they're all 0, as in `700.0`.
- A limit on a cord names its nodes in the order of the `limit` line.
- The nearest miss is the choice of heights with the fewest faults, added up over all conditions. In
  each, a node counts once if it drains badly, and once for each row of the headroom table that it's
  too low for. A level panel or cord counts once, and an anchor or a cord once for each limit that
  it's over, however far.
- A try is one choice of heights, in all conditions. The default for `--tries` is divided by the
  number of conditions.
- The same design and `--tries` always give the same report.
