// Finds the panels that are too level to drain. Level cloth holds water, even if none of its
// corners does. `can_shed` is the whole rule.
import ./design { Height }
import ./geometry { Link }
import ./plan { Loop, Plan }
import ./slopes { Corner, Drop, has_fall, least_drop }

// The panel isn't level as a whole. And all of its sides fall, or else one does and the cloth isn't
// too gentle beside the rest.
spec fn can_shed(plan: Plan, fall: F64, heights: [Height], panel: Loop) -> Bool {
  has_relief(plan, fall, heights, panel)
    and (any side in panel.sides() { has_fall(plan, fall, heights, side) })
    and ((every side in panel.sides() { has_fall(plan, fall, heights, side) })
      or not is_too_gentle(plan, panel, heights, fall))
}

// This doesn't rest on the pans below.
pub spec fn has_no_level_panel(plan: Plan, fall: F64, heights: [Height]) -> Bool {
  every panel in plan.panels { can_shed(plan, fall, heights, panel) }
}

fn least_relief(plan: Plan, panel: Loop, fall: F64) -> Drop {
  slopes.drop_over(panel.outline(plan.points).breadth(), fall)
}

// Whether one of the panel's corners is above another by `fall` of its breadth.
spec fn has_relief(plan: Plan, fall: F64, heights: [Height], panel: Loop) -> Bool {
  any high in panel.nodes {
    any low in panel.nodes {
      high < heights.size
        and low < heights.size
        and heights[high] - heights[low] >= least_relief(plan, panel, fall)
    }
  }
}

// How far the panel's highest corner is above its lowest.
fn relief(panel: Loop, heights: [Height]) -> Int {
  claim every node in panel.nodes { node < heights.size }
  claim any high in panel.nodes {
    any low in panel.nodes { result == heights[high] - heights[low] }
  }

  claim every high in panel.nodes {
    every low in panel.nodes { heights[high] - heights[low] <= result }
  }

  var highest = heights[panel.nodes[0]], lowest = highest
  for at, node in panel.nodes {
    invariant any high in panel.nodes { high < heights.size and heights[high] == highest }
    invariant any low in panel.nodes { low < heights.size and heights[low] == lowest }
    invariant every done in panel.nodes[..at] {
      done < heights.size and lowest <= heights[done] <= highest
    }

    highest = max(highest, heights[node])
    lowest = min(lowest, heights[node])
  }

  highest - lowest
}

// About how steep the panel is beside the middle of a side, along it and across it together. The
// slope across is a mean over the corners, up or down, in which the near ones count most.
fn steepness(plan: Plan, panel: Loop, side: Link, heights: [Height]) -> F64 {
  line = side.segment(plan.points)
  middle = line.from.mix(line.to, 0.5)
  var rise = 0.0
  var depth = 0.0
  var last_length = panel.side(panel.nodes.size - 1).segment(plan.points).length()
  for at, node in panel.nodes {
    length = panel.side(at).segment(plan.points).length()
    weight = (last_length + length) / (plan.points[node] - middle).length_squared()
    last_length = length
    if node == side.from or node == side.to { continue }
    corner = Corner(line, plan.points, node)
    rise += weight * corner.greatest_rise_or_fall(side, heights)
    depth += weight * corner.depth.abs()
  }

  (rise / depth).hypot(slopes.steepest_along(plan, side, heights)) / 1e6
}

// Whether too much of a panel slopes by less than `fall`. With four corners, it may do so toward
// one of them, beside two of its sides. With more, one such side can stand for most of the cloth.
fn is_too_gentle(plan: Plan, panel: Loop, heights: [Height], fall: F64) -> Bool {
  var whole = 0.0, gentle = 0.0
  for at in 0..panel.nodes.size {
    side = panel.side(at)
    length = side.segment(plan.points).length()
    whole += length

    // A side that falls is steep enough, and that's quicker to see.
    if slopes.steepest_along(plan, side, heights) >= fall * 1e6 { continue }
    if steepness(plan, panel, side, heights) >= fall { continue }
    if panel.nodes.size > 4 { return true }
    gentle += length
  }

  gentle > 0.6 * whole
}

// What a panel needs in order to shed, whichever heights it has: the drop along each side, and how
// far its highest corner has to be above its lowest.
pub data Pan { sides: List<(Link, Drop)>, least_relief: Drop }

spec fn is_pan_of(plan: Plan, fall: F64, panel: Loop, pan: Pan) -> Bool {
  sides = panel.sides()
  pan.least_relief == least_relief(plan, panel, fall)
    and pan.sides.size == sides.size
    and every at, side in sides {
      pan.sides[at].0 == side and pan.sides[at].1 == least_drop(plan, side, fall)
    }
}

pub spec fn are_pans(plan: Plan, fall: F64, pans: [Pan]) -> Bool {
  pans.size == plan.panels.size
    and every at, panel in plan.panels { is_pan_of(plan, fall, panel, pans[at]) }
}

fn make_pan(plan: Plan, fall: F64, panel: Loop) -> Pan {
  claim is_pan_of(plan, fall, panel, result)

  Pan {
    sides: panel.sides().map(side => (side, least_drop(plan, side, fall))),
    least_relief: least_relief(plan, panel, fall),
  }
}

pub fn find_pans(plan: Plan, fall: F64) -> List<Pan> {
  claim are_pans(plan, fall, result)

  plan.panels.map(panel => make_pan(plan, fall, panel))
}

fn Pan.sheds(self, plan: Plan, fall: F64, heights: [Height], panel: Loop) -> Bool {
  proved require is_pan_of(plan, fall, panel, self)
  claim result == can_shed(plan, fall, heights, panel)

  if relief(panel, heights) < @least_relief { return false }
  var any_falls = false, all_fall = true
  for at, (side, least) in @sides {
    invariant any_falls == any done in 0..at { has_fall(plan, fall, heights, panel.sides()[done]) }
    invariant all_fall == every done in 0..at { has_fall(plan, fall, heights, panel.sides()[done]) }

    if (heights[side.from] - heights[side.to]).abs() >= least {
      any_falls = true
    } else {
      all_fall = false
    }
  }

  any_falls and (all_fall or not is_too_gentle(plan, panel, heights, fall))
}

pub fn find(plan: Plan, fall: F64, pans: [Pan], heights: [Height]) -> List<Size> {
  proved require are_pans(plan, fall, pans)
  claim result.is_empty() == has_no_level_panel(plan, fall, heights)

  var level = List<Size>()
  for at, panel in plan.panels {
    if not pans[at].sheds(plan, fall, heights, panel) { level.push(at) }
  }

  level
}
