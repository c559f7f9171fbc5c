// How the cloth slopes beside a cord. A panel needn't be flat, so it's judged by planes, each of
// which passes through the cord and one other corner of the panel.
import ./design { Height }
import ./geometry { Link, touching }
import ./plan { Loop, Plan }
import ./slopes { Corner }

// About how steep the panel is beside the middle of a side, along it and across it together. The
// slope across is a mean over the corners, up or down, in which the near ones count most.
fn steepness(plan: Plan, panel: Loop, side: Link, heights: [Height]) -> F64 {
  line = side.segment(plan.points)
  middle = line.from.mix(line.to, 0.5)
  var rise = 0.0
  var depth = 0.0
  var last_length = panel.side(panel.nodes.size - 1).segment(plan.points).length()
  for at, node in panel.nodes {
    length = panel.side(at).segment(plan.points).length()
    weight = (last_length + length) / (plan.points[node] - middle).length_squared()
    last_length = length
    if node == side.from or node == side.to { continue }
    corner = Corner(line, plan.points, node)
    rise += weight * corner.greatest_rise_or_fall(side, heights)
    depth += weight * corner.depth.abs()
  }

  (rise / depth).hypot(slopes.steepest_along(plan, side, heights)) / 1e6
}

// Whether too much of a panel slopes by less than `fall`. With four corners, it may do so toward
// one of them, beside two of its sides. With more, one such side can stand for most of the cloth.
pub fn is_too_gentle(plan: Plan, panel: Loop, heights: [Height], fall: F64) -> Bool {
  var whole = 0.0, gentle = 0.0
  for at in 0..panel.nodes.size {
    side = panel.side(at)
    length = side.segment(plan.points).length()
    whole += length

    // A side that falls is steep enough, and that's quicker to see.
    if slopes.steepest_along(plan, side, heights) >= fall * 1e6 { continue }
    if steepness(plan, panel, side, heights) >= fall { continue }
    if panel.nodes.size > 4 { return true }
    gentle += length
  }

  gentle > 0.6 * whole
}

// The cloth to the left of a cord. A triangle or a convex panel of four corners is ruled: its slope
// changes evenly along the cord, from that to the `start` corner to that to the `end` corner. In
// any other panel, every corner has a say.
pub data Bank { panel: Size, start: Corner, end: Corner, is_ruled: Bool }

// The bank of the side that starts at the panel's node number `at`.
pub fn Bank.new(plan: Plan, panel: Size, at: Size) -> Bank {
  ring = plan.panels[panel]
  line = ring.side(at).segment(plan.points)
  corners =
    (ring.nodes[at + 1..] + ring.nodes[..at + 1]).map(node => Corner(line, plan.points, node))

  // A corner that's in line with the cord, or beyond it, gives no plane.
  inward = corners.filter(corner => corner.depth >= touching)
  if inward.is_empty() {
    deepest = corners.max_by(corner => corner.depth) else panic("a panel has corners")
    return Bank { panel, start: deepest, end: deepest, is_ruled: true }
  }

  is_ruled = ring.nodes.size <= 4 and ring.outline(plan.points).is_convex()
  Bank { panel, start: inward[inward.size - 1], end: inward[0], is_ruled }
}

// The furthest that any corner may stand above a plane that falls away, in micrometres.
const greatest_allowance: F64 = 1000.0

// Whether the cloth beside all of the cord is sure to slope down as `is_low` asks of a corner. Taut
// cloth stays under any plane that all of its corners are under, so this looks for such a plane.
pub fn Bank.stays_low(
  self,
  plan: Plan,
  cord: Link,
  heights: [Height],
  is_low: fn(Corner) -> Bool,
) -> Bool {
  if not (is_low(@start) and is_low(@end)) { return false }
  line = cord.segment(plan.points)
  nodes = plan.panels[@panel].nodes
  var slope = -F64.infinity()
  for node in nodes {
    corner = Corner(line, plan.points, node)
    if corner.depth < touching { continue }
    if not is_low(corner) { return false }
    slope = max(slope, corner.least_rise(cord, heights) / corner.depth)
  }

  // A corner that gives no plane may stand a little above this one: by what the plane falls in half
  // of the corner's distance from the cord. In a narrow panel it lifts the cloth beside the cord by
  // nearly as much, so that's capped.
  nodes.all(node => {
    corner = Corner(line, plan.points, node)
    if corner.depth >= touching { return true }
    allowance = min(-slope * line.distance_to(plan.points[node]) / 2.0, greatest_allowance)
    corner.least_rise(cord, heights) <= slope * corner.depth + allowance
  })
}

pub fn Bank.falls_away(self, plan: Plan, cord: Link, heights: [Height], needed: F64) -> Bool {
  @stays_low(plan, cord, heights, corner => corner.spare_fall(cord, heights, needed) >= 0.0)
}
