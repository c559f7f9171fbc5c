// How the cloth slopes beside a cord. A panel needn't be flat, so it's judged by planes, each of
// which passes through the cord and one other corner of the panel.
import ./design { Height }
import ./geometry { Link, touching }
import ./plan { Plan }
import ./slopes { Corner }

// The cloth to the left of a cord. A triangle or a convex panel of four corners is ruled: its slope
// changes evenly along the cord, from that to the `start` corner to that to the `end` corner. In
// any other panel, every corner has a say.
pub data Bank { panel: Size, start: Corner, end: Corner, is_ruled: Bool }

// The bank of the side that starts at the panel's node number `at`.
pub fn Bank.new(plan: Plan, panel: Size, at: Size) -> Bank {
  ring = plan.panels[panel]
  line = ring.side(at).segment(plan.points)
  corners =
    (ring.nodes[at + 1..] + ring.nodes[..at + 1]).map(node => Corner(line, plan.points, node))

  // A corner that's in line with the cord, or beyond it, gives no plane.
  inward = corners.filter(corner => corner.depth >= touching)
  if inward.is_empty() {
    deepest = corners.max_by(corner => corner.depth) else panic("a panel has corners")
    return Bank { panel, start: deepest, end: deepest, is_ruled: true }
  }

  is_ruled = ring.nodes.size <= 4 and ring.outline(plan.points).is_convex()
  Bank { panel, start: inward[inward.size - 1], end: inward[0], is_ruled }
}

// The furthest that any corner may stand above a plane that falls away, in micrometres.
const greatest_allowance: F64 = 1000.0

// Whether the cloth beside all of the cord is sure to slope down as `is_low` asks of a corner. Taut
// cloth stays under any plane that all of its corners are under, so this looks for such a plane.
pub fn Bank.stays_low(
  self,
  plan: Plan,
  cord: Link,
  heights: [Height],
  is_low: fn(Corner) -> Bool,
) -> Bool {
  if not (is_low(@start) and is_low(@end)) { return false }
  line = cord.segment(plan.points)
  nodes = plan.panels[@panel].nodes
  var slope = -F64.infinity()
  for node in nodes {
    corner = Corner(line, plan.points, node)
    if corner.depth < touching { continue }
    if not is_low(corner) { return false }
    slope = max(slope, corner.least_rise(cord, heights) / corner.depth)
  }

  // A corner that gives no plane may stand a little above this one: by what the plane falls in half
  // of the corner's distance from the cord. In a narrow panel it lifts the cloth beside the cord by
  // nearly as much, so that's capped.
  nodes.all(node => {
    corner = Corner(line, plan.points, node)
    if corner.depth >= touching { return true }
    allowance = min(-slope * line.distance_to(plan.points[node]) / 2.0, greatest_allowance)
    corner.least_rise(cord, heights) <= slope * corner.depth + allowance
  })
}

pub fn Bank.falls_away(self, plan: Plan, cord: Link, heights: [Height], needed: F64) -> Bool {
  @stays_low(plan, cord, heights, corner => corner.spare_fall(cord, heights, needed) >= 0.0)
}
