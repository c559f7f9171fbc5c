// Where water can leave a node across the cloth. At a convex corner, cloth can only slope as the
// two cords do. But a panel may run straight past a node, or bend round it, and then it can fall
// away where no cord does.
import ./banks { Bank }
import ./design { Height }
import ./geometry { Link }
import ./plan { Plan }
import ./slopes

// One of the two sides at such a corner, and the least slope that drains it.
pub data Crossing { cord: Link, bank: Bank, fall: F64 }

// Each crossing is of a panel that the node is a corner of, and needs the design's `fall`.
pub spec fn are_crossings(plan: Plan, fall: F64, node: Size, crossings: [Crossing]) -> Bool {
  every crossing in crossings {
    crossing.bank.panel < plan.panels.size
      and plan.panels[crossing.bank.panel].nodes.has(node)
      and identical(crossing.fall, fall)
  }
}

// The crossings at each node.
pub fn find_crossings(plan: Plan, fall: F64) -> List<List<Crossing>> {
  claim result.size == plan.points.size
  claim every node, found in result { are_crossings(plan, fall, node, found) }

  var crossings = List.filled(plan.points.size, List<Crossing>())
  for index, panel in plan.panels {
    outline = panel.outline(plan.points)
    for at in 0..panel.nodes.size {
      if outline.turns_left_after(at) { continue }
      next = (at + 1) % panel.nodes.size
      for side in [at, next] {
        crossing = Crossing { cord: panel.side(side), bank: Bank(plan, index, side), fall }
        crossings[panel.nodes[next]].push(crossing)
      }
    }
  }

  crossings
}

// The panel's lowest corner, if the cloth falls away from the node.
pub fn Crossing.leads_to(self, plan: Plan, heights: [Height], from: Size) -> Size? {
  claim if result is some(to) {
    plan.panels[@bank.panel].nodes.has(to) and to < heights.size and heights[to] < heights[from]
  }

  needed = slopes.needed_across(plan, @cord, heights, @fall)
  if not @bank.falls_away(plan, @cord, heights, needed) { return none }
  lowest =
    plan.panels[@bank.panel].nodes.min_by(node => heights[node]) else panic("a panel has corners")
  if heights[lowest] < heights[from] { lowest } else { none }
}
