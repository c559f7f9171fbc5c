// How the cloth slopes beside a cord. A panel needn't be flat, so it's judged by planes, each of
// which passes through the cord and one other corner of the panel.
import ./design { Height }
import ./geometry { Link, touching }
import ./plan { Loop, Plan }

// A panel's corner, as seen from one of its sides. Its foot is at `fraction` of that cord's length,
// and it's `depth` metres to the left.
pub data Corner { node: Size, fraction: F64, depth: F64 }

// How far the corner is above its foot, in micrometres.
pub fn Corner.rise(self, cord: Link, heights: [Height]) -> F64 {
  start = heights[cord.from]
  F64(heights[@node] - start) - @fraction * F64(heights[cord.to] - start)
}

// The cloth to the left of a cord, by the corner that sets its slope at each end.
pub data Bank { start: Corner, end: Corner }

// The bank of the side that starts at the panel's node number `at`.
pub fn Bank.new(plan: Plan, panel: Loop, at: Size) -> Bank {
  line = panel.side(at).segment(plan.points)
  corners = (panel.nodes[at + 1..] + panel.nodes[..at + 1]).map(node => Corner {
    node,
    fraction: line.fraction_at(plan.points[node]),
    depth: line.offset_of(plan.points[node]),
  })

  // Corners in line with the cord say nothing about the slope across it, and nor do those beyond
  // it.
  deepest = corners.max_by(corner => corner.depth) else panic("a panel has corners")
  Bank {
    start: corners.last_where(corner => corner.depth >= touching) else deepest,
    end: corners.first_where(corner => corner.depth >= touching) else deepest,
  }
}
