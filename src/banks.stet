// How the cloth slopes beside a cord. A panel needn't be flat, so it's judged by planes, each of
// which passes through the cord and one other corner of the panel.
import ./design { Height }
import ./geometry { Link, touching }
import ./plan { Loop, Plan }

// A panel's corner, as seen from one of its sides. Its foot is at `fraction` of that cord's length,
// and it's `depth` metres to the left.
pub data Corner { node: Size, fraction: F64, depth: F64 }

// How far the corner is above its foot, in micrometres.
pub fn Corner.rise(self, cord: Link, heights: [Height]) -> F64 {
  start = heights[cord.from]
  F64(heights[@node] - start) - @fraction * F64(heights[cord.to] - start)
}

// The cloth to the left of a cord, by the corner that sets its slope at each end. Where a large
// panel's edge bends only a little, those say nothing about the middle of the cord. So if another
// corner has a wider view of the cord than they do, that's `facing`. Only with three or four
// corners is a panel ruled, so that its slope changes evenly from one end to the other.
pub data Bank { start: Corner, end: Corner, facing: Corner?, is_ruled: Bool }

// The cotangent of the angle that a cord fills, seen from the corner.
fn Corner.narrowness(self, run: F64) -> F64 {
  (@fraction * (@fraction - 1.0) * run * run + @depth * @depth) / (run * @depth)
}

// The bank of the side that starts at the panel's node number `at`.
pub fn Bank.new(plan: Plan, panel: Loop, at: Size) -> Bank {
  line = panel.side(at).segment(plan.points)
  corners = (panel.nodes[at + 1..] + panel.nodes[..at + 1]).map(node => Corner {
    node,
    fraction: line.fraction_at(plan.points[node]),
    depth: line.offset_of(plan.points[node]),
  })

  is_ruled = panel.nodes.size <= 4

  // Corners in line with the cord, or beyond it, say nothing about the slope across it.
  inward = corners.filter(corner => corner.depth >= touching)
  if inward.is_empty() {
    deepest = corners.max_by(corner => corner.depth) else panic("a panel has corners")
    return Bank { start: deepest, end: deepest, facing: none, is_ruled }
  }

  run = line.length()
  start = inward[inward.size - 1]
  end = inward[0]
  widest = inward.min_by(corner => corner.narrowness(run)) else panic("there's an inward corner")
  is_wider = widest.narrowness(run) < min(start.narrowness(run), end.narrowness(run))
  Bank { start, end, facing: if is_wider { widest } else { none }, is_ruled }
}
