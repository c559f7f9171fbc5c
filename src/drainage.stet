// Traces rain across the canopy. From each node, water takes the cord that falls most steeply. It
// stops at a drip point if it's on the rim and can spill or go no lower, and otherwise in a hollow.
import ./design { Height }
import ./geometry { Link, Segment, touching }
import ./plan { Plan }

// In micrometres. Water never runs along a level cord, even if the design's `fall` is 0.
type Drop = Int where it >= 1

// A cord that leaves a node. `run` is its length in plan.
pub data Way { to: Size, run: F64, least_drop: Drop }

// A cord on the rim, seen from one end. The cloth there is the plane through the cord and `inner`,
// whose foot on the cord is at `fraction` of its length.
pub data Eave { cord: Link, inner: Size, fraction: F64 }

// What water meets at one node.
pub data Junction { ways: List<Way>, eaves: List<Eave>, is_on_rim: Bool }

// `others` are the panel's nodes in order, leading away from the cord's start. Those in line with
// the cord say nothing about the slope across it, and nor do those beyond it.
fn make_eave(plan: Plan, cord: Link, others: [Size], inward: F64) -> Eave {
  line: Segment = cord.segment(plan.points)
  depths = others.map(node => line.offset_of(plan.points[node]) * inward)
  at = depths.find_where(depth => depth >= touching)
    else (depths.find_max_by(depth => depth) else panic("a panel has corners"))
  Eave { cord, inner: others[at], fraction: line.fraction_at(plan.points[others[at]]) }
}

pub fn survey(plan: Plan, fall: F64) -> List<Junction> {
  var junctions = List.filled_by(plan.points.size, from => {
    ways = plan.neighbours[from].map(to => {
      run = Link { from, to }.segment(plan.points).length()
      drop = (run * fall * 1e6).round().to_int() else panic("lengths and slopes have a range")
      Way { to, run, least_drop: max(drop, 1) }
    })

    Junction { ways, eaves: [], is_on_rim: false }
  })

  for node in plan.rim.nodes { junctions[node].is_on_rim = true }

  rim = Set.of(plan.rim.sides())
  for panel in plan.panels {
    for at, side in panel.sides() {
      back = Link { from: side.to, to: side.from }
      if not rim.has(back) { continue }
      onward = panel.nodes[at + 1..] + panel.nodes[..at + 1]
      junctions[side.from].eaves.push(make_eave(plan, side, onward.reversed(), 1.0))
      junctions[side.to].eaves.push(make_eave(plan, back, onward, -1.0))
    }
  }

  junctions
}

// Whether the cloth slopes outward across the cord, by more than the rounding of its heights.
pub fn Eave.spills(self, heights: [Height]) -> Bool {
  start = heights[@cord.from]
  rise = F64(heights[@inner] - start) - @fraction * F64(heights[@cord.to] - start)
  rise > 2.0 * (1.0 + @fraction.abs())
}

// Where the water at a node goes next, which is the node itself if it stops there.
fn next_node(junction: Junction, heights: [Height], node: Size) -> Size {
  if junction.eaves.any(eave => eave.spills(heights)) { return node }
  var next = node, steepest = 0.0
  for way in junction.ways {
    drop = heights[node] - heights[way.to]
    if drop < way.least_drop { continue }
    slope = F64(drop) / way.run
    if next == node or slope > steepest {
      next = way.to
      steepest = slope
    }
  }

  next
}

// Each pass at least doubles how far ahead a node looks, so long paths take few passes.
fn follow_to_ends(next: [Size]) -> List<Size> {
  var ends = copy next
  loop {
    var is_done = true
    for node in 0..ends.size {
      further = ends[ends[node]]
      if further != ends[node] { is_done = false }
      ends[node] = further
    }

    if is_done { return ends }
  }
}

// Returns the node at which each node's water stops.
pub fn trace(junctions: [Junction], heights: [Height]) -> List<Size> {
  follow_to_ends(List.filled_by(junctions.size, node => next_node(junctions[node], heights, node)))
}
