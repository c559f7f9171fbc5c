// Traces rain across the canopy. From each node, water takes the cord that falls most steeply. It
// stops at a drip point if it's on the rim and can spill or go no lower, and otherwise in a hollow.
import ./banks { Bank, Corner }
import ./design { Height }
import ./geometry { Link }
import ./plan { Plan }

// In micrometres. Water never runs along a level cord, even if the design's `fall` is 0.
pub type Drop = Int where it >= 1

// A cord that leaves a node. `run` is its length in plan.
pub data Way { to: Size, run: F64, least_drop: Drop }

// A cord on the rim, seen from one end. The cloth there is the plane through the cord and `inner`.
pub data Eave { cord: Link, inner: Corner }

// What water meets at one node.
pub data Junction { ways: List<Way>, eaves: List<Eave>, is_on_rim: Bool }

// The sides of a panel. Cloth between level cords holds water, even if none of its corners does.
pub data Pan { sides: List<(Link, Drop)> }

pub fn least_drop(plan: Plan, cord: Link, fall: F64) -> Drop {
  drop = (cord.segment(plan.points).length() * fall * 1e6).round().to_int()
    else panic("lengths and slopes have a range")
  max(drop, 1)
}

pub fn find_pans(plan: Plan, fall: F64) -> List<Pan> {
  plan.panels.map(panel => Pan {
    sides: panel.sides().map(side => (side, least_drop(plan, side, fall))),
  })
}

pub fn Pan.is_level(self, heights: [Height]) -> Bool {
  @sides.all(((side, least)) => (heights[side.from] - heights[side.to]).abs() < least)
}

// The neighbours that water can run to. It pours off the cloth's edge sooner than follow a guy
// cord, which has the outside on both of its sides.
fn ways_from(plan: Plan, rim: Set<Link>, from: Size) -> List<Size> {
  along_cloth = plan.neighbours[from].filter(
    to => not (rim.has(Link { from, to }) and rim.has(Link { from: to, to: from }))
  )
  if along_cloth.is_empty() { plan.neighbours[from] } else { along_cloth }
}

pub fn survey(plan: Plan, fall: F64) -> List<Junction> {
  rim = Set.of(plan.rim.sides())
  var junctions = List.filled_by(plan.points.size, from => {
    ways = ways_from(plan, rim, from).map(to => {
      cord = Link { from, to }
      Way { to, run: cord.segment(plan.points).length(), least_drop: least_drop(plan, cord, fall) }
    })

    Junction { ways, eaves: [], is_on_rim: false }
  })

  for node in plan.rim.nodes { junctions[node].is_on_rim = true }

  for panel in plan.panels {
    for at, side in panel.sides() {
      if not rim.has(side.reversed()) { continue }
      bank = Bank(plan, panel, at)
      junctions[side.from].eaves.push(Eave { cord: side, inner: bank.start })
      junctions[side.to].eaves.push(Eave { cord: side, inner: bank.end })
      if bank.facing is some(inner) {
        for node in [side.from, side.to] { junctions[node].eaves.push(Eave { cord: side, inner }) }
      }
    }
  }

  junctions
}

// Whether the cloth slopes outward across the cord, by more than the rounding of its heights.
pub fn Eave.spills(self, heights: [Height]) -> Bool {
  @inner.rise(@cord, heights) > 2.0 * (1.0 + @inner.fraction.abs())
}

// Whether a cord leads from one node down to the other.
pub spec fn leads_down(junction: Junction, heights: [Height], from: Int, to: Int) -> Bool {
  0 <= from < heights.size
    and 0 <= to < heights.size
    and heights[to] < heights[from]
    and any way in junction.ways { way.to == to }
}

// Where the water at a node goes next, which is the node itself if it stops there.
fn next_node(junction: Junction, heights: [Height], node: Size) -> Size {
  claim result == node or leads_down(junction, heights, node, result)

  if junction.eaves.any(eave => eave.spills(heights)) { return node }
  var next = node, steepest = 0.0
  for way in junction.ways {
    drop = heights[node] - heights[way.to]
    if drop < way.least_drop { continue }
    slope = F64(drop) / way.run
    if next == node or slope > steepest {
      next = way.to
      steepest = slope
    }
  }

  next
}

spec fn only_descends(next: [Size], heights: [Height]) -> Bool {
  next.size == heights.size and every node in 0..next.size {
    next[node] < next.size and (next[node] == node or heights[next[node]] < heights[node])
  }
}

// Where water gets to by taking one step at a time.
spec fn end_of(next: [Size], heights: [Height], node: Int) -> Int {
  decreases if 0 <= node < heights.size { heights[node] + 1_000_000_000_000_000 } else { 0 }

  if not (0 <= node < next.size == heights.size) or next[node] >= next.size { return node }
  if heights[next[node]] < heights[node] { end_of(next, heights, next[node]) } else { node }
}

// Each node's entry is further along its path, unless the path stops there.
spec fn is_ahead(ends: [Size], next: [Size], heights: [Height]) -> Bool {
  ends.size == next.size == heights.size and every node in 0..next.size {
    ends[node] < next.size
      and end_of(next, heights, ends[node]) == end_of(next, heights, node)
      and if next[node] == node { ends[node] == node } else { heights[ends[node]] < heights[node] }
  }
}

// Each pass at least doubles how far ahead a node looks, so long paths take few passes.
fn follow_to_ends(next: [Size], heights: [Height]) -> List<Size> {
  proved require only_descends(next, heights)
  claim is_ahead(result, next, heights)
  claim every node in 0..next.size { result[result[node]] == result[node] }

  var ends = copy next
  loop {
    var is_done = true
    for node in 0..ends.size {
      invariant if is_done {
        every done in 0..node { ends[ends[done]] == ends[done] }
      }

      further = ends[ends[node]]
      if further != ends[node] { is_done = false }
      ends[node] = further
    }

    if is_done { return ends }
  }
}

// Each node has one end, where water stops. It's either the node itself, or else it's lower, and is
// also the end of a node that a cord leads down to.
pub spec fn is_traced(junctions: [Junction], heights: [Height], ends: [Size]) -> Bool {
  ends.size == junctions.size == heights.size and every node in 0..ends.size {
    ends[node] < ends.size
      and ends[ends[node]] == ends[node]
      and (ends[node] == node
        or heights[ends[node]] < heights[node] and any to in 0..ends.size {
          leads_down(junctions[node], heights, node, to) and ends[to] == ends[node]
        })
  }
}

// Returns the node at which each node's water stops.
pub fn trace(junctions: [Junction], heights: [Height]) -> List<Size> {
  require heights.size == junctions.size
  claim is_traced(junctions, heights, result)

  next = List.filled_by(junctions.size, node => next_node(junctions[node], heights, node))
  follow_to_ends(next, heights)
}
