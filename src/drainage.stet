// Traces rain across the canopy. From each node, water takes the cord that falls most steeply, or
// else crosses a panel that falls away. It stops at a drip point if it's at a drain, or on the rim
// and can spill or go no lower, and otherwise in a hollow.
import ./design { Height }
import ./junctions { Junction, is_surveyed }
import ./plan { Plan, is_in_cloth }

// Whether a cord leads from one node down to the other, by at least the least fall.
pub spec fn leads_down(junction: Junction, heights: [Height], from: Int, to: Int) -> Bool {
  0 <= from < heights.size and 0 <= to < heights.size and any way in junction.ways {
    way.to == to and heights[from] - heights[to] >= way.least_drop
  }
}

// Whether the cloth falls away from one node, in a panel whose lowest corner is the other.
spec fn leads_across(
  plan: Plan,
  junction: Junction,
  heights: [Height],
  from: Size,
  to: Int,
) -> Bool {
  any crossing in junction.crossings {
    crossing.leads_to(plan, heights, from) is some(end) and end == to
  }
}

pub spec fn can_cross(plan: Plan, junction: Junction, heights: [Height], from: Size) -> Bool {
  any crossing in junction.crossings { crossing.leads_to(plan, heights, from) is not none }
}

// Water stops at a drain, where the cloth spills it, or where it has no way down.
pub spec fn stops_at(plan: Plan, junction: Junction, heights: [Height], node: Size) -> Bool {
  junction.has_drain
    or (any eave in junction.eaves { eave.spills(plan, heights) })
    or (not can_cross(plan, junction, heights, node)
      and every way in junction.ways { not leads_down(junction, heights, node, way.to) })
}

// Where the water at a node goes next, which is the node itself if it stops there.
fn next_node(plan: Plan, junction: Junction, heights: [Height], node: Size) -> Size {
  claim result == node
    or leads_down(junction, heights, node, result)
    or leads_across(plan, junction, heights, node, result)
  claim result == node or (result < heights.size and heights[result] < heights[node])
  claim (result == node) == stops_at(plan, junction, heights, node)

  if junction.has_drain or junction.eaves.any(eave => eave.spills(plan, heights)) { return node }
  var next = node, steepest = 0.0
  for way in junction.ways {
    drop = heights[node] - heights[way.to]
    if drop < way.least_drop { continue }
    slope = F64(drop) / way.run
    if next == node or slope > steepest {
      next = way.to
      steepest = slope
    }
  }

  if next != node { return next }
  for crossing in junction.crossings {
    if crossing.leads_to(plan, heights, node) is some(to) { return to }
  }

  node
}

spec fn only_descends(next: [Size], heights: [Height]) -> Bool {
  next.size == heights.size and every node in 0..next.size {
    next[node] < next.size and (next[node] == node or heights[next[node]] < heights[node])
  }
}

// Where water gets to by taking one step at a time.
spec fn end_of(next: [Size], heights: [Height], node: Int) -> Int {
  decreases if 0 <= node < heights.size { heights[node] + 1_000_000_000_000_000 } else { 0 }

  if not (0 <= node < next.size == heights.size) or next[node] >= next.size { return node }
  if heights[next[node]] < heights[node] { end_of(next, heights, next[node]) } else { node }
}

// Each node's entry is further along its path, unless the path stops there.
spec fn is_ahead(ends: [Size], next: [Size], heights: [Height]) -> Bool {
  ends.size == next.size == heights.size and every node in 0..next.size {
    ends[node] < next.size
      and end_of(next, heights, ends[node]) == end_of(next, heights, node)
      and if next[node] == node { ends[node] == node } else { heights[ends[node]] < heights[node] }
  }
}

// Each pass at least doubles how far ahead a node looks, so long paths take few passes.
fn follow_to_ends(next: [Size], heights: [Height]) -> List<Size> {
  proved require only_descends(next, heights)
  claim is_ahead(result, next, heights)
  claim every node in 0..next.size { result[result[node]] == result[node] }

  var ends = copy next
  loop {
    var is_done = true
    for node in 0..ends.size {
      invariant if is_done {
        every done in 0..node { ends[ends[done]] == ends[done] }
      }

      further = ends[ends[node]]
      if further != ends[node] { is_done = false }
      ends[node] = further
    }

    if is_done { return ends }
  }
}

// Each node has one end, where water stops. It's either the node itself, or else it's lower, and is
// also the end of a node that a cord or a crossing leads down to.
pub spec fn is_traced(plan: Plan, junctions: [Junction], heights: [Height], ends: [Size]) -> Bool {
  ends.size == junctions.size == heights.size and every node in 0..ends.size {
    ends[node] < ends.size
      and ends[ends[node]] == ends[node]
      and (ends[node] == node) == stops_at(plan, junctions[node], heights, node)
      and (ends[node] == node
        or heights[ends[node]] < heights[node] and any to in 0..ends.size {
          (leads_down(junctions[node], heights, node, to)
              or leads_across(plan, junctions[node], heights, node, to))
            and ends[to] == ends[node]
        })
  }
}

// Returns the node at which each node's water stops.
pub fn trace(plan: Plan, junctions: [Junction], heights: [Height]) -> List<Size> {
  require heights.size == junctions.size
  claim is_traced(plan, junctions, heights, result)

  next = List.filled_by(junctions.size, node => next_node(plan, junctions[node], heights, node))
  follow_to_ends(next, heights)
}

// Water from the cloth stops on the cloth, since each of its steps is to a lower corner.
pub proof fn ends_on_cloth(
  plan: Plan,
  fall: F64,
  junctions: [Junction],
  heights: [Height],
  ends: [Size],
  node: Size,
) {
  require is_surveyed(plan, fall, junctions), is_traced(plan, junctions, heights, ends)
  require node < ends.size, is_in_cloth(plan, node)
  claim is_in_cloth(plan, ends[node])
  decreases heights[node] + 1_000_000_000_000_000

  prove every to: Size {
    if to < ends.size and heights[to] < heights[node] and is_in_cloth(plan, to) {
      is_in_cloth(plan, ends[to])
    }
  } by {
    ends_on_cloth(plan, fall, junctions, heights, ends, to)
  }
}
