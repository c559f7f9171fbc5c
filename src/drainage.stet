// Traces rain across the canopy. From each node, water takes the cord that falls most steeply, or
// else crosses a panel that falls away. It stops at a drip point if it's at a drain, or on the rim
// and can spill or go no lower, and otherwise in a hollow.
import ./banks { Bank }
import ./crossings { Crossing }
import ./design { Height }
import ./geometry { Link }
import ./plan { Loop, Plan, is_in_cloth }
import ./slopes { Corner, Drop, least_drop }

// A cord that leaves a node. `run` is its length in plan.
pub data Way { to: Size, run: F64, least_drop: Drop }

// A cord on the rim, seen from one end. `inner` is the bank's corner for that end.
pub data Eave { cord: Link, bank: Bank, inner: Corner }

// What water meets at one node.
pub data Junction {
  ways: List<Way>,
  crossings: List<Crossing>,
  eaves: List<Eave>,
  is_on_rim: Bool,
  is_in_cloth: Bool,
  has_drain: Bool,
}

// Whether the node is a drip point, and not in a hollow, if water stops there.
pub fn Junction.can_drip(self) -> Bool { @is_on_rim or @has_drain }

// The neighbours that water can run to. It pours off the cloth's edge sooner than follow a guy
// cord, which has the outside on both of its sides.
fn ways_from(plan: Plan, rim: Set<Link>, from: Size) -> List<Size> {
  claim from < plan.neighbours.size and every to in result { plan.neighbours[from].has(to) }
  claim every to in plan.neighbours[from] { result.has(to) or rim.has(Link { from, to }) }

  along_cloth = plan.neighbours[from].filter(
    to => not (rim.has(Link { from, to }) and rim.has(Link { from: to, to: from }))
  )
  if along_cloth.is_empty() { plan.neighbours[from] } else { along_cloth }
}

// Each way is a cord of the plan, with the drop that `fall` asks. Inside the rim, each cord is a
// way.
spec fn has_ways(plan: Plan, fall: F64, from: Size, ways: [Way]) -> Bool {
  from < plan.neighbours.size
    and (every way in ways {
      plan.neighbours[from].has(way.to)
        and way.least_drop == least_drop(plan, Link { from, to: way.to }, fall)
    })
    and (plan.rim.nodes.has(from) or every to in plan.neighbours[from] {
      any way in ways { way.to == to }
    })
}

// No way leads from the cloth out along a guy.
spec fn keeps_to_cloth(plan: Plan, from: Size, ways: [Way]) -> Bool {
  if is_in_cloth(plan, from) {
    every way in ways { is_in_cloth(plan, way.to) }
  }
}

pub spec fn is_surveyed(plan: Plan, fall: F64, junctions: [Junction]) -> Bool {
  junctions.size == plan.points.size and every from, junction in junctions {
    junction.is_on_rim == plan.rim.nodes.has(from)
      and junction.is_in_cloth == is_in_cloth(plan, from)
      and junction.has_drain == plan.drains.has(from)
      and (junction.is_on_rim or junction.eaves.is_empty())
      and has_ways(plan, fall, from, junction.ways)
      and keeps_to_cloth(plan, from, junction.ways)
      and crossings.are_crossings(plan, fall, from, junction.crossings)
  }
}

fn find_ways(plan: Plan, rim: Set<Link>, fall: F64, from: Size) -> List<Way> {
  proved require every side in rim { plan.rim.nodes.has(side.from) }
  claim has_ways(plan, fall, from, result)

  var ways = List<Way>()
  targets = ways_from(plan, rim, from)
  for at, to in targets {
    invariant ways.size == at and every done, way in ways {
      way.to == targets[done]
        and way.least_drop == least_drop(plan, Link { from, to: way.to }, fall)
    }

    cord = Link { from, to }
    run = cord.segment(plan.points).length()
    ways.push(Way { to, run, least_drop: least_drop(plan, cord, fall) })
  }

  ways
}

spec fn has_eave(eaves: [List<Eave>], node: Size, wanted: Eave) -> Bool {
  node < eaves.size and any eave in eaves[node] { identical(eave, wanted) }
}

spec fn has_bank(eaves: [List<Eave>], cord: Link, bank: Bank) -> Bool {
  has_eave(eaves, cord.from, Eave { cord, bank, inner: bank.start })
    and has_eave(eaves, cord.to, Eave { cord, bank, inner: bank.end })
}

// Each of the panel's first `count` sides that's on the rim has its eaves.
spec fn has_eaves(plan: Plan, eaves: [List<Eave>], index: Size, count: Int) -> Bool {
  panel = plan.panels[index]
  every at: Size {
    if at < count and at < panel.nodes.size and plan.rim.sides().has(panel.side(at).reversed()) {
      has_bank(eaves, panel.side(at), Bank(plan, index, at))
    }
  }
}

fn add_eave(edit eaves: List<List<Eave>>, node: Size, eave: Eave) {
  claim has_eave(eaves, node, eave)
  claim identical(eaves, (old eaves).with_item_at(node, (old eaves)[node] + [eave]))

  eaves[node].push(eave)
}

fn add_eaves(edit eaves: List<List<Eave>>, cord: Link, bank: Bank) {
  claim has_bank(eaves, cord, bank)
  claim every other: Link {
    every kept: Bank {
      if has_bank(old eaves, other, kept) { has_bank(eaves, other, kept) }
    }
  }

  claim eaves.size == (old eaves).size and every node, had in old eaves {
    node == cord.from or node == cord.to or had.size == eaves[node].size
  }

  add_eave(edit eaves, cord.from, Eave { cord, bank, inner: bank.start })
  add_eave(edit eaves, cord.to, Eave { cord, bank, inner: bank.end })
}

// The eaves at each node.
fn find_eaves(plan: Plan, rim: Set<Link>) -> List<List<Eave>> {
  proved require every side in rim {
    plan.rim.nodes.has(side.from) and plan.rim.nodes.has(side.to)
  }

  proved require every side: Link { rim.has(side) == plan.rim.sides().has(side) }
  claim result.size == plan.points.size
  claim every node, found in result { found.is_empty() or plan.rim.nodes.has(node) }
  claim every index, panel in plan.panels { has_eaves(plan, result, index, panel.nodes.size) }

  var eaves = List.filled(plan.points.size, List<Eave>())
  for index, panel in plan.panels {
    for at in 0..panel.nodes.size {
      side = panel.side(at)
      if rim.has(side.reversed()) { add_eaves(edit eaves, side, Bank(plan, index, at)) }
    }
  }

  eaves
}

// Every edge of the cloth has an eave at each end, so none can spill unseen.
pub spec fn has_every_eave(plan: Plan, junctions: [Junction]) -> Bool {
  every index, panel in plan.panels {
    has_eaves(plan, junctions.map(junction => junction.eaves), index, panel.nodes.size)
  }
}

pub fn survey(plan: Plan, fall: F64) -> List<Junction> {
  claim is_surveyed(plan, fall, result) and has_every_eave(plan, result)

  rim = Set.of(plan.rim.sides())
  rim_nodes = Set.of(plan.rim.nodes)
  corners = Set.of(plan.panels.flat_map(panel => panel.nodes))
  drains = Set.of(plan.drains)
  eaves = find_eaves(plan, rim)
  across = crossings.find_crossings(plan, fall)
  var junctions = List<Junction>()
  for node in 0..plan.points.size {
    invariant junctions.size == node and every from, junction in junctions {
      junction.is_on_rim == plan.rim.nodes.has(from)
        and junction.is_in_cloth == is_in_cloth(plan, from)
        and junction.has_drain == plan.drains.has(from)
        and (junction.is_on_rim or junction.eaves.is_empty())
        and has_ways(plan, fall, from, junction.ways)
        and keeps_to_cloth(plan, from, junction.ways)
        and crossings.are_crossings(plan, fall, from, junction.crossings)
    }

    ways = find_ways(plan, rim, fall, node)
    if corners.has(node) and not ways.all(way => corners.has(way.to)) {
      panic("water would leave the cloth along a guy")
    }

    junctions.push(Junction {
      ways,
      crossings: across[node],
      eaves: eaves[node],
      is_on_rim: rim_nodes.has(node),
      is_in_cloth: corners.has(node),
      has_drain: drains.has(node),
    })
  }

  prove identical(junctions.map(junction => junction.eaves), eaves)
  junctions
}

// Whether the cloth may slope outward across the cord.
pub fn Eave.spills(self, plan: Plan, heights: [Height]) -> Bool {
  if @bank.is_ruled { return @inner.least_rise(@cord, heights) > 0.0 }
  not @bank.stays_low(plan, @cord, heights, corner => corner.least_rise(@cord, heights) <= 0.0)
}

// Whether a cord leads from one node down to the other, by at least the least fall.
pub spec fn leads_down(junction: Junction, heights: [Height], from: Int, to: Int) -> Bool {
  0 <= from < heights.size and 0 <= to < heights.size and any way in junction.ways {
    way.to == to and heights[from] - heights[to] >= way.least_drop
  }
}

// Whether the cloth falls away from one node, in a panel whose lowest corner is the other.
spec fn leads_across(
  plan: Plan,
  junction: Junction,
  heights: [Height],
  from: Size,
  to: Int,
) -> Bool {
  any crossing in junction.crossings {
    crossing.leads_to(plan, heights, from) is some(end) and end == to
  }
}

pub spec fn can_cross(plan: Plan, junction: Junction, heights: [Height], from: Size) -> Bool {
  any crossing in junction.crossings { crossing.leads_to(plan, heights, from) is not none }
}

// Water stops at a drain, where the cloth spills it, or where it has no way down.
pub spec fn stops_at(plan: Plan, junction: Junction, heights: [Height], node: Size) -> Bool {
  junction.has_drain
    or (any eave in junction.eaves { eave.spills(plan, heights) })
    or (not can_cross(plan, junction, heights, node)
      and every way in junction.ways { not leads_down(junction, heights, node, way.to) })
}

// Where the water at a node goes next, which is the node itself if it stops there.
fn next_node(plan: Plan, junction: Junction, heights: [Height], node: Size) -> Size {
  claim result == node
    or leads_down(junction, heights, node, result)
    or leads_across(plan, junction, heights, node, result)
  claim result == node or (result < heights.size and heights[result] < heights[node])
  claim (result == node) == stops_at(plan, junction, heights, node)

  if junction.has_drain or junction.eaves.any(eave => eave.spills(plan, heights)) { return node }
  var next = node, steepest = 0.0
  for way in junction.ways {
    drop = heights[node] - heights[way.to]
    if drop < way.least_drop { continue }
    slope = F64(drop) / way.run
    if next == node or slope > steepest {
      next = way.to
      steepest = slope
    }
  }

  if next != node { return next }
  for crossing in junction.crossings {
    if crossing.leads_to(plan, heights, node) is some(to) { return to }
  }

  node
}

spec fn only_descends(next: [Size], heights: [Height]) -> Bool {
  next.size == heights.size and every node in 0..next.size {
    next[node] < next.size and (next[node] == node or heights[next[node]] < heights[node])
  }
}

// Where water gets to by taking one step at a time.
spec fn end_of(next: [Size], heights: [Height], node: Int) -> Int {
  decreases if 0 <= node < heights.size { heights[node] + 1_000_000_000_000_000 } else { 0 }

  if not (0 <= node < next.size == heights.size) or next[node] >= next.size { return node }
  if heights[next[node]] < heights[node] { end_of(next, heights, next[node]) } else { node }
}

// Each node's entry is further along its path, unless the path stops there.
spec fn is_ahead(ends: [Size], next: [Size], heights: [Height]) -> Bool {
  ends.size == next.size == heights.size and every node in 0..next.size {
    ends[node] < next.size
      and end_of(next, heights, ends[node]) == end_of(next, heights, node)
      and if next[node] == node { ends[node] == node } else { heights[ends[node]] < heights[node] }
  }
}

// Each pass at least doubles how far ahead a node looks, so long paths take few passes.
fn follow_to_ends(next: [Size], heights: [Height]) -> List<Size> {
  proved require only_descends(next, heights)
  claim is_ahead(result, next, heights)
  claim every node in 0..next.size { result[result[node]] == result[node] }

  var ends = copy next
  loop {
    var is_done = true
    for node in 0..ends.size {
      invariant if is_done {
        every done in 0..node { ends[ends[done]] == ends[done] }
      }

      further = ends[ends[node]]
      if further != ends[node] { is_done = false }
      ends[node] = further
    }

    if is_done { return ends }
  }
}

// Each node has one end, where water stops. It's either the node itself, or else it's lower, and is
// also the end of a node that a cord or a crossing leads down to.
pub spec fn is_traced(plan: Plan, junctions: [Junction], heights: [Height], ends: [Size]) -> Bool {
  ends.size == junctions.size == heights.size and every node in 0..ends.size {
    ends[node] < ends.size
      and ends[ends[node]] == ends[node]
      and (ends[node] == node) == stops_at(plan, junctions[node], heights, node)
      and (ends[node] == node
        or heights[ends[node]] < heights[node] and any to in 0..ends.size {
          (leads_down(junctions[node], heights, node, to)
              or leads_across(plan, junctions[node], heights, node, to))
            and ends[to] == ends[node]
        })
  }
}

// Returns the node at which each node's water stops.
pub fn trace(plan: Plan, junctions: [Junction], heights: [Height]) -> List<Size> {
  require heights.size == junctions.size
  claim is_traced(plan, junctions, heights, result)

  next = List.filled_by(junctions.size, node => next_node(plan, junctions[node], heights, node))
  follow_to_ends(next, heights)
}

// Water from the cloth stops on the cloth, since each of its steps is to a lower corner.
pub proof fn ends_on_cloth(
  plan: Plan,
  fall: F64,
  junctions: [Junction],
  heights: [Height],
  ends: [Size],
  node: Size,
) {
  require is_surveyed(plan, fall, junctions), is_traced(plan, junctions, heights, ends)
  require node < ends.size, is_in_cloth(plan, node)
  claim is_in_cloth(plan, ends[node])
  decreases heights[node] + 1_000_000_000_000_000

  prove every to: Size {
    if to < ends.size and heights[to] < heights[node] and is_in_cloth(plan, to) {
      is_in_cloth(plan, ends[to])
    }
  } by {
    ends_on_cloth(plan, fall, junctions, heights, ends, to)
  }
}
