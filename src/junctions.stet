// Surveys the net for what water can meet at each node. None of this depends on the heights, so
// it's done once, and drainage.stet follows it for each choice of them.
import ./crossings { Crossing }
import ./geometry { Link }
import ./plan { Plan, is_in_cloth }
import ./slopes { Drop, least_drop }
import ./spills { Eave }

// A cord that leaves a node. `run` is its length in plan.
pub data Way { to: Size, run: F64, least_drop: Drop }

// What water meets at one node.
pub data Junction {
  ways: List<Way>,
  crossings: List<Crossing>,
  eaves: List<Eave>,
  is_on_rim: Bool,
  is_in_cloth: Bool,
  has_drain: Bool,
}

// Whether the node is a drip point, and not in a hollow, if water stops there.
pub fn Junction.can_drip(self) -> Bool { @is_on_rim or @has_drain }

// The neighbours that water can run to. It pours off the cloth's edge sooner than follow a guy
// cord, which has the outside on both of its sides.
fn ways_from(plan: Plan, rim: Set<Link>, from: Size) -> List<Size> {
  claim from < plan.neighbours.size and every to in result { plan.neighbours[from].has(to) }
  claim every to in plan.neighbours[from] { result.has(to) or rim.has(Link { from, to }) }

  along_cloth = plan.neighbours[from].filter(
    to => not (rim.has(Link { from, to }) and rim.has(Link { from: to, to: from }))
  )
  if along_cloth.is_empty() { plan.neighbours[from] } else { along_cloth }
}

// Each way is a cord of the plan, with the drop that `fall` asks. Inside the rim, each cord is a
// way.
spec fn has_ways(plan: Plan, fall: F64, from: Size, ways: [Way]) -> Bool {
  from < plan.neighbours.size
    and (every way in ways {
      plan.neighbours[from].has(way.to)
        and way.least_drop == least_drop(plan, Link { from, to: way.to }, fall)
    })
    and (plan.rim.nodes.has(from) or every to in plan.neighbours[from] {
      any way in ways { way.to == to }
    })
}

fn find_ways(plan: Plan, rim: Set<Link>, fall: F64, from: Size) -> List<Way> {
  proved require every side in rim { plan.rim.nodes.has(side.from) }
  claim has_ways(plan, fall, from, result)

  var ways = List<Way>()
  targets = ways_from(plan, rim, from)
  for at, to in targets {
    invariant ways.size == at and every done, way in ways {
      way.to == targets[done]
        and way.least_drop == least_drop(plan, Link { from, to: way.to }, fall)
    }

    cord = Link { from, to }
    run = cord.segment(plan.points).length()
    ways.push(Way { to, run, least_drop: least_drop(plan, cord, fall) })
  }

  ways
}

// No way leads from the cloth out along a guy.
spec fn keeps_to_cloth(plan: Plan, from: Size, ways: [Way]) -> Bool {
  if is_in_cloth(plan, from) {
    every way in ways { is_in_cloth(plan, way.to) }
  }
}

pub spec fn is_surveyed(plan: Plan, fall: F64, junctions: [Junction]) -> Bool {
  junctions.size == plan.points.size and every from, junction in junctions {
    junction.is_on_rim == plan.rim.nodes.has(from)
      and junction.is_in_cloth == is_in_cloth(plan, from)
      and junction.has_drain == plan.drains.has(from)
      and (junction.is_on_rim or junction.eaves.is_empty())
      and has_ways(plan, fall, from, junction.ways)
      and keeps_to_cloth(plan, from, junction.ways)
      and crossings.are_crossings(plan, fall, from, junction.crossings)
  }
}

// Every edge of the cloth has an eave at each end, so none can spill unseen.
pub spec fn has_every_eave(plan: Plan, junctions: [Junction]) -> Bool {
  every index, panel in plan.panels {
    spills.has_eaves(plan, junctions.map(junction => junction.eaves), index, panel.nodes.size)
  }
}

pub fn survey(plan: Plan, fall: F64) -> List<Junction> {
  claim is_surveyed(plan, fall, result) and has_every_eave(plan, result)

  rim = Set.of(plan.rim.sides())
  rim_nodes = Set.of(plan.rim.nodes)
  corners = Set.of(plan.panels.flat_map(panel => panel.nodes))
  drains = Set.of(plan.drains)
  eaves = spills.find_eaves(plan, rim)
  across = crossings.find_crossings(plan, fall)
  var junctions = List<Junction>()
  for node in 0..plan.points.size {
    invariant junctions.size == node and every from, junction in junctions {
      junction.is_on_rim == plan.rim.nodes.has(from)
        and junction.is_in_cloth == is_in_cloth(plan, from)
        and junction.has_drain == plan.drains.has(from)
        and (junction.is_on_rim or junction.eaves.is_empty())
        and has_ways(plan, fall, from, junction.ways)
        and keeps_to_cloth(plan, from, junction.ways)
        and crossings.are_crossings(plan, fall, from, junction.crossings)
    }

    ways = find_ways(plan, rim, fall, node)
    if corners.has(node) and not ways.all(way => corners.has(way.to)) {
      panic("water would leave the cloth along a guy")
    }

    junctions.push(Junction {
      ways,
      crossings: across[node],
      eaves: eaves[node],
      is_on_rim: rim_nodes.has(node),
      is_in_cloth: corners.has(node),
      has_drain: drains.has(node),
    })
  }

  prove identical(junctions.map(junction => junction.eaves), eaves)
  junctions
}
