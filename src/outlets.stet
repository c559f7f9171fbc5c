// Gathers the places where water stops into drip points and hollows.
import graph
import ./canopy { Canopy, Shape }
import ./design { Height }

pub type Kind =
  | drip(wets: List<Size>)  // the seating areas that it splashes
  | hollow(depth: Int)      // in micrometres, when it's full enough to overflow

// An outlet is known by its lowest node.
pub data Outlet { node: Size, kind: Kind, node_count: Int, area: F64 }

// Returns each node's outlet. Neighbouring nodes where water stands are one hollow.
pub fn assign(net: Canopy, shape: Shape) -> List<Size> {
  holds_water = List.filled_by(
    shape.ends.size,
    node => shape.ends[node] == node and not net.junctions[node].is_on_rim,
  )
  var pools = graph.UnionFind.new()
  for cord in net.given.cords {
    if holds_water[cord.ends.from] and holds_water[cord.ends.to] {
      _ = pools.union(cord.ends.from, cord.ends.to)
    }
  }

  pool_of = pools.labels(shape.ends.size)
  var lowest = Map<Size, Size>()
  for node, pool in pool_of {
    edit bottom = lowest.get_or_insert(pool, node)
    if shape.heights[node] < shape.heights[bottom] { bottom = node }
  }

  shape.ends.map(end => lowest.get(pool_of[end]) else panic("every pool has a lowest node"))
}

// How high water would have to rise at each node to get to the rim.
fn flood_levels(net: Canopy, heights: [Height]) -> List<Height> {
  var levels = copy heights, is_reached = net.junctions.map(junction => junction.is_on_rim)
  var shore = Heap.of(net.plan.rim.nodes.map(node => (heights[node], node)), (a, b) => a < b)
  while shore.pop((a, b) => a < b) is some((level, node)) {
    for other in net.plan.neighbours[node] {
      if is_reached[other] { continue }
      is_reached[other] = true
      levels[other] = max(level, heights[other])
      shore.push((levels[other], other), (a, b) => a < b)
    }
  }

  levels
}

// Lists the outlets, with those that take the most water first.
pub fn describe(net: Canopy, shape: Shape, outlet_of: [Size]) -> List<Outlet> {
  levels = flood_levels(net, shape.heights)
  wet = net.exposures.filter(exposure => exposure.is_wet(shape.heights, shape.ends))
  var outlets = Map<Size, Outlet>()
  for source, node in outlet_of {
    edit outlet = outlets.get_or_insert_by(node, () => {
      kind: Kind = if net.junctions[node].is_on_rim {
        :drip(Set.of(wet.filter(at => at.node == node).map(at => at.seating)).keys())
      } else {
        :hollow(levels[node] - shape.heights[node])
      }

      Outlet { node, kind, node_count: 0, area: 0.0 }
    })

    outlet.node_count += 1
    outlet.area += net.plan.areas[source]
  }

  outlets.values().sorted_by(outlet => (-outlet.area.round_to(2), outlet.node))
}
