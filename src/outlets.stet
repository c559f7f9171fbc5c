// Gathers the places where water stops into drip points and hollows.
import graph
import ./canopy { Canopy, Shape }
import ./design { Cord, Height }
import ./drainage
import ./plan { can_drip, is_in_cloth }

pub type Kind =
  | drip(wets: List<Size>)  // the seating areas that it splashes
  | guy_drip                // a drip point that's a corner of no panel
  | hollow(depth: Int)      // in micrometres, when it's full enough to overflow

// An outlet is known by its lowest node.
pub data Outlet { node: Size, kind: Kind, node_count: Int, area: F64 }

spec fn stands_along(cord: Cord, holds_water: [Bool]) -> Bool {
  cord.ends.from < holds_water.size
    and cord.ends.to < holds_water.size
    and holds_water[cord.ends.from]
    and holds_water[cord.ends.to]
}

// Names each node's pool by one of its nodes. A node that holds no water is on its own.
fn find_pools(cords: [Cord], holds_water: [Bool]) -> List<Size> {
  claim result.size == holds_water.size and every node, pool in result {
    pool < result.size and (pool == node or holds_water[node] and holds_water[pool])
  }

  claim every cord in cords {
    if stands_along(cord, holds_water) { result[cord.ends.from] == result[cord.ends.to] }
  }

  var pools = graph.UnionFind.new()
  for at, cord in cords {
    invariant every node in 0..holds_water.size {
      0 <= pools.smallest_in_set(node) < holds_water.size
        and (pools.smallest_in_set(node) == node
          or holds_water[node] and holds_water[pools.smallest_in_set(node)])
    }

    invariant every done in cords[..at] {
      if stands_along(done, holds_water) {
        pools.smallest_in_set(done.ends.from) == pools.smallest_in_set(done.ends.to)
      }
    }

    if holds_water[cord.ends.from] and holds_water[cord.ends.to] {
      _ = pools.union(cord.ends.from, cord.ends.to)
    }
  }

  pools.labels(holds_water.size)
}

// For each node, the lowest node of its pool.
fn find_bottoms(pool_of: [Size], heights: [Height]) -> List<Size> {
  claim result.size == pool_of.size and every node, bottom in result {
    bottom < pool_of.size and pool_of[bottom] == pool_of[node] and heights[bottom] <= heights[node]
  }

  claim every a in 0..pool_of.size {
    every b in 0..pool_of.size {
      if pool_of[a] == pool_of[b] { result[a] == result[b] }
    }
  }

  require heights.size == pool_of.size

  var lowest = Map<Size, Size>()
  for node, pool in pool_of {
    invariant every key, bottom in lowest { bottom < node and pool_of[bottom] == key }
    invariant every done in 0..node {
      lowest.get(pool_of[done]) is some(bottom)
        and bottom < node
        and heights[bottom] <= heights[done]
    }

    edit bottom = lowest.get_or_insert(pool, node)
    if heights[node] < heights[bottom] { bottom = node }
  }

  pool_of.map(pool => lowest.get(pool) else panic("every pool has a lowest node"))
}

// Each node has one outlet, where water stops. If its water gets to the rim or a drain, that's the
// very node that it gets to. Otherwise the outlet is neither, and no higher than where it stops.
pub spec fn is_assigned(canopy: Canopy, shape: Shape, outlet_of: [Size]) -> Bool {
  outlet_of.size == shape.ends.size == shape.heights().size and every node, outlet in outlet_of {
    outlet < outlet_of.size
      and shape.ends[node] < outlet_of.size
      and outlet_of[outlet] == outlet
      and shape.ends[outlet] == outlet
      and outlet_of[shape.ends[node]] == outlet
      and if can_drip(canopy.plan, shape.ends[node]) {
        outlet == shape.ends[node]
      } else {
        not can_drip(canopy.plan, outlet)
          and shape.heights()[outlet] <= shape.heights()[shape.ends[node]]
      }
  }
}

spec fn is_in_hollow(canopy: Canopy, shape: Shape, node: Size) -> Bool {
  node < shape.ends.size and shape.ends[node] == node and not can_drip(canopy.plan, node)
}

// Returns each node's outlet.
pub fn assign(canopy: Canopy, shape: Shape) -> List<Size> {
  proved require drainage.is_traced(canopy.plan, canopy.junctions, shape.heights(), shape.ends)
  claim is_assigned(canopy, shape, result)

  // Neighbouring nodes where water stands are one hollow.
  claim every cord in canopy.given.cords {
    if is_in_hollow(canopy, shape, cord.ends.from) and is_in_hollow(canopy, shape, cord.ends.to) {
      result[cord.ends.from] == result[cord.ends.to]
    }
  }

  // A drain is its own outlet, and takes just the water that gets to it.
  claim every node, end in shape.ends {
    (if canopy.given.drains.has(node) { result[node] == node })
      and if canopy.given.drains.has(end) or canopy.given.drains.has(result[node]) {
        result[node] == end
      }
  }

  holds_water = List.filled_by(
    shape.ends.size,
    node => shape.ends[node] == node and not canopy.junctions[node].can_drip(),
  )
  bottoms = find_bottoms(find_pools(canopy.given.cords, holds_water), shape.heights())
  shape.ends.map(end => bottoms[end])
}

// How high water would have to rise at each node to get to the rim or a drain.
fn flood_levels(canopy: Canopy, heights: [Height]) -> List<Height> {
  var levels = copy heights, is_reached = canopy.junctions.map(junction => junction.can_drip())
  ways_out = canopy.plan.rim.nodes + canopy.plan.drains
  var shore = Heap.of(ways_out.map(node => (heights[node], node)), (a, b) => a < b)
  while shore.pop((a, b) => a < b) is some((level, node)) {
    for other in canopy.plan.neighbours[node] {
      if is_reached[other] { continue }
      is_reached[other] = true
      levels[other] = max(level, heights[other])
      shore.push((levels[other], other), (a, b) => a < b)
    }
  }

  levels
}

// The seating areas that each node's runoff lands on.
fn find_splashed(canopy: Canopy, shape: Shape) -> List<List<Size>> {
  var splashed = List.filled(shape.ends.size, List<Size>())
  canopy.for_each_wetting(shape, (node, seating) => { splashed[node].push_unique(seating) })
  splashed
}

// An outlet on the rim or at a drain is a drip point. It's a guy's just if it's no panel's corner.
spec fn is_kind_of(canopy: Canopy, node: Size, kind: Kind) -> Bool {
  match kind {
    :drip(_) => can_drip(canopy.plan, node) and is_in_cloth(canopy.plan, node)
    :guy_drip => can_drip(canopy.plan, node) and not is_in_cloth(canopy.plan, node)
    :hollow(_) => not can_drip(canopy.plan, node)
  }
}

// Lists the outlets, with those that take the most water first.
pub fn describe(canopy: Canopy, shape: Shape, outlet_of: [Size]) -> List<Outlet> {
  // Each node's outlet is listed once, and nothing else is.
  claim every node in outlet_of { result.count(outlet => outlet.node == node) == 1 }
  claim every outlet in result {
    outlet.node_count == outlet_of.count(node => node == outlet.node) > 0
  }

  claim every outlet in result { is_kind_of(canopy, outlet.node, outlet.kind) }

  // No node with a drain is ever reported as a hollow.
  claim every outlet in result {
    if outlet.kind is :hollow(_) { not canopy.given.drains.has(outlet.node) }
  }

  levels = flood_levels(canopy, shape.heights())
  splashed = find_splashed(canopy, shape)
  var outlets = Map<Size, Outlet>()
  for source, node in outlet_of {
    invariant every done in outlet_of[..source] { outlets.has(done) }
    invariant every key, found in outlets {
      found.node == key
        and found.node_count == outlet_of[..source].count(done => done == key) > 0
        and is_kind_of(canopy, key, found.kind)
    }

    edit outlet = outlets.get_or_insert_by(node, () => {
      kind: Kind = if not canopy.junctions[node].can_drip() {
        :hollow(levels[node] - shape.heights()[node])
      } else if canopy.junctions[node].is_in_cloth {
        :drip(splashed[node])
      } else {
        :guy_drip
      }

      Outlet { node, kind, node_count: 0, area: 0.0 }
    })

    outlet.node_count += 1
    outlet.area += canopy.plan.areas[source]
  }

  outlets.values().sorted_by(outlet => (-outlet.area.round_to(2), outlet.node))
}
