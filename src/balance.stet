// The force density method. Along each axis, a knot is balanced when
//
//     load + the sum over its cords of density * (other end - knot) = 0
//
// These linear equations are the same for every axis and every choice of pole heights, so they're
// factored once and solved many times.
import graph
import ./design { Design, Mistake }

data Share { node: Size, fraction: F64 }

// A knot that was taken out of the net. Its load passes to the knots that were left, in shares.
data Elimination { knot: Size, stiffness: F64, shares: List<Share> }

data Tie { anchor: Size, knot: Size, density: F64 }

pub type Balance { eliminations: List<Elimination>, ties: List<Tie> }

// The equations have one solution just when every knot is joined to an anchor.
fn check_in_one_piece(given: Design) {
  if given.anchors.is_empty() { fail Mistake { message: "the net needs a wall or a pole" } }
  var pieces = graph.UnionFind.new()
  for cord in given.cords { _ = pieces.union(cord.ends.from, cord.ends.to) }
  for node, name in given.names {
    if pieces.find(node) != pieces.find(0) {
      fail Mistake { message: "no cords lead from {given.names[0]} to {name}" }
    }
  }
}

// Takes the knots out one at a time, and puts a cord between each pair of a knot's neighbours in
// its place. Nothing is ever subtracted, so cords of very different tautness lose no accuracy. The
// knot with the fewest neighbours goes first, which keeps the new cords few.
fn eliminate(
  first_knot: Size,
  take links: List<Map<Size, F64>>,
  take held: List<F64>,
) -> List<Elimination> {
  var queue = Heap<(Size, Size)>(), is_out = List.filled(links.size, false)
  for knot in first_knot..links.size { queue.push((links[knot].size, knot), (a, b) => a < b) }

  var eliminations = List<Elimination>()
  while queue.pop((a, b) => a < b) is some((degree, knot)) {
    if is_out[knot] or degree != links[knot].size { continue }
    is_out[knot] = true
    neighbours = replace(edit links[knot], Map())
    stiffness = held[knot] + neighbours.values().sum()
    shares = neighbours.map((node, density) => Share { node, fraction: density / stiffness })
    for node, density in neighbours {
      held[node] += held[knot] * density / stiffness
      edit others = links[node]
      _ = others.swap_remove(knot)
      for share in shares {
        if share.node != node {
          others.get_or_insert(share.node, 0.0) += density * share.fraction
        }
      }

      queue.push((others.size, node), (a, b) => a < b)
    }

    eliminations.push(Elimination { knot, stiffness, shares })
  }

  eliminations
}

pub fn Balance.new(given: Design) -> Balance {
  check_in_one_piece(given)
  first_knot = given.anchors.size
  var links = List.filled(given.names.size, Map<Size, F64>())
  var held = List.filled(given.names.size, 0.0), ties = List<Tie>()
  for cord in given.cords {
    low = min(cord.ends.from, cord.ends.to)
    high = max(cord.ends.from, cord.ends.to)
    density = given.density_of(cord)
    if low >= first_knot {
      links[low][high] = density
      links[high][low] = density
    } else if high >= first_knot {
      held[high] += density
      ties.push(Tie { anchor: low, knot: high, density })
    }
  }

  Balance { eliminations: eliminate(first_knot, links, held), ties }
}

// Returns each node's position along one axis, given the anchors' positions and each node's load.
pub fn Balance.solve(self, anchors: [F64], loads: [F64]) -> List<F64> {
  // A knot's entry holds its load until the last pass turns that into its position.
  var values = copy anchors
  values.extend(loads[anchors.size..])
  for tie in @ties { values[tie.knot] += tie.density * anchors[tie.anchor] }
  for step in @eliminations {
    load = values[step.knot]
    for share in step.shares { values[share.node] += share.fraction * load }
  }

  for step in reverse @eliminations {
    var position = values[step.knot] / step.stiffness
    for share in step.shares { position += share.fraction * values[share.node] }
    values[step.knot] = position
  }

  values
}
