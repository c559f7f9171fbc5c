// Irregular designs whose rim, panels and cover are known without the program's geometry.
//
// A net starts as a 4 by 4 lattice of poles, a little out of line, that's cut into triangles.
// Taking a cord away merges the regions on its two sides, which makes notches, guy cords, concave
// panels and cords that end inside a panel. Places are whole numbers of 0.2 m, so all of the sums
// are exact.
import random
import ./samples { written }

pub data Spot { x: Int, y: Int }

// Twice the triangle's area, which is positive if it runs counterclockwise.
pub fn turn(a: Spot, b: Spot, c: Spot) -> Int {
  (b.x - a.x) * (c.y - a.y) - (b.y - a.y) * (c.x - a.x)
}

// Its corners run counterclockwise. Triangles with the same region are one panel.
pub data Triangle { nodes: [Int; 3], region: Int }

pub const outside = -1
pub const node_count = 16

pub data Lattice {
  spots: List<Spot>,
  triangles: List<Triangle>,
  cords: List<(Int, Int)>,
  seats: List<Spot>,  // The outline of the seating, all of which can be seen from `seats_middle`.
  seats_middle: Spot,
}

// The triangle to the left of a cord.
pub fn Lattice.beside(self, from: Int, to: Int) -> Triangle? {
  @triangles.first_where(
    triangle => [0, 1, 2].any(
      at => triangle.nodes[at] == from and triangle.nodes[(at + 1) % 3] == to
    )
  )
}

pub fn Lattice.region(self, from: Int, to: Int) -> Int { @beside(from, to)?.region else outside }

// Each cord, once in each direction.
pub fn Lattice.both_ways(self) -> List<(Int, Int)> { @cords + @cords.map(((a, b)) => (b, a)) }

pub fn Lattice.is_on_rim(self, node: Int) -> Bool {
  @both_ways().any(((from, to)) => from == node and @region(from, to) == outside)
}

pub fn Lattice.panels(self) -> List<Int> {
  Set.of(@triangles.map(triangle => triangle.region)).keys().filter(region => region != outside)
}

pub fn Lattice.corners(self, region: Int) -> List<Int> {
  parts = @triangles.filter(triangle => triangle.region == region)
  in_order(parts.flat_map(triangle => triangle.nodes.map(node => node)))
}

pub fn Lattice.is_in_cloth(self, node: Int) -> Bool {
  @triangles.any(triangle => triangle.region != outside and triangle.nodes.has(node))
}

pub fn in_order(nodes: [Int]) -> List<Int> { Set.of(nodes).keys().sorted() }

// A cord between two regions can go without splitting the net. The last panel is kept.
fn Lattice.try_cut(edit self, cord: (Int, Int), may_merge_panels: Bool) {
  kept = min(@region(cord.0, cord.1), @region(cord.1, cord.0))
  lost = max(@region(cord.0, cord.1), @region(cord.1, cord.0))
  if kept == lost or (if kept == outside { @panels().size == 1 } else { not may_merge_panels }) {
    return
  }

  for edit triangle in @triangles {
    if triangle.region == lost { triangle.region = kept }
  }

  @cords.retain(other => other != cord)
}

fn cut_into_triangles(edit rng: random.Rng) -> List<Triangle> {
  var triangles = List<Triangle>()
  for cell in 0..9 {
    sw = cell / 3 * 4 + cell % 3
    (se, ne, nw) = (sw + 1, sw + 5, sw + 4)
    halves = if rng.below(2) == 0 {
      [[sw, se, ne], [sw, ne, nw]]
    } else {
      [[sw, se, nw], [se, ne, nw]]
    }

    for nodes in halves { triangles.push(Triangle { nodes, region: triangles.size }) }
  }

  triangles
}

// Unless it may merge panels, each of them is a triangle.
pub fn Lattice.new(edit rng: random.Rng, may_merge_panels: Bool = true) -> Lattice {
  var spots = List<Spot>(), seats = List<Spot>(), cords = List<(Int, Int)>()
  for node in 0..node_count {
    spots.push(Spot { x: node % 4 * 8 + rng.between(-1, 1), y: node / 4 * 8 + rng.between(-1, 1) })
  }

  // The seating is a star of any size, from one that fits in a panel to one that holds several.
  middle = Spot { x: rng.between(-4, 28), y: rng.between(-4, 28) }
  longest = [1, 2, 4, 12][rng.below(4)]
  for (x, y) in [(1, 0), (1, 1), (0, 1), (-1, 0), (-1, -1), (0, -1)] {
    length = rng.between(1, longest)
    seats.push(Spot { x: middle.x + x * length, y: middle.y + y * length })
  }

  if rng.below(2) == 0 { seats.reverse() }
  triangles = cut_into_triangles(edit rng)
  for triangle in triangles {
    [a, b, c] = triangle.nodes
    for (from, to) in [(a, b), (b, c), (c, a)] {
      if not cords.has((to, from)) { cords.push((from, to)) }
    }
  }

  rng.shuffle(edit cords)
  cuts = rng.sample(cords, rng.below(24))
  var lattice = Lattice { spots, triangles, cords, seats, seats_middle: middle }
  for cord in cuts { lattice.try_cut(cord, may_merge_panels) }
  lattice
}

// Whether a line along one of the first shape's sides has all of the other beyond it.
fn shuts_out(shape: [Spot], other: [Spot]) -> Bool {
  List.filled_by(shape.size, at => at).any(at => {
    (from, to) = (shape[at], shape[(at + 1) % shape.size])
    other.all(spot => turn(from, to, spot) < 0)
  })
}

// Whether a point, a cord or a triangle has any point in common with the seating.
pub fn Lattice.is_over_seats(self, nodes: [Int]) -> Bool {
  shape = nodes.map(node => @spots[node])
  List.filled_by(@seats.size, at => at).any(at => {
    var slice = [@seats_middle, @seats[at], @seats[(at + 1) % @seats.size]]
    if turn(slice[0], slice[1], slice[2]) < 0 { slice.reverse() }
    not shuts_out(shape, slice) and not shuts_out(slice, shape)
  })
}

// The corners of each panel over the seating, and the ends of each cord that's over it.
pub fn Lattice.nodes_over_seats(self) -> List<Int> {
  cloth =
    @triangles.filter(triangle => triangle.region != outside and @is_over_seats(triangle.nodes))
  cords = @cords.filter(((from, to)) => @is_over_seats([from, to]))
  in_order(
    cloth.flat_map(triangle => @corners(triangle.region))
      + cords.flat_map(((from, to)) => [from, to])
  )
}

fn place(spot: Spot) -> Text {
  "{(F64(spot.x) / 5.0).to_fixed(1)} {(F64(spot.y) / 5.0).to_fixed(1)}"
}

// A few of the nodes that have three cords or more.
pub fn Lattice.draw_knots(self, edit rng: random.Rng) -> List<Int> {
  nodes = List.filled_by(node_count, node => Int(node))
  tied = nodes.filter(node => @both_ways().count(((from, _)) => from == node) >= 3)
  rng.sample(tied, min(rng.between(1, 4), tied.size))
}

// The design's text, with each node's height in millimetres. Any `knots` are left free, and so
// don't stay at their spots.
pub fn Lattice.text(self, heights: [Int] = [3000; 16], knots: [Int] = []) -> Text {
  var text = "seating s {@seats.map(spot => place(spot)).join(" ")}\n"
  for node, spot in @spots {
    height = written(heights[node])
    text.add(
      if knots.has(node) { "knots n{node}\n" } else { "pole n{node} {place(spot)} {height}\n" }
    )
  }

  for (from, to) in @cords { text.add("cord 1 n{from} n{to}\n") }
  text
}
