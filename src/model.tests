// A slow, plain account of NOTES.md's rules, for lattices whose panels are flat. It shares no code
// with the program, and works out each slope from a triangle of the lattice.
import random
import ./helpers { shape_of }
import ./lattice { Lattice, Spot, outside, turn }

// These are odd figures, so that no slope or distance ties with them.
const settings = "fall 2.537\nsplash 0.537\nheadroom 2.9\nclearance 2.5\nspan 8\n"
const least_slope: F64 = 0.02537
const splash: F64 = 0.537

// The heights are in millimetres.
data Model { net: Lattice, heights: List<Int>, drains: List<Int> = [] }

fn Model.text(self) -> Text {
  @net.text(@heights) + settings + @drains.map(node => "drain n{node}\n").join("")
}

fn dot(from: Spot, a: Spot, b: Spot) -> Int {
  (a.x - from.x) * (b.x - from.x) + (a.y - from.y) * (b.y - from.y)
}

fn metres_between(a: Spot, b: Spot) -> F64 { F64(dot(a, b, b)).sqrt() / 5.0 }

fn Model.descent(self, from: Int, to: Int) -> F64 {
  F64(@heights[from] - @heights[to]) / 1000.0 / metres_between(@net.spots[from], @net.spots[to])
}

fn Model.is_level(self, from: Int, to: Int) -> Bool { @descent(from, to).abs() < least_slope }

// How steeply the cloth to the left of a cord climbs away from it, if there's any.
fn Model.climb(self, from: Int, to: Int) -> F64? {
  triangle = try @net.beside(from, to)
  if triangle.region == outside { return none }
  third = triangle.nodes.sum() - from - to
  (a, b, c) = (@net.spots[from], @net.spots[to], @net.spots[third])
  scaled = (@heights[third] - @heights[from]) * dot(a, b, b)
    - (@heights[to] - @heights[from]) * dot(a, b, c)
  F64(scaled) / 1000.0 / F64(turn(a, b, c)) / metres_between(a, b)
}

fn Model.spilling_edges(self) -> List<(Int, Int)> {
  @net.both_ways().filter(
    ((from, to)) => @climb(to, from) is none and @climb(from, to) is some(climb) and climb > 0.0
  )
}

// The lowest corners of each panel that falls away from a node, on a side where it has no cord.
fn Model.crossing_ends(self, node: Int, around: [Int]) -> List<Int> {
  sides = (around.map(to => (node, to)) + around.map(from => (from, node))).filter(
    ((from, to)) => around.all(
      other => turn(@net.spots[from], @net.spots[to], @net.spots[other]) <= 0
    )
      and @climb(from, to) is some(climb)
      and climb < 0.0
      and climb.hypot(@descent(from, to)) >= least_slope
  )
  sides.flat_map(((from, to)) => {
    corners = @net.corners(@net.region(from, to))
    corners.filter(low => corners.all(other => @heights[low] <= @heights[other]))
  })
}

// Where a node's water may go next, since cords can be equally steep.
fn Model.next_nodes(self, node: Int) -> List<Int> {
  if @drains.has(node) { return [] }
  if @spilling_edges().any(((from, to)) => from == node or to == node) { return [] }
  around = @net.both_ways().filter(((from, _)) => from == node).map(((_, to)) => to)
  on_cloth = around.filter(to => @climb(node, to) is not none or @climb(to, node) is not none)
  ways = (if on_cloth.is_empty() { around } else { on_cloth }).filter(
    to => @descent(node, to) >= least_slope
  )
  if ways.is_empty() { return @crossing_ends(node, around) }
  ways.filter(to => ways.all(other => @descent(node, other) <= @descent(node, to) + 1e-12))
}

fn Model.stops(self) -> List<Int> {
  List.filled_by(lattice.node_count, node => node).filter(node => @next_nodes(node).is_empty())
}

// A flat panel with a side that falls also rises by `fall` of its breadth, so that needs no test.
fn Model.level_panels(self) -> List<Int> {
  @net.panels().filter(
    region => @net.both_ways().all(((a, b)) => @net.region(a, b) != region or @is_level(a, b))
  )
}

fn Model.level_cords(self) -> List<(Int, Int)> {
  @net.cords.filter(
    ((from, to)) => @is_level(from, to)
      and [@climb(from, to), @climb(to, from)].all(
        side => side is some(climb)
          and (climb >= 0.0 or climb.hypot(@descent(from, to)) < least_slope)
      )
  )
}

fn Model.is_too_low(self) -> Bool {
  @net.nodes_over_seats().any(node => @heights[node] < 2900)
    or @net.panels().any(region => @net.corners(region).any(node => @heights[node] < 2500))
}

fn metres_from_line(spot: Spot, a: Spot, b: Spot) -> F64 {
  if dot(a, b, spot) <= 0 { return metres_between(a, spot) }
  if dot(b, a, spot) <= 0 { return metres_between(b, spot) }
  F64(turn(a, b, spot).abs()) / 25.0 / metres_between(a, b)
}

// Whether water that falls from everywhere between two nodes, which may be the same, wets the
// seats.
fn Model.splashes(self, from: Int, to: Int) -> Bool {
  (a, b) = (@net.spots[from], @net.spots[to])
  @net.is_over_seats([from, to]) or List.filled_by(@net.seats.size, at => at).any(at => {
    (c, d) = (@net.seats[at], @net.seats[(at + 1) % @net.seats.size])
    [(a, c, d), (b, c, d), (c, a, b)].any(((spot, p, q)) => metres_from_line(spot, p, q) < splash)
  })
}

fn Model.wets_guests(self) -> Bool {
  @spilling_edges().any(((from, to)) => @splashes(from, to))
    or @drains.any(node => @splashes(node, node))
    or @stops()
      .any(node => @net.is_on_rim(node) and @net.is_in_cloth(node) and @splashes(node, node))
}

// Panels of any shape are flat if the canopy is one plane, and triangles are flat at any heights.
fn draw(seed: Int, has_drains: Bool = false) -> Model {
  var rng = random.new(seed), heights = List<Int>()
  is_plane = seed % 2 == 0
  net = Lattice(edit rng, may_merge_panels: is_plane)
  (east, north) = (rng.between(-6, 6) * 2, rng.between(-6, 6) * 2)
  roughness = if is_plane { 0 } else { [10, 30, 200][rng.below(3)] }
  for spot in net.spots {
    heights.push(3000 + east * spot.x + north * spot.y + rng.between(-2, 2) * roughness)
  }

  if not has_drains { return Model { net, heights } }
  inside =
    List.filled_by(lattice.node_count, node => Int(node)).filter(node => not net.is_on_rim(node))
  Model { net, heights, drains: inside.filter(_ => rng.below(3) > 0) }
}

const seeds = 400

test "each fault is found just when the plain model finds it" {
  model = draw(each(0..seeds), has_drains: each(false, true))
  shape = shape_of(model.text())
  for node, end in shape.ends {
    next = model.next_nodes(node)
    expect if next.is_empty() { end == node } else { next.any(to => shape.ends[to] == end) }
    if model.net.is_in_cloth(node) { expect model.net.is_in_cloth(end) }
  }

  expect shape.has_hollow
    == model.stops().any(node => not model.net.is_on_rim(node) and not model.drains.has(node))
  expect shape.level_panels.size == model.level_panels().size
  expect shape.level_cords.map(cord => (Int(cord.from), Int(cord.to))) == model.level_cords()
  expect shape.is_too_low == model.is_too_low()
  expect shape.wets_guests == model.wets_guests()
}

test "the drawn canopies include ready ones, and ones that have only each fault" {
  var faults = Set<[Bool; 3]>(), has_lone_level_cord = false
  for seed in 0..seeds {
    model = draw(seed)
    shape = shape_of(model.text())
    faults.add([shape.would_pool(), shape.is_too_low, shape.wets_guests])
    if shape.would_pool() and not shape.has_hollow and shape.level_panels.is_empty() {
      has_lone_level_cord = true
    }
  }

  expect faults.size == 8 and has_lone_level_cord
}

test "the drawn drains include ones that empty a hollow, and ones that wet the guests" {
  var emptied = 0, wetted = 0
  for seed in 0..seeds {
    bare = shape_of(draw(seed).text())
    drained = shape_of(draw(seed, has_drains: true).text())
    if bare.has_hollow and not drained.has_hollow { emptied += 1 }
    if drained.wets_guests and not bare.wets_guests { wetted += 1 }
  }

  expect emptied >= 5 and wetted >= 5
}

// The cloth is the same with a pole under the middle of a cord, at the height that the cord had.
test "a pole that only touches a cord changes no verdict" {
  model = draw(each(0..seeds))
  text = model.text()
  bare = shape_of(text)
  for (from, to) in model.net.cords {
    (a, b) = (model.net.spots[from], model.net.spots[to])
    height = F64(model.heights[from] + model.heights[to]) / 2000.0
    place = [F64(a.x + b.x) / 10.0, F64(a.y + b.y) / 10.0, height].map(metres => metres.to_fixed(3))
    with_pole = "pole m {place.join(" ")}\ncord 1 n{from} m n{to}\n"
    propped = shape_of(text.replace("cord 1 n{from} n{to}\n", with_pole))
    expect propped.would_pool() == bare.would_pool()
    if not bare.would_pool() { expect propped.wets_guests == bare.wets_guests }
  }
}
