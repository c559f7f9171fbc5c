// The net as seen from above. Poles stand upright and weight pulls straight down, so none of this
// depends on the heights of the poles.
import ./balance { Balance }
import ./design { Cord, Design, Mistake }
import ./geometry { Link, Point, Polygon, point, touching }

// The nodes on the way round a mesh of the net, counterclockwise.
pub data Loop { nodes: List<Size> }

pub fn Loop.side(self, at: Size) -> Link {
  Link { from: @nodes[at], to: @nodes[(at + 1) % @nodes.size] }
}

pub fn Loop.sides(self) -> List<Link> { List.filled_by(@nodes.size, at => @side(at)) }

pub fn Loop.outline(self, points: [Point]) -> Polygon {
  Polygon { corners: @nodes.map(node => points[node]) }
}

pub data Plan {
  points: List<Point>,
  neighbours: List<List<Size>>,
  panels: List<Loop>,  // Cloth covers every mesh.
  rim: Loop,           // This runs clockwise, and out and back along any guy cord.
  areas: List<F64>,    // Each node's share of the ground under the cloth, in square metres.
  drains: List<Size>,  // These are all inside the rim.
}

// Whether the node is a corner of a panel. If it isn't, all of its cords are guys.
pub spec fn is_in_cloth(plan: Plan, node: Size) -> Bool {
  any panel in plan.panels { panel.nodes.has(node) }
}

// Whether water that stops at the node leaves the canopy, and doesn't stand there.
pub spec fn can_drip(plan: Plan, node: Size) -> Bool {
  plan.rim.nodes.has(node) or plan.drains.has(node)
}

// Each node's place from `origin`. Anchors stand on whole millimetres.
pub fn place_nodes(given: Design, balance: Balance, origin: Point) -> List<Point> {
  no_load = List.filled(given.names.size, 0.0)
  xs = balance.solve(given.anchors.map(anchor => (anchor.at.x - origin.x).round_to(3)), no_load)
  ys = balance.solve(given.anchors.map(anchor => (anchor.at.y - origin.y).round_to(3)), no_load)
  List.filled_by(xs.size, node => point(xs[node], ys[node]))
}

fn check_lies_flat(given: Design, points: [Point]) {
  links = given.cords.map(cord => cord.ends)
  if links.first_where(link => link.segment(points).length() < touching) is some(link) {
    fail Mistake {
      message: "seen from above, the cord {given.name_of(link)} has no length: pull its ends apart",
    }
  }

  if geometry.find_clash(points, links) is some((a, b)) {
    pair = "{given.name_of(links[a])} and {given.name_of(links[b])}"
    fail Mistake { message: "seen from above, the cords {pair} cross or touch without a knot" }
  }
}

pub spec fn are_joined(cords: [Cord], a: Int, b: Int) -> Bool {
  any cord in cords {
    (cord.ends.from == a and cord.ends.to == b) or (cord.ends.from == b and cord.ends.to == a)
  }
}

// A node's neighbours are just those that the design ties it to.
pub spec fn follows_cords(cords: [Cord], neighbours: [List<Size>]) -> Bool {
  every node, fan in neighbours {
    every other: Size { fan.has(other) == are_joined(cords, node, other) }
  }
}

// Each node's neighbours, in counterclockwise order.
fn fan_out(given: Design, points: [Point]) -> List<List<Size>> {
  claim result.size == points.size and follows_cords(given.cords, result)

  var neighbours = List.filled(points.size, List<Size>())
  for at, cord in given.cords {
    invariant neighbours.size == points.size and follows_cords(given.cords[..at], neighbours)

    neighbours[cord.ends.from].push(cord.ends.to)
    neighbours[cord.ends.to].push(cord.ends.from)
  }

  for node, edit fan in neighbours {
    fan.sort_by(other => (points[other].y - points[node].y).atan2(points[other].x - points[node].x))
  }

  neighbours
}

// Walks each cord in both directions, always taking the sharpest left turn.
fn find_loops(neighbours: [List<Size>]) -> List<Loop> {
  var turns = Map<Link, Size>()
  for node, fan in neighbours {
    for at, left in fan {
      turns[Link { from: fan[(at + 1) % fan.size], to: node }] = left
    }
  }

  var loops = List<Loop>()
  for start in turns.keys() {
    var link = start, nodes = List<Size>()
    while turns.swap_remove(link) is some(next) {
      nodes.push(link.from)
      link = Link { from: link.to, to: next }
    }

    if not nodes.is_empty() { loops.push(Loop { nodes }) }
  }

  loops
}

// Checks the rim without walking it. A node has a gap between each cord and the next, and it's on
// the rim just when a gap has no panel in it. By Euler's formula, no panel is missing.
pub fn Plan.has_true_rim(self, cord_count: Size) -> Bool {
  var gaps: List<Int> = @neighbours.map(fan => Int(fan.size))
  for panel in @panels {
    if not (panel.outline(@points).signed_area() > 0.0) { return false }
    for node in panel.nodes { gaps[node] -= 1 }
  }

  on_rim = Set.of(@rim.nodes)
  for node, open in gaps {
    if open < 0 or on_rim.has(node) != (open > 0) { return false }
  }

  @panels.size == cord_count - @points.size + 1
}

// The drains are just the design's, and none is on the rim.
pub spec fn has_drains(given: Design, plan: Plan) -> Bool {
  plan.drains == given.drains and every node in plan.drains { not plan.rim.nodes.has(node) }
}

fn check_drains(given: Design, rim: Loop) {
  claim succeeds == every node in given.drains { not rim.nodes.has(node) }

  on_rim = Set.of(rim.nodes)
  if given.drains.first_where(node => on_rim.has(node)) is some(node) {
    fail Mistake { message: "{given.names[node]} is on the rim, so it can't have a drain" }
  }
}

const hook_degrees: F64 = 30.0

// A hook is an anchor between two others, where the panel's outline runs nearly straight on.
fn count_hooks(given: Design, panel: Loop, outline: Polygon) -> Size {
  size = panel.nodes.size
  List
    .filled_by(size, side => side)
    .count(
      side => [0, 1, 2].all(step => given.is_anchor(panel.nodes[(side + step) % size]))
        and outline.bend_after(side) < hook_degrees.to_radians()
    )
}

// A corner's share of its panel. It stays a fraction of whole numbers until it's used, so that
// equal shares come out exactly equal, whatever hooks a panel has.
data Fraction { numerator: Int, denominator: Int }

fn Fraction.shared_among(self, count: Int) -> Fraction {
  Fraction { ..self, denominator: @denominator * count }
}

fn Fraction.of(self, area: F64) -> F64 { area / (F64(@denominator) / F64(@numerator)) }

// Each node's share of the ground under the cloth. Hooks only divide an edge that's held already,
// so each knot's share is 1 over the number of corners that aren't hooks. The panel's anchors,
// hooks included, share the rest equally.
fn share_areas(given: Design, points: [Point], panels: [Loop]) -> List<F64> {
  var areas = List.filled(points.size, 0.0)
  for panel in panels {
    outline = panel.outline(points)
    area = outline.signed_area()
    anchors = panel.nodes.count(node => given.is_anchor(node))
    knots = panel.nodes.size - anchors
    not_hooks = panel.nodes.size - count_hooks(given, panel, outline)
    knot_share = Fraction { numerator: 1, denominator: not_hooks }

    // A panel with no knots may have nothing but hooks.
    rest = if knots == 0 {
      Fraction { numerator: 1, denominator: 1 }
    } else {
      Fraction { numerator: not_hooks - knots, denominator: not_hooks }
    }

    for node in panel.nodes {
      share = if given.is_anchor(node) { rest.shared_among(anchors) } else { knot_share }
      areas[node] += share.of(area)
    }
  }

  areas
}

pub fn Plan.new(given: Design, balance: Balance) -> Plan {
  claim if succeeds { result.has_true_rim(given.cords.size) }
  claim if succeeds {
    result.neighbours.size == result.points.size and follows_cords(given.cords, result.neighbours)
  }

  claim if succeeds { has_drains(given, result) }

  points = place_nodes(given, balance, point(0.0, 0.0))
  check_lies_flat(given, points)
  neighbours = fan_out(given, points)
  var panels = find_loops(neighbours)
  if panels.size < 2 {
    fail Mistake { message: "the cords don't enclose any cloth" }
  }

  // Only the loop round the outside runs clockwise, which makes its area negative.
  outside = panels.find_min_by(panel => panel.outline(points).signed_area())
    else panic("there are at least two loops")
  rim = panels.remove(outside)
  check_drains(given, rim)

  areas = share_areas(given, points, panels)
  plan = Plan { points, neighbours, panels, rim, areas, drains: given.drains }
  if not plan.has_true_rim(given.cords.size) { panic("the panels don't fill the rim") }
  plan
}
