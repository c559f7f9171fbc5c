import random
import server/scenarios
import ./command { refused, run_canopy }
import ./helpers { complaint, plan_of }
import ./lattice { Lattice, in_order }
import ./samples { grid, is_corner, square }

test "a square has four panels round its knot" {
  plan = plan_of(square("3", "3", "3", "3"))
  expect plan.points[4] == point(2.0, 2.0)
  expect plan.panels.size == 4 and plan.rim.nodes.sorted() == [0, 1, 2, 3]
  expect plan.areas.sum().is_near(16.0, 1e-12) and plan.areas[4].is_near(16.0 / 3.0, 1e-12)
}

test "free edges curve inward, and are still the rim" {
  size = each(3..8)
  plan = plan_of(grid(size, (x, y) => if is_corner(size, x, y) { "3" } else { "" }))
  expect plan.panels.size == (size - 1) * (size - 1) and plan.rim.nodes.size == 4 * (size - 1)
  expect 0.0 < plan.areas.sum() < F64(plan.panels.size)
  expect plan.areas.sum().is_near(-plan.rim.outline(plan.points).signed_area(), 1e-9)
}

test "a guy cord is on the rim, and carries no cloth" {
  plan = plan_of(square("3", "3", "3", "3") + "wall peg -2 -2 0\ncord 1 sw peg")
  expect plan.rim.nodes.sorted() == [0, 0, 1, 2, 3, 4] and plan.areas[4] == 0.0
}

test "an irregular net has the rim and the panels that it was cut to have" {
  var rng = random.new(each(0..300))
  model = Lattice(edit rng)
  plan = plan_of(model.text())
  for node in 0..lattice.node_count { expect plan.rim.nodes.has(node) == model.is_on_rim(node) }
  expect plan.panels.map(panel => in_order(panel.nodes.map(node => Int(node)))).sorted()
    == model.panels().map(region => model.corners(region)).sorted()

  cloth = model.triangles.filter(triangle => triangle.region != lattice.outside)
  doubled = cloth.sum(triangle => {
    [a, b, c] = triangle.nodes
    lattice.turn(model.spots[a], model.spots[b], model.spots[c])
  })

  expect plan.areas.sum().is_near(F64(doubled) / 50.0, 1e-9)
}

test "the check refuses a wrong rim" {
  plan = plan_of(square("3", "3", "3", "3"))
  expect plan.has_true_rim(8)
  expect not Plan { ..plan, rim: Loop { nodes: [0, 1, 2, 3, 4] } }.has_true_rim(8)
  expect not Plan { ..plan, rim: Loop { nodes: [0, 1, 2] } }.has_true_rim(8)

  // With a panel left out, the knot would be on the rim.
  expect not Plan {
    ..plan,
    panels: plan.panels[1..],
    rim: Loop { nodes: [0, 1, 2, 3, 4] },
  }.has_true_rim(8)

  // The outside isn't a panel.
  expect not Plan {
    ..plan,
    panels: plan.panels[1..] + [plan.rim],
    rim: plan.panels[0],
  }.has_true_rim(8)
}

test "a net that cloth can't be laid on is refused" {
  (extra, message) = each(
    ("knots loose\ncord 1 sw loose", "the cord sw-loose has no length: pull its ends apart"),
    ("wall w 2 -1 3\ncord 1 k w", "the cords sw-se and k-w cross or touch without a knot"),
    ("wall w 2 0 3\ncord 1 k w", "the cords sw-se and k-w cross or touch without a knot"),
    ("wall w 2 0 3\ncord 1 sw w", "the cords sw-se and sw-w cross or touch without a knot"),
  )
  expect complaint(square("3", "3", "3", "3") + extra) == "seen from above, {message}"
}

test "cords that cross without a knot are named, and exit with 2" with scenarios {
  text = """
    wall a 0 0 3
    wall b 4 0 3
    wall c 4 4 3.5
    wall d 0 4 3.5
    cord 1 a b c d a
    cord 1 a c
    cord 1 b d
    """
  expect run_canopy("-", text)
    == refused("seen from above, the cords a-c and b-d cross or touch without a knot")
}

expect plan_of("wall a 0 0 3\nwall b 1 0 3\ncord 1 a b") fails Mistake {
  message: "the cords don't enclose any cloth",
}

test "a drain on the rim is refused, and so is one anywhere along a guy" {
  node = each("se", "sw", "m", "peg")
  guyed = square("3", "3", "3", "3") + "wall peg -2 -2 0\nknots m\ncord 1 sw m peg\n"
  expect complaint("{guyed}drain k {node} ne") == "{node} is on the rim, so it can't have a drain"
}

test "in an irregular net, a drain is refused just if it's on the rim" {
  var rng = random.new(each(0..100))
  model = Lattice(edit rng)
  for node in 0..lattice.node_count {
    expect (complaint("{model.text()}span 8\ndrain n{node}") is not none) == model.is_on_rim(node)
  }
}
