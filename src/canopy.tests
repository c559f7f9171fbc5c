import ./helpers { canopy_of, faults, shape_of }
import ./samples { grid, is_edge, square }

test "the cloth's weight makes a level canopy sag and pool" {
  // The knot carries 16/3 square metres at 10 N, on four cords of 500 N/m.
  shape = shape_of(square("3", "3", "3", "3"))
  expect shape.heights[4] == 3_000_000 - 26_667
  expect faults(shape) == (true, false, false) and not shape.is_ready()
}

// All of the cloth drains along c-d, and none of its edges spills.
const spout = """
  pole c 0 0 3
  wall a -4 4 5
  wall d 0 4 3.2
  wall e 4 4 5
  cord 1 c a d e c d
  seating s -1 -1 1 1

  """

test "a guy cord doesn't carry the runoff away from the seats" {
  guy = each("", "wall peg 0 -3 2.5\ncord 1 c peg")
  shape = shape_of(spout + guy)
  expect shape.ends[..4] == [0, 0, 0, 0] and faults(shape) == (false, false, true)
}

test "water runs down a guy cord to the cloth" {
  expect shape_of(spout + "wall hook 0 -3 4\ncord 1 c hook").ends[4] == 0
}

test "a pole in the middle makes a peak or a hollow" {
  middle = each(2, 4)
  shape = shape_of(grid(5, (x, y) => if is_edge(5, x, y) {
    "3"
  } else if x == 2 and y == 2 {
    "{middle}"
  } else {
    ""
  }))

  expect shape.has_hollow == (middle == 2)
}

test "a weightless net between the edges of a saddle is that saddle" {
  net = grid(7, (x, y) => if is_edge(7, x, y) { "{3 + x * y}" } else { "" })
  canopy = canopy_of(net + "weight 0")
  for node, height in canopy.first_shape().heights {
    at = canopy.plan.points[node]
    expect metres(height).is_near(3.0 + at.x * at.y, 1e-9)
  }
}

test "a sag that's beyond measuring is refused" {
  expect shape_of("""
    wall a 0 0 3
    wall b 1000 0 3
    wall c 0 1000 3
    knots k
    cord 0.001 a k b c a
    tension 0.001
    span 1500
    """) fails Mistake { message: "the cords are far too slack to carry the cloth" }
}

test "a drain wets seats that are closer than `splash`, whether it's low or on a peak" {
  middle = each("2.5", "4")
  text = square("3", "3", "3", "3").replace("knots k", "pole k 2 2 {middle}") + "drain k\n"
  expect shape_of(text + "seating s 2.5 1 3 3").is_ready()
  expect faults(shape_of(text + "seating s 2.499 1 3 3")) == (false, false, true)
  expect faults(shape_of(text + "seating s 1 1 3 3\nsplash 0")) == (false, false, true)
}

test "a level panel pools, though it has a drain at each corner" {
  text = grid(4, (x, y) => if is_edge(4, x, y) { "4" } else { "3" })
  shape = shape_of(text + "drain n1_1 n1_2 n2_1 n2_2")
  expect shape.level_panels.size == 1 and not shape.has_hollow and not shape.is_ready()
}

test "cloth that sags too gently toward a drain still pools" {
  // At 10 N for each square metre, the cords to k fall by 0.94%.
  weight = each(10, 11)
  shape = shape_of(square("3", "3", "3", "3") + "drain k\nweight {weight}")
  expect not shape.has_hollow and shape.is_ready() == (weight == 11)
}
