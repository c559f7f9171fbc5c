// The shape that the cloth takes. Each rule that it's judged by has a test file of its own.
import ./helpers { canopy_of, faults, shape_of }
import ./samples { grid, is_edge, square }

test "the cloth's weight makes a level canopy sag and pool" {
  // The knot carries 16/3 square metres at 10 N, on four cords of 500 N/m.
  shape = shape_of(square("3", "3", "3", "3"))
  expect shape.heights()[4] == 3_000_000 - 26_667
  expect faults(shape) == (true, false, false) and not shape.is_ready()
}

test "a pole in the middle makes a peak or a hollow" {
  middle = each(2, 4)
  shape = shape_of(grid(5, (x, y) => if is_edge(5, x, y) {
    "3"
  } else if x == 2 and y == 2 {
    "{middle}"
  } else {
    ""
  }))

  expect shape.has_hollow == (middle == 2)
}

test "a weightless net between the edges of a saddle is that saddle" {
  net = grid(7, (x, y) => if is_edge(7, x, y) { "{3 + x * y}" } else { "" })
  canopy = canopy_of(net + "weight 0")
  for node, height in canopy.first_shape().heights() {
    at = canopy.plan.points[node]
    expect metres(height).is_near(3.0 + at.x * at.y, 1e-9)
  }
}

test "a sag that's beyond measuring is refused" {
  expect shape_of("""
    wall a 0 0 3
    wall b 1000 0 3
    wall c 0 1000 3
    knots k
    cord 0.001 a k b c a
    tension 0.001
    span 1500
    """) fails Mistake { message: "the cords are far too slack to carry the cloth" }
}
