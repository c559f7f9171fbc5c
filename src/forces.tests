import sim
import tasks
import ./helpers { canopy_of }
import ./samples { grid, is_corner, square }

fn forces_of(text: Str) -> Forces {
  canopy = canopy_of(text)
  measure(canopy, canopy.first_shape().elevation)
}

test "the forces in a sloping square, worked by hand" {
  found = forces_of(square("3", "3", "6", "6") + "weight 0\ntension 100")
  expect found.cords[0] == Stretch { length: 4.0, tension: 400.0 }
  expect found.cords[1] == Stretch { length: 5.0, tension: 500.0 }
  expect found.pulls[0] == vectors.vec3(600.0, 600.0, 450.0)
  expect found.pulls[2] == vectors.vec3(-600.0, -600.0, -450.0)
}

test "between them, the anchors carry just the cloth's weight" (heights: [u8; 25], weight: u8) {
  text = grid(5, (x, y) => if is_corner(5, x, y) { "{heights[y * 5 + x]}" } else { "" })
  canopy = canopy_of(text + "weight {weight}")
  found = measure(canopy, canopy.first_shape().elevation)
  expect found.cords.size == 40 and found.cords.all(cord => cord.tension > 0.0)
  expect found.pulls.sum(pull => pull.x).abs() < 0.01
    and found.pulls.sum(pull => pull.y).abs() < 0.01
  expect found.pulls.sum(pull => pull.z).is_near(-F64(weight) * canopy.plan.areas.sum(), 0.01)
}

test "a shape whose knot is a tenth of a millimetre out of balance is never measured" {
  canopy = canopy_of(square("3", "3", "4", "4"))
  other = canopy_of(square("3", "3", "4", "4") + "weight 10.04")
  sim.allow_panics(1)
  own = canopy.first_shape().elevation
  wrong = Elevation { ..own, heights: other.first_shape().heights() }
  expect tasks.isolated(() => measure(canopy, own)) succeeds
  expect tasks.isolated(() => measure(canopy, wrong)) fails _
}
