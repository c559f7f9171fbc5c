// Whether water leaves a node across the cloth, where none of its cords falls.
import server/scenarios
import ./command { not_ready, ready, run_canopy }
import ./helpers { shape_of }

test "water crosses a panel from a node on a level cord, to its lowest corner" with scenarios {
  text = """
    pole a 0 0 3
    pole b 0 4 3.1
    pole c 3 0 4
    pole d 3 4 4.001
    pole e 6 0 4.5
    pole f 6 4 4.6
    pole m 3 2 4
    cord 1 a b d f e c a
    cord 2 c m d
    """
  expect run_canopy("-", text) == ready("water_crosses_to_lowest_corner")
}

test "the middle of a gable's ridge drains if the ends are at most a millimetre above its line" {
  (middle, end, drains) = each(
    ("pole m 4 5 5.01", "5.02", true),
    ("pole m 4 5 5", "5.001", true),
    ("pole m 4 5 5", "5.002", false),
    ("pole m 4 5 5", "5.02", false),
    ("knots m", "5.02", false),
  )
  shape = shape_of("""
    pole a 0 0 3
    pole b 0 10 3
    pole c 4 0 5
    pole d 4 10 {end}
    pole e 8 0 3
    pole f 8 10 3
    {middle}
    cord 1 a b d f e c a
    cord 6 c m d
    span 11
    """)
  expect shape.is_ready() == drains and shape.has_hollow != drains
}

test "a low corner that's out of sight doesn't drain a hollow" with scenarios {
  text = """
    wall a 0 0 3.5
    wall n 2 0 3
    wall q 4 -0.5 3.1
    wall p 0 1 3.1
    wall l -1 2 2.4
    wall s 2 -2 3.5
    cord 1 a n q p l a s q
    cord 1 n s
    """
  expect run_canopy("-", text) == not_ready("hollow_despite_hidden_low_corner")
}

// README.md gives this as a limit.
test "a prop on one cord that runs straight uphill is said to be a hollow, until it has another" {
  text = """
    wall a 0 0 3
    wall b 4 0 3
    wall c 4 4 3.4
    wall top 2 4 3.4
    wall d 0 4 3.4
    pole m 2 2 3.2
    cord 1 m top d a b c top
    """
  expect shape_of(text).has_hollow and shape_of("{text}\ncord 1 a m").is_ready()
}
