// Which edges of the cloth spill. membrane.tests sets the same against a sheet of taut cloth.
import server/scenarios
import ./command { not_ready, run_canopy }
import ./helpers { canopy_of, shape_of }

test "the slope across an edge is found past a knot that's in line with it" {
  canopy = canopy_of("""
    wall a 0 0 3
    wall b 4 0 3
    wall c 2 4 3
    knots k
    cord 1 a k b c a
    """)
  eaves = canopy.junctions[3].eaves
  expect eaves.map(eave => eave.spills(canopy.plan, [3000, 3000, 4000, 3000])) == [true, true]
  expect eaves.map(eave => eave.spills(canopy.plan, [3000, 3000, 2000, 3000])) == [false, false]
}

test "the middle of an arched edge drips on the seats, though the edge bends a little" {
  bend = each("-0.3", "-0.01", "0", "0.01")
  back = each(6, 2)
  shape = shape_of("""
    pole a 0 0 3
    pole p 2 {bend} 3.2
    pole q 4 {bend} 3.2
    pole b 6 0 3
    wall c 6 4 {back}
    wall d 0 4 {back}
    cord 1 a p q b c d a
    seating s 2.6 -1 3.4 1
    span 8
    """)
  expect shape.wets_guests == (back == 6)
}

test "a tall pole at the far end of a panel sheds its rain over the seats" {
  shape = shape_of("""
    pole a 0 0 3
    pole b 4 0 3
    pole c 4 2 2.9
    pole d 2 5 6
    pole e 0 2 2.9
    cord 1 a b c d e a
    seating s 1.5 -1 2.5 1
    """)
  expect shape.wets_guests
}

test "the middle hook on an awning's high edge doesn't drip on the seats" {
  expect shape_of("""
    wall a 0 4 3
    wall m 2 4 3
    wall b 4 4 3
    pole c 4 0 2.5
    pole d 0 0 2.5
    cord 1 a m b c d a
    seating s 1 1 3 4
    """)
    .is_ready()
}

test "a narrow panel spills beside a high anchor that's in line with its edge" with scenarios {
  text = """
    wall a 0 0 3
    wall n 3 0 3
    wall q 5.5 0 3.9
    wall p 0 0.5 2.6
    cord 1 a n q p a
    seating guests 1.9 -1 2.4 -0.25
    """
  expect run_canopy("-", text) == not_ready("narrow_panel_spills_on_seats")
}
