import random
import server/scenarios
import ./canopy { Canopy }
import ./command { not_ready, ready, run_canopy }
import ./helpers { canopy_of, faults, shape_of }
import ./lattice { Lattice, in_order }
import ./samples { square, written }

// The square's nodes are sw, se, ne and nw, then any other anchors, and then the middle.
fn square_with(extra: Str) -> Canopy { canopy_of(square("3", "3", "3", "3") + extra) }

test "seating is measured at the corners of each panel over it" {
  (corners, nodes, cover) = each(
    ("1.8 0.5 2.2 1", "[0, 1, 4]", Cover.whole),
    ("0.5 0.2 2.2 1", "[0, 1, 3, 4]", Cover.whole),
    ("1.8 -1 2.2 1", "[0, 1, 4]", Cover.edge),
    ("-1 -1 5 5", "[0, 1, 2, 3, 4]", Cover.edge),
    ("6 6 7 7", "[]", Cover.open),
  )
  canopy = square_with("seating s {corners}")
  expect "{canopy.zones[0].nodes.sorted()}" == nodes
  expect cover_of(canopy.given.seating[0], canopy.plan, canopy.junctions) == cover
}

test "a guy cord counts over seating, but isn't cloth" {
  canopy = square_with("wall peg -4 -4 0\ncord 1 sw peg\nseating s -3 -3 -2 -2")
  expect canopy.zones.map(zone => (zone.needed, zone.nodes.sorted()))
    == [(2_400_000, [0, 4]), (2_000_000, [0, 1, 2, 3, 5])]
  expect cover_of(canopy.given.seating[0], canopy.plan, canopy.junctions) == :open
}

test "under an irregular net, seating of any shape is measured at just the nodes over it" {
  var rng = random.new(each(0..300))
  model = Lattice(edit rng)
  zones = canopy_of(model.text() + "span 8").zones
  expect zones.map(zone => in_order(zone.nodes.map(node => Int(node)))) == [
    model.nodes_over_seats(),
    in_order(model.panels().flat_map(region => model.corners(region))),
  ]
}

test "a millimetre too little headroom isn't ready" {
  sloping = square("3", "3", "4", "4") + "seating s 1 1 3 3\n"
  setting = each("headroom", "clearance")
  expect shape_of("{sloping}{setting} 3").is_ready()
  low = shape_of("{sloping}{setting} 3.001")
  expect faults(low) == (false, true, false) and not low.is_ready()
}

test "only the row that lacks headroom is marked, and an equal height passes" with scenarios {
  text = """
    wall a 0 0 2.6
    wall b 4 0 2.7
    wall c 4 3 3.2
    wall d 0 3 3.1
    cord 1 a b c d a
    seating guests 1 1 3 2
    headroom 2.601
    clearance 2.6
    """
  expect run_canopy("-", text) == not_ready("headroom_short_by_a_millimetre")
}

fn gets_wet(seating: Str, heights: [Height]) -> Bool {
  canopy = square_with("seating s {seating}")
  ends = drainage.trace(canopy.plan, canopy.junctions, heights)
  canopy.exposures.any(exposure => exposure.is_wet(canopy.plan, heights, ends))
}

const falls_south: List<Height> = [3_000_000, 3_000_000, 4_000_000, 4_000_000, 3_500_000]

test "runoff between two knots wets the seats below, and those within splashing distance" {
  expect gets_wet("1.9 -1 2.1 1", falls_south)
  expect gets_wet("1.9 0.499 2.1 1", falls_south) and not gets_wet("1.9 0.5 2.1 1", falls_south)
  expect gets_wet("1.9 -1 2.1 1\nsplash 0", falls_south)
}

test "seats under a high edge stay dry" { expect not gets_wet("-1 3 5 5", falls_south) }

test "seats that run right up to a high edge stay dry, and are said to reach it" with scenarios {
  text = """
    # An awning along the north wall. The seats make an L, and run right up to that wall.
    seating family 1 1 3 1 3 2.5 2 2.5 2 4 1 4
    cord 1 sw k ne   # one diagonal
    cord 1.5 se k nw
    cord 3 sw se ne nw sw

    knots k
    pole sw 0 0 2.7
    pole se 4 0 2.6
    wall ne 4 4 3.6
    wall nw 0 4 3.6
    """
  expect run_canopy("design", text) == ready("seats_reach_high_edge")
}

test "a sloping canopy is ready unless it drips on the seats" {
  sloping = square("3", "3", "4", "4")
  expect shape_of(sloping + "seating s 1 1 3 5").is_ready()
  wet = shape_of(sloping + "seating s 1 -1 3 3")
  expect faults(wet) == (false, false, true) and not wet.is_ready()
}

test "seats that are just `splash` from the low edge stay dry" {
  expect shape_of("""
    wall a 0 0 3
    wall b 4 0 3
    pole c 4 4.1 2.5
    pole d 0 4.1 2.5
    cord 1 a b c d a
    seating s 1 1 3 3.6
    """)
    .is_ready()
}

test "to the millimetre, seats are wet just when they're closer than `splash`, wherever they are" {
  var rng = random.new(each(0..200))
  reach = [10_000, 90_000_000][rng.below(2)]
  (east, north) = (rng.between(-reach, reach), rng.between(-reach, reach))
  splash = rng.between(1, 300) * 5
  for spare in [-1, 0, 1] {
    // The south edge spills. The seats face its middle, or lie off its corner, 3 across to 4 down.
    (x, y) = if rng.below(2) == 0 { (2000, -splash) } else { (-splash * 3 / 5, -splash * 4 / 5) }
    [sw, se, ne, nw, near, far] = [
      (0, 0),
      (4000, 0),
      (4000, 4000),
      (0, 4000),
      (x, y),
      (x - 900, y - 900),
    ].map(((i, j)) => "{written(east + i)} {written(north + j)}") else panic("there are six")
    shape = shape_of("""
      pole sw {sw} 3
      pole se {se} 3
      pole ne {ne} 4
      pole nw {nw} 4
      cord 1 sw se ne nw sw
      seating s {near} {far}
      splash {written(splash - spare)}
      """)
    expect shape.wets_guests == (spare < 0)
  }
}
