import random
import ./helpers { canopy_of, shape_of }
import ./lattice { Lattice }
import ./samples { grid, is_edge, square, written }

fn faults(shape: Shape) -> (Bool, Bool, Bool) {
  (shape.has_hollow, shape.is_too_low, shape.wets_guests)
}

test "the cloth's weight makes a level canopy sag and pool" {
  // The knot carries 16/3 square metres at 10 N, on four cords of 500 N/m.
  shape = shape_of(square("3", "3", "3", "3"))
  expect shape.heights[4] == 3_000_000 - 26_667
  expect faults(shape) == (true, false, false) and not shape.is_ready()
}

test "a sloping canopy is ready unless it drips on the seats" {
  sloping = square("3", "3", "4", "4")
  expect shape_of(sloping + "seating s 1 1 3 5").is_ready()
  wet = shape_of(sloping + "seating s 1 -1 3 3")
  expect faults(wet) == (false, false, true) and not wet.is_ready()
}

test "the middle of an arched edge drips on the seats, though the edge bends a little" {
  bend = each("-0.3", "-0.01", "0", "0.01")
  back = each(6, 2)
  shape = shape_of("""
    pole a 0 0 3
    pole p 2 {bend} 3.2
    pole q 4 {bend} 3.2
    pole b 6 0 3
    wall c 6 4 {back}
    wall d 0 4 {back}
    cord 1 a p q b c d a
    seating s 2.6 -1 3.4 1
    span 8
    """)
  expect shape.wets_guests == (back == 6)
}

// All of the cloth drains along c-d, and none of its edges spills.
const spout = """
  pole c 0 0 3
  wall a -4 4 5
  wall d 0 4 3.2
  wall e 4 4 5
  cord 1 c a d e c d
  seating s -1 -1 1 1

  """

test "a guy cord doesn't carry the runoff away from the seats" {
  guy = each("", "wall peg 0 -3 2.5\ncord 1 c peg")
  shape = shape_of(spout + guy)
  expect shape.ends[..4] == [0, 0, 0, 0] and faults(shape) == (false, false, true)
}

test "water runs down a guy cord to the cloth" {
  expect shape_of(spout + "wall hook 0 -3 4\ncord 1 c hook").ends[4] == 0
}

test "a millimetre too little headroom isn't ready" {
  sloping = square("3", "3", "4", "4") + "seating s 1 1 3 3\n"
  setting = each("headroom", "clearance")
  expect shape_of("{sloping}{setting} 3").is_ready()
  low = shape_of("{sloping}{setting} 3.001")
  expect faults(low) == (false, true, false) and not low.is_ready()
}

test "a level panel pools, though it has no knot to sag" {
  north = each("3", "3.039", "3.04")
  shape =
    shape_of("wall a 0 0 3\nwall b 4 0 3\nwall c 4 4 {north}\nwall d 0 4 {north}\ncord 1 a b c d a")
  expect not shape.has_hollow and shape.is_ready() == (north == "3.04")
}

test "a level panel between four masts pools, though water runs away from each mast" {
  shape = shape_of(grid(4, (x, y) => if is_edge(4, x, y) { "3" } else { "4" }))
  expect shape.level_panels.size == 1 and not shape.has_hollow and not shape.is_ready()
}

test "a pole in the middle makes a peak or a hollow" {
  middle = each(2, 4)
  shape = shape_of(grid(5, (x, y) => if is_edge(5, x, y) {
    "3"
  } else if x == 2 and y == 2 {
    "{middle}"
  } else {
    ""
  }))

  expect shape.has_hollow == (middle == 2)
}

test "a weightless net between the edges of a saddle is that saddle" {
  net = grid(7, (x, y) => if is_edge(7, x, y) { "{3 + x * y}" } else { "" })
  canopy = canopy_of(net + "weight 0")
  for node, height in canopy.first_shape().heights {
    at = canopy.plan.points[node]
    expect metres(height).is_near(3.0 + at.x * at.y, 1e-9)
  }
}

test "a sag that's beyond measuring is refused" {
  expect shape_of("""
    wall a 0 0 3
    wall b 1000 0 3
    wall c 0 1000 3
    knots k
    cord 0.001 a k b c a
    tension 0.001
    span 1500
    """) fails Mistake { message: "the cords are far too slack to carry the cloth" }
}

test "seats that are just `splash` from the low edge stay dry" {
  expect shape_of("""
    wall a 0 0 3
    wall b 4 0 3
    pole c 4 4.1 2.5
    pole d 0 4.1 2.5
    cord 1 a b c d a
    seating s 1 1 3 3.6
    """)
    .is_ready()
}

test "a tall pole at the far end of a panel sheds its rain over the seats" {
  shape = shape_of("""
    pole a 0 0 3
    pole b 4 0 3
    pole c 4 2 2.9
    pole d 2 5 6
    pole e 0 2 2.9
    cord 1 a b c d e a
    seating s 1.5 -1 2.5 1
    """)
  expect shape.wets_guests
}

test "a slightly lower pole at the door doesn't drain a large level panel" {
  shape = shape_of("""
    pole a 0 0 3
    pole p 4.5 0 3
    pole door 5 0 2.9
    pole q 5.5 0 3
    pole b 10 0 3
    pole c 10 10 3
    pole d 0 10 3
    cord 1 a p door q b c d a
    span 15
    """)
  expect shape.level_panels == [0]
}

test "nor does a millimetre's fall along its one short side" {
  shape = shape_of("""
    pole a 0 0 3
    pole b 10 0 3
    pole c 5.05 10 3.001
    pole d 4.95 10 3
    cord 1 a b c d a
    span 12
    """)
  expect shape.level_panels == [0]
}

test "the middle of a gable's ridge drains if the ends are at most a millimetre above its line" {
  (middle, end, drains) = each(
    ("pole m 4 5 5.01", "5.02", true),
    ("pole m 4 5 5", "5.001", true),
    ("pole m 4 5 5", "5.002", false),
    ("pole m 4 5 5", "5.02", false),
    ("knots m", "5.02", false),
  )
  shape = shape_of("""
    pole a 0 0 3
    pole b 0 10 3
    pole c 4 0 5
    pole d 4 10 {end}
    pole e 8 0 3
    pole f 8 10 3
    {middle}
    cord 1 a b d f e c a
    cord 6 c m d
    span 11
    """)
  expect shape.is_ready() == drains and shape.has_hollow != drains
}

test "the middle hook on an awning's high edge doesn't drip on the seats" {
  expect shape_of("""
    wall a 0 4 3
    wall m 2 4 3
    wall b 4 4 3
    pole c 4 0 2.5
    pole d 0 0 2.5
    cord 1 a m b c d a
    seating s 1 1 3 4
    """)
    .is_ready()
}

test "a twisted panel drains, though it's gentle toward the corner where it's level" {
  // Its slope is under 1% in 35% of it, and 2.1% at the raised corner.
  shape = shape_of("wall a 0 0 3\nwall b 4 0 3\nwall c 4 4 3.06\nwall d 0 4 3\ncord 1 a b c d a")
  expect shape.is_ready()
}

test "a drain wets seats that are closer than `splash`, whether it's low or on a peak" {
  middle = each("2.5", "4")
  text = square("3", "3", "3", "3").replace("knots k", "pole k 2 2 {middle}") + "drain k\n"
  expect shape_of(text + "seating s 2.5 1 3 3").is_ready()
  expect faults(shape_of(text + "seating s 2.499 1 3 3")) == (false, false, true)
  expect faults(shape_of(text + "seating s 1 1 3 3\nsplash 0")) == (false, false, true)
}

test "a level panel pools, though it has a drain at each corner" {
  text = grid(4, (x, y) => if is_edge(4, x, y) { "4" } else { "3" })
  shape = shape_of(text + "drain n1_1 n1_2 n2_1 n2_2")
  expect shape.level_panels.size == 1 and not shape.has_hollow and not shape.is_ready()
}

test "cloth that sags too gently toward a drain still pools" {
  // At 10 N for each square metre, the cords to k fall by 0.94%.
  weight = each(10, 11)
  shape = shape_of(square("3", "3", "3", "3") + "drain k\nweight {weight}")
  expect not shape.has_hollow and shape.is_ready() == (weight == 11)
}

// Where each knot hangs: x and y in metres, and its height in micrometres.
fn knots_of(net: Canopy) -> List<(F64, F64, Height)> {
  heights = net.first_shape().heights
  places =
    List.filled_by(heights.size, at => (net.plan.points[at].x, net.plan.points[at].y, heights[at]))
  places[net.given.anchors.size..]
}

test "anchors along a straight cord between two anchors move no knot" {
  var compared = 0
  for seed in 0..300 {
    var rng = random.new(seed), heights = List<Int>()
    net = Lattice(edit rng)
    for _ in net.spots { heights.push(rng.between(300, 400) * 10) }
    knots = net.draw_knots(edit rng)
    var text = net.text(heights, knots) + "span 8\nweight 40\n"

    // A knot may be pulled onto a cord, and then there's no canopy.
    bare = canopy_of(text) catch _ { continue }
    for (from, to) in net.cords {
      if knots.has(from) or knots.has(to) { continue }
      (a, b) = (net.spots[from], net.spots[to])
      var through = ""
      for tenths in rng.sample([1, 2, 3, 5, 8, 9], rng.below(4)).sorted() {
        place = [(a.x * 200, b.x * 200), (a.y * 200, b.y * 200), (heights[from], heights[to])].map(
          ((start, end)) => written(start + (end - start) * tenths / 10)
        )
        name = "h{from}_{to}_{tenths}"
        text.add("{["wall", "pole"][rng.below(2)]} {name} {place.join(" ")}\n")
        through.add(" {name}")
      }

      text = text.replace("cord 1 n{from} n{to}\n", "cord 1 n{from}{through} n{to}\n")
    }

    expect knots_of(canopy_of(text)) == knots_of(bare)
    compared += knots.size
  }

  expect compared >= 300
}

test "a square that slopes by exactly `fall` is ready wherever it is, and not if it's a millimetre short" {
  (west, east) = each(("0", "2"), ("0.3", "2.3"))
  top = each("3.02", "3.019")
  shape = shape_of("""
    wall a {west} 0 3
    wall b {east} 0 3
    wall c {east} 2 {top}
    wall d {west} 2 {top}
    cord 1 a b c d a c
    """)
  expect shape.is_ready() == (top == "3.02") and shape.would_pool() == (top == "3.019")
}

test "weightless knots on a roof that slopes by exactly `fall` drain" {
  // Each cord down the slope falls by 6,666.7 micrometres, and the knots' heights are rounded.
  expect shape_of("""
    wall a 0 0 3
    wall b 2 0 3
    wall c 2 2 3.02
    wall d 0 2 3.02
    wall foot 1 0 3
    wall head 1 2 3.02
    knots low high
    cord 1 a foot b c head d a
    cord 1 foot low high head
    weight 0
    """)
    .is_ready()
}

// README.md gives this and the next as limits.
test "a steep panel between gentle cords is said to pool, until a cord crosses it" {
  text = """
    wall a 0 0 3.025
    wall b 2.9 -0.5 3
    wall c 5.8 0 3.025
    wall d 2.9 0.5 3.05
    cord 1 a b c d a
    """
  expect shape_of(text).level_panels == [0] and shape_of("{text}\ncord 1 b d").is_ready()
}

test "a prop on one cord that runs straight uphill is said to be a hollow, until it has another" {
  text = """
    wall a 0 0 3
    wall b 4 0 3
    wall c 4 4 3.4
    wall top 2 4 3.4
    wall d 0 4 3.4
    pole m 2 2 3.2
    cord 1 m top d a b c top
    """
  expect shape_of(text).has_hollow and shape_of("{text}\ncord 1 a m").is_ready()
}
