// Designs that are exactly at a limit, at any slant and origin. Their figures are whole
// millimetres, so what's right is known without floats.
import random
import server/scenarios
import ./command { not_ready, ready, run_canopy }
import ./forces
import ./helpers { canopy_of, shape_of }
import ./lattice { Lattice }
import ./samples { written }

test "a square that slopes by exactly `fall` is ready wherever it is, and not if it's a millimetre short" {
  (west, east) = each(("0", "2"), ("0.3", "2.3"))
  top = each("3.02", "3.019")
  shape = shape_of("""
    wall a {west} 0 3
    wall b {east} 0 3
    wall c {east} 2 {top}
    wall d {west} 2 {top}
    cord 1 a b c d a c
    """)
  expect shape.is_ready() == (top == "3.02") and shape.would_pool() == (top == "3.019")
}

test "weightless knots on a roof that slopes by exactly `fall` drain" {
  // Each cord down the slope falls by 6,666.7 micrometres, and the knots' heights are rounded.
  expect shape_of("""
    wall a 0 0 3
    wall b 2 0 3
    wall c 2 2 3.02
    wall d 0 2 3.02
    wall foot 1 0 3
    wall head 1 2 3.02
    knots low high
    cord 1 a foot b c head d a
    cord 1 foot low high head
    weight 0
    """)
    .is_ready()
}

test "a panel that rises by exactly `fall` of its breadth is ready" with scenarios {
  text = """
    wall a 0.3 0 3
    wall b 4.3 0 3
    wall c 4.3 3 3.03
    wall e 2.3 3 3.03
    wall d 0.3 3 3.03
    cord 1 a b c e d a
    """
  expect run_canopy("-", text) == ready("panel_rises_by_exactly_fall")
}

test "a roof that slopes by exactly `fall` is ready, with a cord across it at a slant"
    with scenarios {
  text = """
    wall a 0 0 3
    wall b 2 0 3
    wall c 2 3 3.03
    wall d 0 3 3.03
    cord 1 a b c d a
    cord 1 a c
    """
  expect run_canopy("-", text) == ready("slanted_cord_on_roof_at_exactly_fall")
}

// README.md gives this as a limit.
test "a flat panel at exactly `fall` is said to pool if no side runs straight downhill"
    with scenarios {
  text = """
    wall a 0 0 3.02
    wall b 2 -2 3
    wall c 4 0 3.02
    wall d 2 2 3.04
    cord 1 a b c d a
    """
  expect run_canopy("-", text) == not_ready("diamond_at_exactly_fall_pools")
}

// Where a design is laid out. A step of 25 mm along its first axis goes `east` and `north`.
data Frame { x: Int, y: Int, east: Int, north: Int }

fn Frame.new(edit rng: random.Rng) -> Frame {
  reach = [0, 10_000, 99_000_000][rng.below(3)]
  (east, north) = [(25, 0), (0, -25), (15, 20), (-7, 24)][rng.below(4)]
  Frame { x: rng.between(-reach, reach), y: rng.between(-reach, reach), east, north }
}

// The place that's this many steps along each axis.
fn Frame.place(self, along: Int, across: Int) -> Text {
  "{written(@x + along * @east - across * @north)} {written(@y + along * @north + across * @east)}"
}

// A cord with up to three knots along it. Nothing pulls them out of line.
fn knotted(edit rng: random.Rng, from: Str, to: Str) -> Text {
  var text = "", last = Text(from)
  for at in 0..rng.below(4) {
    knot = "{from}_{to}_{at}"
    text.add("knots {knot}\ncord {rng.between(1, 7)} {last} {knot}\n")
    last = knot
  }

  text + "cord 1 {last} {to}\n"
}

// A weightless roof in one plane, whose top edge is `short` millimetres too low for its `fall`.
// Cords run straight down it, and each bay between two of those has another at a slant.
fn draw_roof(seed: Int, short: Int) -> Text {
  var rng = random.new(seed)
  frame = Frame(edit rng)
  (decimetres, percent) = (rng.between(5, 50), [1, 1, 2, 7][rng.below(4)])
  (foot, head) = (written(3000), written(3000 + decimetres * percent - short))
  var text = "weight 0\nspan 9\nfall {percent}\n", along = 0
  for bay in 0..=rng.between(1, 3) {
    if bay > 0 {
      along += rng.between(2, [8, 200][rng.below(2)])
      text.add(
        knotted(edit rng, "f{bay - 1}", "f{bay}") + knotted(edit rng, "h{bay - 1}", "h{bay}")
      )
      (low, high) = if rng.below(2) == 0 { (bay - 1, bay) } else { (bay, bay - 1) }
      text.add(knotted(edit rng, "f{low}", "h{high}"))
    }

    text.add("wall f{bay} {frame.place(along, 0)} {foot}\n")
    text.add("wall h{bay} {frame.place(along, decimetres * 4)} {head}\n")
    text.add(knotted(edit rng, "f{bay}", "h{bay}"))
  }

  text
}

test "a flat roof drains if it slopes by exactly `fall`, and pools if it's a millimetre short" {
  seed = each(0..600)
  expect shape_of(draw_roof(seed, short: 0)).is_ready()
  expect shape_of(draw_roof(seed, short: 1)).would_pool()
}

test "no cord of an irregular net holds water, if it's one plane that slopes by exactly `fall`" {
  var rng = random.new(each(0..300))
  net = Lattice(edit rng)

  // Each of these is 10 mm in 0.2 m, which is 5%.
  (east, north) = [(10, 0), (0, -10), (6, 8), (-8, 6)][rng.below(4)]
  heights = net.spots.map(spot => 3000 + east * spot.x + north * spot.y)
  expect shape_of(net.text(heights) + "fall 5\nspan 8").level_cords.is_empty()
}

test "a tension of whole newtons is given as just that, and passes an equal limit but no lower" {
  var rng = random.new(each(0..600))
  frame = Frame(edit rng)

  // The guy is `eighths` of a metre long, and is level or rises 3 in 4. Knots cut it into equal
  // parts.
  (eighths, parts) = (rng.between(1, 40), rng.between(1, 7))
  (run, rise) = [(5 * eighths, 0), (4 * eighths, 75 * eighths)][rng.below(2)]
  tension = rng.between(1, [100, 100_000 / eighths][rng.below(2)])
  knots = List.filled_by(parts - 1, at => "k{at}")
  guy = "a {knots.join(" ")} hook"
  text = """
    wall a {frame.place(0, 0)} 3
    wall b {frame.place(80, 0)} 3
    wall c {frame.place(0, 80)} 4
    wall hook {frame.place(-run, 0)} {written(3000 + rise)}
    {knots.map(knot => "knots {knot}\n").join("")}
    cord 1 a b c a
    cord {8 * parts} {guy}
    tension {tension}

    """
  newtons = tension * eighths
  for (allowed, over) in [(newtons, 0), (newtons - 1, parts)] {
    canopy = canopy_of("{text}limit cord {allowed} {guy}")
    shape = canopy.first_shape()
    expect shape.limits_exceeded == over
    measured = forces.measure(canopy, shape.elevation)
    for at in 3..3 + parts { expect measured.figure(:cord, at) == F64(newtons) }
  }
}
