// Panels that are too level to drain. exact.tests has whole roofs that slope by just `fall`.
import random
import server/scenarios
import ./command { not_ready, run_canopy }
import ./helpers { shape_of }
import ./samples { grid, is_edge, written }

test "a level panel pools, though it has no knot to sag" {
  north = each("3", "3.039", "3.04")
  shape =
    shape_of("wall a 0 0 3\nwall b 4 0 3\nwall c 4 4 {north}\nwall d 0 4 {north}\ncord 1 a b c d a")
  expect not shape.has_hollow and shape.is_ready() == (north == "3.04")
}

test "a level panel between four masts pools, though water runs away from each mast" {
  shape = shape_of(grid(4, (x, y) => if is_edge(4, x, y) { "3" } else { "4" }))
  expect shape.level_panels.size == 1 and not shape.has_hollow and not shape.is_ready()
}

test "a slightly lower pole at the door doesn't drain a large level panel" {
  shape = shape_of("""
    pole a 0 0 3
    pole p 4.5 0 3
    pole door 5 0 2.9
    pole q 5.5 0 3
    pole b 10 0 3
    pole c 10 10 3
    pole d 0 10 3
    cord 1 a p door q b c d a
    span 15
    """)
  expect shape.level_panels == [0]
}

test "nor does a millimetre's fall along its one short side" {
  shape = shape_of("""
    pole a 0 0 3
    pole b 10 0 3
    pole c 5.05 10 3.001
    pole d 4.95 10 3
    cord 1 a b c d a
    span 12
    """)
  expect shape.level_panels == [0]
}

test "a twisted panel drains, though it's gentle toward the corner where it's level" {
  // Its slope is under 1% in 35% of it, and 2.1% at the raised corner.
  shape = shape_of("wall a 0 0 3\nwall b 4 0 3\nwall c 4 4 3.06\nwall d 0 4 3\ncord 1 a b c d a")
  expect shape.is_ready()
}

// README.md gives this as a limit.
test "a steep panel between gentle cords is said to pool, until a cord crosses it" {
  text = """
    wall a 0 0 3.025
    wall b 2.9 -0.5 3
    wall c 5.8 0 3.025
    wall d 2.9 0.5 3.05
    cord 1 a b c d a
    """
  expect shape_of(text).level_panels == [0] and shape_of("{text}\ncord 1 b d").is_ready()
}

test "a square that's gentle beside three sides isn't ready" with scenarios {
  text = """
    wall a 0 0 3
    wall b 4 0 3
    wall c 4 4 2.975
    wall d 0 4 3.025
    cord 1 a b c d a
    """
  expect run_canopy("-", text) == not_ready("square_gentle_beside_three_sides")
}

test "a panel of five corners that's gentle beside a side isn't ready" with scenarios {
  text = """
    wall a 0 0 3
    wall b 4 0 3
    wall c 4 3 3
    wall d 2 4 2.9
    wall e 0 3 3
    cord 1 a b c d e a
    """
  expect run_canopy("-", text) == not_ready("pentagon_gentle_beside_a_side")
}

test "a nearly level panel isn't ready, though its edge zigzags" with scenarios {
  text = """
    wall a 0 2 3
    wall b 0 3.5 3.03
    wall c 2 5.5 3
    wall d 3.5 5.5 3.03
    wall e 5.5 3.5 3
    wall f 5.5 2 3.03
    wall g 3.5 0 3
    wall h 2 0 3.03
    cord 1 a b c d e f g h a
    """
  expect run_canopy("-", text) == not_ready("level_panel_with_zigzag_edge")
}

// Whether a panel is too level. Each corner is its x, y and height, in millimetres.
fn is_level(corners: [[Int; 3]], settings: Str = "") -> Bool {
  var text = "span 50\n{settings}\n"
  for at, corner in corners {
    place = corner.map(millimetres => written(millimetres))
    text.add("wall p{at} {place.join(" ")}\ncord 1 p{at} p{(at + 1) % corners.size}\n")
  }

  not shape_of(text).level_panels.is_empty()
}

test "a panel of four corners is level once it's gentle beside over 60% of its edge" {
  // The north side falls by 1.01% and the south by 0.9%, so the cloth is gentle beside all but the
  // north. With a width of 40 m, those three would be exactly 60% of the edge.
  (width, turns) = (each(10_000, 39_600, 40_400), each(0..4))
  (north, south) = (width * 101 / 20_000, width * 90 / 20_000)
  corners = [
    [0, 0, 3000 + south],
    [width, 0, 3000 - south],
    [width, 10_000, 3000 - north],
    [0, 10_000, 3000 + north],
  ]
  expect is_level(corners[turns..] + corners[..turns]) == (width < 40_000)
}

test "a panel of more corners is level once it's gentle beside any side" {
  // A level 4 m by 3 m, and north of that a gable whose tip is lower. The extra corners are along
  // the gable's east side. Beside the south side, the cloth only has the fall if the tip is far
  // down.
  (extra, turns, dip) = (each(0..5), each(0..5), each(100, 1000))
  var corners: List<[Int; 3]> = [[0, 3000, 3000], [0, 0, 3000], [4000, 0, 3000], [4000, 3000, 3000]]
  for step in 1..=extra {
    corners.push([4000 - step * 100, 3000 + step * 50, 3000 - step * dip / 20])
  }

  corners.push([2000, 4000, 3000 - dip])
  expect is_level(corners[turns..] + corners[..turns]) == (dip == 100)
}

// The corners are 3 m up, and `rise` millimetres higher, by turns.
fn zigzag(spots: [(Int, Int)], rise: Int) -> List<[Int; 3]> {
  List.filled_by(spots.size, at => [spots[at].0, spots[at].1, 3000 + at % 2 * rise])
}

// The narrowest strip that holds the spots runs along a line through two of them, so this tries
// all.
fn breadth_of(spots: [(Int, Int)]) -> F64 {
  var least = F64.infinity()
  for (x, y) in spots {
    for (i, j) in spots.filter(other => other != (x, y)) {
      across = spots.map(((u, v)) => (i - x) * (v - y) - (j - y) * (u - x)).sorted()
      least = min(least, F64(across[across.size - 1] - across[0]) / F64(i - x).hypot(F64(j - y)))
    }
  }

  least
}

test "a panel of any outline is level if it rises by less than `fall` of its breadth" {
  // A ragged oval at any slant. Its sides are shorter than it's broad, so they all fall.
  var rng = random.new(each(0..300)), spots = List<(Int, Int)>()
  count = rng.between(6, 20) * 2
  (stretch, slant) = (1.0 + rng.float(), rng.float() * 3.0)
  for at in 0..count {
    angle = (F64(at * 360) / F64(count)).to_radians()
    radius = F64(rng.between(2000, 3000))
    (x, y) = (angle.cos() * radius * stretch, angle.sin() * radius)
    spots.push(
      (
        (x * slant.cos() - y * slant.sin()).to_int_clamped(-9000, 9000),
        (x * slant.sin() + y * slant.cos()).to_int_clamped(-9000, 9000),
      )
    )
  }

  percent = [1, 2, 10][rng.below(3)]
  needed = breadth_of(spots) * F64(percent) / 100.0

  // Heights are only compared to within two micrometres.
  (short, enough) = ((needed - 0.002).floor(), needed.ceil())
  expect is_level(zigzag(spots, short.to_int_clamped(0, 9000)), "fall {percent}")
  expect not is_level(zigzag(spots, enough.to_int_clamped(0, 9000)), "fall {percent}")
}

test "a rise of exactly `fall` of the breadth passes, wherever the panel is and however it's turned" {
  // 4 m by 3 m, with an anchor at every metre. `east` and `north` are a metre along its length.
  (east, north) = each((1000, 0), (600, 800), (-280, 960))
  (x, y) = (each(0, 300, -1700, 99_000_100), each(0, 1100, -98_765_432))
  steps = [
    (0, 0),
    (1, 0),
    (2, 0),
    (3, 0),
    (4, 0),
    (4, 1),
    (4, 2),
    (4, 3),
    (3, 3),
    (2, 3),
    (1, 3),
    (0, 3),
    (0, 2),
    (0, 1),
  ]
  spots = steps[..].map(((i, j)) => (x + i * east - j * north, y + i * north + j * east))
  expect not is_level(zigzag(spots, 30)) and is_level(zigzag(spots, 29))
}
