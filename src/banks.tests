import random
import ./helpers { shape_of }
import ./samples { written }

// Whether a panel is too level. Each corner is its x, y and height, in millimetres.
fn is_level(corners: [[Int; 3]], settings: Str = "") -> Bool {
  var text = "span 50\n{settings}\n"
  for at, corner in corners {
    place = corner.map(millimetres => written(millimetres))
    text.add("wall p{at} {place.join(" ")}\ncord 1 p{at} p{(at + 1) % corners.size}\n")
  }

  not shape_of(text).level_panels.is_empty()
}

test "a panel of four corners is level once it's gentle beside over 60% of its edge" {
  // The north side falls by 1.01% and the south by 0.9%, so the cloth is gentle beside all but the
  // north. With a width of 40 m, those three would be exactly 60% of the edge.
  (width, turns) = (each(10_000, 39_600, 40_400), each(0..4))
  (north, south) = (width * 101 / 20_000, width * 90 / 20_000)
  corners = [
    [0, 0, 3000 + south],
    [width, 0, 3000 - south],
    [width, 10_000, 3000 - north],
    [0, 10_000, 3000 + north],
  ]
  expect is_level(corners[turns..] + corners[..turns]) == (width < 40_000)
}

test "a panel of more corners is level once it's gentle beside any side" {
  // A level 4 m by 3 m, and north of that a gable whose tip is lower. The extra corners are along
  // the gable's east side. Beside the south side, the cloth only has the fall if the tip is far
  // down.
  (extra, turns, dip) = (each(0..5), each(0..5), each(100, 1000))
  var corners: List<[Int; 3]> = [[0, 3000, 3000], [0, 0, 3000], [4000, 0, 3000], [4000, 3000, 3000]]
  for step in 1..=extra {
    corners.push([4000 - step * 100, 3000 + step * 50, 3000 - step * dip / 20])
  }

  corners.push([2000, 4000, 3000 - dip])
  expect is_level(corners[turns..] + corners[..turns]) == (dip == 100)
}

// The corners are 3 m up, and `rise` millimetres higher, by turns.
fn zigzag(spots: [(Int, Int)], rise: Int) -> List<[Int; 3]> {
  List.filled_by(spots.size, at => [spots[at].0, spots[at].1, 3000 + at % 2 * rise])
}

// The narrowest strip that holds the spots runs along a line through two of them, so this tries
// all.
fn breadth_of(spots: [(Int, Int)]) -> F64 {
  var least = F64.infinity()
  for (x, y) in spots {
    for (i, j) in spots.filter(other => other != (x, y)) {
      across = spots.map(((u, v)) => (i - x) * (v - y) - (j - y) * (u - x)).sorted()
      least = min(least, F64(across[across.size - 1] - across[0]) / F64(i - x).hypot(F64(j - y)))
    }
  }

  least
}

test "a panel of any outline is level if it rises by less than `fall` of its breadth" {
  // A ragged oval at any slant. Its sides are shorter than it's broad, so they all fall.
  var rng = random.new(each(0..300)), spots = List<(Int, Int)>()
  count = rng.between(6, 20) * 2
  (stretch, slant) = (1.0 + rng.float(), rng.float() * 3.0)
  for at in 0..count {
    angle = (F64(at * 360) / F64(count)).to_radians()
    radius = F64(rng.between(2000, 3000))
    (x, y) = (angle.cos() * radius * stretch, angle.sin() * radius)
    spots.push(
      (
        (x * slant.cos() - y * slant.sin()).to_int_clamped(-9000, 9000),
        (x * slant.sin() + y * slant.cos()).to_int_clamped(-9000, 9000),
      )
    )
  }

  percent = [1, 2, 10][rng.below(3)]
  needed = breadth_of(spots) * F64(percent) / 100.0

  // Heights are only compared to within two micrometres.
  (short, enough) = ((needed - 0.002).floor(), needed.ceil())
  expect is_level(zigzag(spots, short.to_int_clamped(0, 9000)), "fall {percent}")
  expect not is_level(zigzag(spots, enough.to_int_clamped(0, 9000)), "fall {percent}")
}

test "a rise of exactly `fall` of the breadth passes, wherever the panel is and however it's turned" {
  // 4 m by 3 m, with an anchor at every metre. `east` and `north` are a metre along its length.
  (east, north) = each((1000, 0), (600, 800), (-280, 960))
  (x, y) = (each(0, 300, -1700, 99_000_100), each(0, 1100, -98_765_432))
  steps = [
    (0, 0),
    (1, 0),
    (2, 0),
    (3, 0),
    (4, 0),
    (4, 1),
    (4, 2),
    (4, 3),
    (3, 3),
    (2, 3),
    (1, 3),
    (0, 3),
    (0, 2),
    (0, 1),
  ]
  spots = steps[..].map(((i, j)) => (x + i * east - j * north, y + i * north + j * east))
  expect not is_level(zigzag(spots, 30)) and is_level(zigzag(spots, 29))
}
