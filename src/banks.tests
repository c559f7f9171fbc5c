import ./canopy { Canopy }
import ./design_file { parse }

// Whether a panel is too level. Each corner is its x, y and height, in millimetres.
fn is_level(corners: [[Int; 3]]) -> Bool {
  var text = "span 50\n"
  for at, corner in corners {
    place = corner.map(millimetres => (F64(millimetres) / 1000.0).to_fixed(3))
    text.add("wall p{at} {place.join(" ")}\ncord 1 p{at} p{(at + 1) % corners.size}\n")
  }

  not Canopy(parse(text)).first_shape().level_panels.is_empty()
}

test "a panel of four corners is level once it's gentle beside over 60% of its edge" {
  // The north side falls by 1.01% and the south by 0.9%, so the cloth is gentle beside all but the
  // north. With a width of 40 m, those three would be exactly 60% of the edge.
  (width, turns) = (each(10_000, 39_600, 40_400), each(0..4))
  (north, south) = (width * 101 / 20_000, width * 90 / 20_000)
  corners = [
    [0, 0, 3000 + south],
    [width, 0, 3000 - south],
    [width, 10_000, 3000 - north],
    [0, 10_000, 3000 + north],
  ]
  expect is_level(corners[turns..] + corners[..turns]) == (width < 40_000)
}

test "a panel of more corners is level once it's gentle beside any side" {
  // A level 4 m by 3 m, and north of that a gable whose tip is lower. The extra corners are along
  // the gable's east side. Beside the south side, the cloth only has the fall if the tip is far
  // down.
  (extra, turns, dip) = (each(0..5), each(0..5), each(100, 1000))
  var corners: List<[Int; 3]> = [[0, 3000, 3000], [0, 0, 3000], [4000, 0, 3000], [4000, 3000, 3000]]
  for step in 1..=extra {
    corners.push([4000 - step * 100, 3000 + step * 50, 3000 - step * dip / 20])
  }

  corners.push([2000, 4000, 3000 - dip])
  expect is_level(corners[turns..] + corners[..turns]) == (dip == 100)
}
