fn segment(x1: F64, y1: F64, x2: F64, y2: F64) -> Segment {
  Segment { from: point(x1, y1), to: point(x2, y2) }
}

fn polygon(corners: [(F64, F64)]) -> Polygon {
  Polygon { corners: corners.map(((x, y)) => point(x, y)) }
}

test "the gap between two segments" {
  base = segment(0.0, 0.0, 4.0, 0.0)
  expect base.gap_to(segment(2.0, -1.0, 2.0, 1.0)) == 0.0
  expect base.gap_to(segment(2.0, 3.0, 2.0, 1.0)) == 1.0
  expect base.gap_to(segment(6.0, 0.0, 9.0, 0.0)) == 2.0
  expect base.gap_to(segment(7.0, 4.0, 7.0, 4.0)) == 5.0
}

test "an L-shaped area" {
  area = polygon([(0.0, 0.0), (4.0, 0.0), (4.0, 1.0), (1.0, 1.0), (1.0, 4.0), (0.0, 4.0)])
  expect area.is_simple() and area.signed_area() == 7.0
  expect area.surrounds(point(0.5, 1.0)) and not area.surrounds(point(-1.0, 1.0))
  expect area.gap_to(segment(0.5, 0.5, 0.5, 2.0)) == 0.0
  expect area.gap_to(segment(-1.0, 2.0, 2.0, 2.0)) == 0.0
  expect area.gap_to(segment(3.0, 3.0, 4.0, 4.0)) == 2.0
}

test "an outline that crosses itself, doubles back or repeats a corner isn't simple" {
  expect not polygon([(0.0, 0.0), (2.0, 2.0), (2.0, 0.0), (0.0, 2.0)]).is_simple()
  expect not polygon([(0.0, 0.0), (1.0, 1.0), (2.0, 2.0)]).is_simple()
  expect not polygon([(0.0, 0.0), (0.0, 0.0), (2.0, 0.0), (0.0, 2.0)]).is_simple()
}

type Small = Int where 0 <= it <= 5

test "the sweep finds a clash just when some pair has one" (
  ends: List<(Small, Small, Small, Small)>,
) {
  var points = List<Point>(), links = List<Link>()
  for (x1, y1, x2, y2) in ends {
    links.push(Link { from: points.size, to: points.size + 1 })
    points.append([point(F64(x1), F64(y1)), point(F64(x2), F64(y2))])
  }

  expect (find_clash(points, links) is not none)
    == links.any(a => links.any(b => a != b and a.clashes_with(b, points)))
}
