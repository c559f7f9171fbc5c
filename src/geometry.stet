// Points, segments and polygons as seen from above, in metres.
import vectors

pub type Point = vectors.Vec2<F64>
pub data Segment { from: Point, to: Point }

// A distance that's just at a limit may come out below it, though by less than this.
pub const rounding: F64 = 1e-6

// Things that are closer than a millimetre count as touching.
pub const touching: F64 = 0.001 - rounding

pub fn point(x: F64, y: F64) -> Point { vectors.vec2(x, y) }

pub fn Segment.length(self) -> F64 { (@to - @from).length() }

// How far a point is to the left of the segment's line. It's negative on the right.
pub fn Segment.offset_of(self, at: Point) -> F64 { (@to - @from).cross(at - @from) / @length() }

// Where a point's foot is on the segment's line, which is 0 at its start and 1 at its end.
pub fn Segment.fraction_at(self, at: Point) -> F64 {
  along = @to - @from
  if @from == @to { 0.0 } else { along.dot(at - @from) / along.length_squared() }
}

pub fn Segment.distance_to(self, at: Point) -> F64 {
  (@from.mix(@to, @fraction_at(at).clamp(0.0, 1.0)) - at).length()
}

// The margin keeps rounding from putting two points of the same line on opposite sides of it.
fn Segment.separates(self, other: Segment) -> Bool {
  margin = 1e-9
  a = @offset_of(other.from)
  b = @offset_of(other.to)
  (a > margin and b < -margin) or (a < -margin and b > margin)
}

pub fn Segment.gap_to(self, other: Segment) -> F64 {
  if @separates(other) and other.separates(self) { return 0.0 }
  min(
    min(@distance_to(other.from), @distance_to(other.to)),
    min(other.distance_to(@from), other.distance_to(@to)),
  )
}

pub data Polygon { corners: List<Point> }

pub fn Polygon.side(self, index: Size) -> Segment {
  Segment { from: @corners[index], to: @corners[(index + 1) % @corners.size] }
}

// The area is positive if the corners run counterclockwise.
pub fn Polygon.signed_area(self) -> F64 {
  var doubled = 0.0
  for index in 0..@corners.size {
    side = @side(index)
    doubled += (side.from - @corners[0]).cross(side.to - @corners[0])
  }

  doubled / 2.0
}

pub fn Polygon.turns_left_after(self, side: Size) -> Bool {
  @side(side).offset_of(@corners[(side + 2) % @corners.size]) >= touching
}

// How far the outline turns at the end of a side, to the left or the right, in radians.
pub fn Polygon.bend_after(self, side: Size) -> F64 {
  (one, next) = (@side(side), @side((side + 1) % @corners.size))
  (before, after) = (one.to - one.from, next.to - next.from)
  before.cross(after).abs().atan2(before.dot(after))
}

// Whether the outline turns left at every corner.
pub fn Polygon.is_convex(self) -> Bool {
  for side in 0..@corners.size {
    if not @turns_left_after(side) { return false }
  }

  true
}

// The lower half of the convex hull of points that are sorted from west to east, or the upper half
// if they're sorted the other way.
fn half_hull(sorted: [Point]) -> List<Point> {
  var chain = List<Point>()
  for next in sorted {
    while chain is [.., before, last] and (last - before).cross(next - last) <= 0.0 {
      _ = chain.pop()
    }

    chain.push(next)
  }

  chain
}

// The least gap between two parallel lines that hold the polygon between them. One of those lines
// runs along a side of its convex hull.
pub fn Polygon.breadth(self) -> F64 {
  sorted = @corners.sorted_by(corner => (corner.x, corner.y))
  hull = Polygon { corners: half_hull(sorted)[1..] + half_hull(sorted.reversed())[1..] }
  var least = F64.infinity()
  for index in 0..hull.corners.size {
    side = hull.side(index)
    var gap = 0.0
    for corner in hull.corners { gap = max(gap, side.offset_of(corner)) }
    least = min(least, gap)
  }

  least
}

// A point on the outline itself may count as inside or outside.
pub fn Polygon.surrounds(self, at: Point) -> Bool {
  var is_inside = false
  for index in 0..@corners.size {
    Segment { from, to } = @side(index)
    if (from.y > at.y) == (to.y > at.y) { continue }
    crossing = from.x + (at.y - from.y) / (to.y - from.y) * (to.x - from.x)
    if crossing > at.x { is_inside = not is_inside }
  }

  is_inside
}

// This is 0 if any of the segment is inside the polygon.
pub fn Polygon.gap_to(self, segment: Segment) -> F64 {
  if @surrounds(segment.from) { return 0.0 }
  var gap = F64.infinity()
  for index in 0..@corners.size { gap = min(gap, @side(index).gap_to(segment)) }
  gap
}

// A line between two points, which are given by their positions in a list.
pub data Link { from: Size, to: Size }

pub fn Link.segment(self, points: [Point]) -> Segment {
  Segment { from: points[@from], to: points[@to] }
}

pub fn Link.reversed(self) -> Link { Link { from: @to, to: @from } }

fn Link.has_end(self, end: Size) -> Bool { @from == end or @to == end }

// Whether this link runs into an end of the other that the two don't share.
fn Link.hits_end_of(self, other: Link, points: [Point]) -> Bool {
  segment = @segment(points)
  [other.from, other.to].any(
    end => not @has_end(end) and segment.distance_to(points[end]) < touching
  )
}

fn Link.clashes_with(self, other: Link, points: [Point]) -> Bool {
  if @has_end(other.from) or @has_end(other.to) {
    return @hits_end_of(other, points) or other.hits_end_of(self, points)
  }

  @segment(points).gap_to(other.segment(points)) < touching
}

// Finds two links that cross or touch, other than at an end that they share.
pub fn find_clash(points: [Point], links: [Link]) -> (Size, Size)? {
  // The links are swept from west to east, and only compared where their boxes overlap.
  boxes = List
    .filled_by(links.size, index => {
      Segment { from, to } = links[index].segment(points)
      Bounds { index, low: from.min(to), high: from.max(to) + point(touching, touching) }
    })
    .sorted_by(box => box.low.x)

  for rank, box in boxes {
    for other in boxes[rank + 1..] {
      if other.low.x > box.high.x { break }
      if other.low.y > box.high.y or box.low.y > other.high.y { continue }
      if links[box.index].clashes_with(links[other.index], points) {
        return (min(box.index, other.index), max(box.index, other.index))
      }
    }
  }

  none
}

data Bounds { index: Size, low: Point, high: Point }

// Whether the outline encloses some ground without crossing or touching itself.
pub fn Polygon.is_simple(self) -> Bool {
  count = @corners.size
  sides = List.filled_by(count, from => Link { from, to: (from + 1) % count })
  count >= 3 and find_clash(@corners, sides) is none
}
