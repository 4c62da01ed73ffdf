// Proposes a convex polygon with few corners that goes round some points. Nothing here is proved,
// since hulls.stet checks the answer.
import ./geometry { Coordinate, Point, offset }

// More would fit a curve better, and make every comparison of two hulls slower.
const enough_corners = 8

// Returns the corners counterclockwise. Sharp ones stay where they are, so wedges that only meet at
// their tips are still seen to be apart.
pub fn wrap(points: [Point]) -> List<Point> {
  if points.size <= 2 { return points }
  var corners = convex_hull(points)
  if corners.size <= enough_corners { return corners }
  while corners.size > enough_corners and cheapest_removal(corners) is some((side, corner)) {
    corners[side] = corner
    _ = corners.remove((side + 1) % corners.size)
  }

  convex_hull(corners)
}

fn convex_hull(points: [Point]) -> List<Point> {
  var sorted = points.sorted_by(point => (point.x, point.y))
  sorted.dedup()
  if sorted.size <= 2 { return sorted }
  var corners = lower_chain(sorted)
  sorted.reverse()
  corners + lower_chain(sorted)
}

// Returns the hull's corners from the first of the sorted points up to, but not including, the
// last.
fn lower_chain(sorted: [Point]) -> List<Point> {
  var chain = List<Point>()
  chain.reserve(sorted.size)
  for point in sorted {
    while chain.size >= 2 and offset(chain[chain.size - 2], chain[chain.size - 1], point) <= 0 {
      _ = chain.pop()
    }

    chain.push(point)
  }

  _ = chain.pop()
  chain
}

data Step { x: F64, y: F64 }

fn step(from: Point, to: Point) -> Step { Step { x: F64(to.x - from.x), y: F64(to.y - from.y) } }
fn Step.cross(self, other: Step) -> F64 { @x * other.y - @y * other.x }
fn Step.dot(self, other: Step) -> F64 { @x * other.x + @y * other.y }

// A side is removed by lengthening its two neighbors until they meet. Returns the side for which
// that adds the least area, and the new corner.
fn cheapest_removal(corners: [Point]) -> (Size, Point)? {
  claim if result is some((side, _)) { side < corners.size }

  var best: (Size, Point)? = none, least_area = F64.infinity()
  count = corners.size
  for side, start in corners {
    end = corners[(side + 1) % count]
    before = step(corners[(side + count - 1) % count], start)
    along = step(start, end)
    after = step(end, corners[(side + 2) % count])
    if before.cross(along) <= 0.0 or along.cross(after) <= 0.0 { continue }
    if before.cross(after) <= 0.0 or before.dot(after) < 0.0 { continue }

    share = along.cross(after) / before.cross(after)
    area = share * before.cross(along)
    if area < least_area and corner_beyond(start, before, share, after) is some(corner) {
      best = (side, corner)
      least_area = area
    }
  }

  best
}

// The neighbors meet at a share of `before` beyond `start`. Moving a micrometer out from each of
// them leaves room to round. Returns none if that's off the page.
fn corner_beyond(start: Point, before: Step, share: F64, after: Step) -> Point? {
  (before_length, after_length) = (before.dot(before).sqrt(), after.dot(after).sqrt())
  x = F64(start.x) + share * before.x + before.y / before_length + after.y / after_length
  y = F64(start.y) + share * before.y - before.x / before_length - after.x / after_length
  Point {
    x: try Coordinate.of(try x.round().to_int()),
    y: try Coordinate.of(try y.round().to_int()),
  }
}
