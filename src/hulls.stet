// A hull is a convex outline around some points. Unlike their bounds, it fits just as well when
// they're turned, so it tells that slanted things are apart.
part proofs/hulls

import ./geometry { Bounds, Point, offset }
import ./wrapping

// The side of a line where `value` is positive.
pub spec data HalfPlane { x: Int, y: Int, constant: Int }

pub spec fn HalfPlane.value(self, point: Point) -> Int { @x * point.x + @y * point.y + @constant }

// What it takes for two things to be apart: with 0 they may touch, and with 1 they may not.
pub type Gap = Int where 0 <= it <= 1

pub const may_touch: Gap = 0
pub const may_not_touch: Gap = 1

pub type Hull {
  pub readonly bounds: Bounds,
  corners: List<Point>,
  is_boxy: Bool,  // It fills so much of its bounds that its corners would seldom tell more.
}

// Any half-plane that has all of the corners has the point too.
spec fn is_among(point: Point, corners: [Point]) -> Bool {
  opaque

  every half: HalfPlane {
    if every corner in corners { half.value(corner) >= 0 } { half.value(point) >= 0 }
  }
}

pub spec fn Hull.holds(self, point: Point) -> Bool {
  opaque

  @bounds.holds(point) and is_among(point, @corners)
}

pub spec fn Hull.encloses(self, other: Hull) -> Bool {
  every point: Point {
    if other.holds(point) { @holds(point) }
  }
}

// The half-plane has all of `inner` and none of `outer`, though either may be on its edge if the
// gap allows that.
pub spec fn HalfPlane.parts(self, inner: Hull, outer: Hull, gap: Gap) -> Bool {
  (@x != 0 or @y != 0)
    and (every point: Point {
      if inner.holds(point) { @value(point) >= gap }
    })
    and every point: Point {
      if outer.holds(point) { @value(point) <= 0 }
    }
}

pub spec fn are_apart(a: Hull, b: Hull, gap: Gap) -> Bool {
  opaque

  any half: HalfPlane { half.parts(a, b, gap) }
}

pub fn Hull.around(points: [Point]) -> Hull {
  require points.size > 0
  claim every point in points { result.holds(point) }

  Hull.new(Bounds.around(points), points)
}

pub fn Hull.joined_to(self, other: Hull) -> Hull {
  claim result.encloses(self) and result.encloses(other)

  Hull.new(@bounds.joined_to(other.bounds), @corners + other.corners)
}

fn Hull.new(bounds: Bounds, points: [Point]) -> Hull {
  claim result.bounds == bounds and every point in points { is_among(point, result.corners) }

  var corners = wrapping.wrap(points)
  if not points.all(point => is_within(point, corners)) { corners = copy points }

  var twice_area: i128 = 0
  for index in 2..corners.size {
    twice_area += offset(corners[0], corners[index - 1], corners[index])
  }

  Hull { bounds, corners, is_boxy: 3 * twice_area >= 4 * bounds.shared_area(bounds) }
}

// Looks for the point in each triangle that fans out from the first corner.
fn is_within(point: Point, corners: [Point]) -> Bool {
  claim if result { is_among(point, corners) }

  if corners.has(point) { return true }
  if corners is [a, b] { return is_between(point, a, b) }
  for index in 2..corners.size {
    (a, b, c) = (corners[0], corners[index - 1], corners[index])
    if offset(c, a, point) >= 0
        and offset(b, c, point) >= 0
        and offset(a, b, point) >= 0
        and offset(a, b, c) > 0 {
      return true
    }
  }

  false
}

fn is_between(point: Point, a: Point, b: Point) -> Bool {
  offset(a, b, point) == 0
    and min(a.x, b.x) <= point.x <= max(a.x, b.x)
    and min(a.y, b.y) <= point.y <= max(a.y, b.y)
}

// Returns false if it can't tell.
pub fn Hull.is_apart_from(self, other: Hull, gap: Gap) -> Bool {
  claim if result { are_apart(self, other, gap) }

  (a, b) = (@bounds, other.bounds)
  if not if gap == may_touch { a.overlaps(b) } else { a.touches(b) } { return true }
  if @is_boxy and other.is_boxy { return false }
  @turns_a_side_to(other, gap) or other.turns_a_side_to(self, gap)
}

// Whether all of `other` is beyond one of this hull's sides.
fn Hull.turns_a_side_to(self, other: Hull, gap: Gap) -> Bool {
  claim if result { are_apart(self, other, gap) and are_apart(other, self, gap) }

  var from = @corners.last() else return false
  for to in @corners {
    if other.corners.all(corner => offset(from, to, corner) <= -gap)
        and from != to
        and @corners.all(corner => offset(from, to, corner) >= 0) {
      return true
    }

    from = to
  }

  false
}
