// A hull is a convex outline around some points. Unlike their bounds, it fits just as well when
// they're turned, so it tells that slanted things are apart.
part proofs/hulls

import ./geometry { Bounds, Point, offset }
import ./wrapping

// The side of a line where `value` is positive.
pub spec data HalfPlane { x: Int, y: Int, constant: Int }

pub spec fn HalfPlane.value(self, point: Point) -> Int { @x * point.x + @y * point.y + @constant }

// How two things may touch, and still be apart.
pub type Touch = nowhere | at_a_point | along_a_line

pub type Hull {
  pub readonly bounds: Bounds,
  corners: List<Point>,
  is_boxy: Bool,  // It fills so much of its bounds that its corners would seldom tell more.
}

// Any half-plane that has all of the corners has the point too.
spec fn is_among(point: Point, corners: [Point]) -> Bool {
  opaque

  every half: HalfPlane {
    if every corner in corners { half.value(corner) >= 0 } { half.value(point) >= 0 }
  }
}

pub spec fn Hull.holds(self, point: Point) -> Bool {
  opaque

  @bounds.holds(point) and is_among(point, @corners)
}

pub spec fn Hull.encloses(self, other: Hull) -> Bool {
  every point: Point {
    if other.holds(point) { @holds(point) }
  }
}

// The half-plane has all of the hull, which touches its edge no more than it may.
pub spec fn HalfPlane.has(self, hull: Hull, touch: Touch) -> Bool {
  (@x != 0 or @y != 0) and every a: Point {
    if hull.holds(a) {
      @value(a) > 0
        or (@value(a) == 0 and match touch {
          :nowhere => false
          :at_a_point => every b: Point {
            if hull.holds(b) and @value(b) == 0 { a == b }
          }
          :along_a_line => true
        })
    }
  }
}

pub spec fn HalfPlane.shuts_out(self, hull: Hull) -> Bool {
  every point: Point {
    if hull.holds(point) { @value(point) <= 0 }
  }
}

pub spec fn are_apart(a: Hull, b: Hull, touch: Touch) -> Bool {
  opaque

  any half: HalfPlane { half.has(a, touch) and half.shuts_out(b) }
}

pub fn Hull.around(points: [Point]) -> Hull {
  require points.size > 0
  claim every point in points { result.holds(point) }

  Hull.new(Bounds.around(points), points)
}

pub fn Hull.joined_to(take self, other: Hull) -> Hull {
  claim result.encloses(old self) and result.encloses(other)

  Hull.new(@bounds.joined_to(other.bounds), @corners + other.corners)
}

fn Hull.new(bounds: Bounds, points: [Point]) -> Hull {
  claim result.bounds == bounds and every point in points { is_among(point, result.corners) }

  var corners = wrapping.wrap(points)
  if not points.all(point => is_surrounded_by(point, corners)) { corners = copy points }

  is_boxy = fills_two_thirds(corners, bounds)
  Hull { bounds, corners, is_boxy }
}

// A round shape fills over three quarters of its bounds, and a triangle fills at most half. The
// share only affects speed.
fn fills_two_thirds(corners: [Point], bounds: Bounds) -> Bool {
  var twice_area: i128 = 0
  for index in 2..corners.size {
    twice_area += offset(corners[0], corners[index - 1], corners[index])
  }

  twice_bounds = 2 * bounds.area()
  3 * twice_area >= 2 * twice_bounds
}

// Looks for the point in each triangle that fans out from the first corner.
fn is_surrounded_by(point: Point, corners: [Point]) -> Bool {
  claim if result { is_among(point, corners) }

  if corners.has(point) { return true }
  if corners is [a, b] and is_between(point, a, b) {
    proof segment_has_point(point, a, b)
    return true
  }

  for index in 2..corners.size {
    (a, b, c) = (corners[0], corners[index - 1], corners[index])
    if offset(c, a, point) >= 0
        and offset(b, c, point) >= 0
        and offset(a, b, point) >= 0
        and offset(a, b, c) > 0 {
      proof triangle_has_point(point, a, b, c, corners)
      return true
    }
  }

  false
}

fn is_between(point: Point, a: Point, b: Point) -> Bool {
  offset(a, b, point) == 0
    and min(a.x, b.x) <= point.x <= max(a.x, b.x)
    and min(a.y, b.y) <= point.y <= max(a.y, b.y)
}

// Returns false if it can't tell.
pub inline fn Hull.is_apart_from(self, other: Hull, touch: Touch) -> Bool {
  claim if result { are_apart(self, other, touch) }

  if @has_bounds_apart_from(other.bounds, touch) { return true }
  if @is_boxy and other.is_boxy { return false }

  // This hull lies along its own sides, so those only serve if that's allowed or the other is
  // clear.
  proof apart_goes_both_ways(self, other, touch)
  @is_beyond_a_side_of(other, touch)
    or other.is_beyond_a_side_of(self, if touch == :along_a_line { touch } else { :nowhere })
}

pub fn Hull.has_bounds_apart_from(self, bounds: Bounds, touch: Touch) -> Bool {
  claim every other: Hull {
    if result and other.bounds == bounds { are_apart(self, other, touch) }
  } by {
    bounds_part(self, other, touch)
  }

  not if touch == :along_a_line { @bounds.overlaps(bounds) } else { @bounds.touches(bounds) }
}

fn Hull.is_beyond_a_side_of(self, other: Hull, touch: Touch) -> Bool {
  claim if result { are_apart(self, other, touch) }

  var from = other.corners.last() else return false
  for to in other.corners {
    if @corners.all(corner => offset(from, to, corner) <= 0)
        and from != to
        and other.corners.all(corner => offset(from, to, corner) >= 0)
        and touch.allows(@corners.count(corner => offset(from, to, corner) == 0)) {
      proof side_parts(self, other, touch, from, to)
      return true
    }

    from = to
  }

  false
}

fn Touch.allows(self, corners: Int) -> Bool {
  match self {
    :nowhere => corners == 0
    :at_a_point => corners <= 1
    :along_a_line => true
  }
}
