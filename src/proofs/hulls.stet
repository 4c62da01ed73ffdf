// Why a hull has its points within it, and why a line between two hulls parts those points.
part of hulls

proof fn triangle_has_point(point: Point, a: Point, b: Point, c: Point, corners: [Point]) {
  require corners.has(a), corners.has(b), corners.has(c), offset(a, b, c) > 0
  require offset(b, c, point) >= 0, offset(c, a, point) >= 0, offset(a, b, point) >= 0
  claim is_among(point, corners)

  // The point is a weighted mean of the three, and so is its value.
  prove every half: HalfPlane {
    if half.value(a) >= 0 and half.value(b) >= 0 and half.value(c) >= 0 { half.value(point) >= 0 }
  } by {
    prove offset(a, b, c) * half.value(point)
      == offset(b, c, point) * half.value(a)
        + offset(c, a, point) * half.value(b)
        + offset(a, b, point) * half.value(c)
  }
}

proof fn segment_has_point(point: Point, a: Point, b: Point) {
  require is_between(point, a, b)
  claim every half: HalfPlane {
    if half.value(a) >= 0 and half.value(b) >= 0 { half.value(point) >= 0 }
  } by {
    (at_a, at_b, at_point) = (half.value(a), half.value(b), half.value(point))
    if a.x != b.x {
      prove (b.x - a.x) * at_point
        == (b.x - point.x) * at_a + (point.x - a.x) * at_b + half.y * offset(a, b, point)
    }
  }
}

proof fn corners_limit_point(hull: Hull, half: HalfPlane, point: Point) {
  require hull.holds(point), every corner in hull.corners { half.value(corner) >= 0 }
  claim half.value(point) >= 0
}

// The other side of the line where the value is `level`.
pub spec fn HalfPlane.reversed(self, level: Int) -> HalfPlane {
  HalfPlane { x: -@x, y: -@y, constant: level - @constant }
}

// If just one corner is on the half-plane's edge, it can be tilted a little about that corner.
proof fn tilting_limits_point(
  hull: Hull,
  half: HalfPlane,
  tip: Point,
  point: Point,
  x: Int,
  y: Int,
) {
  require hull.holds(point), half.value(point) == 0, half.value(tip) == 0, x.abs() + y.abs() == 1
  require every corner in hull.corners { half.value(corner) > 0 or corner == tip }
  claim x * (point.x - tip.x) + y * (point.y - tip.y) >= 0

  scale = 2 * geometry.max_coordinate
  tilted = HalfPlane {
    x: scale * half.x + x,
    y: scale * half.y + y,
    constant: scale * half.constant - x * tip.x - y * tip.y,
  }

  prove every each: Point {
    tilted.value(each) == scale * half.value(each) + x * (each.x - tip.x) + y * (each.y - tip.y)
  }

  prove every corner in hull.corners { tilted.value(corner) >= 0 }
  corners_limit_point(hull, tilted, point)
}

proof fn corners_decide(hull: Hull, half: HalfPlane, touch: Touch) {
  require half.x != 0 or half.y != 0, every corner in hull.corners { half.value(corner) >= 0 }
  require touch.allows(hull.corners.count(corner => half.value(corner) == 0))
  claim half.has(hull, touch)

  prove every point: Point {
    if hull.holds(point) { half.value(point) >= 0 }
  } by {
    corners_limit_point(hull, half, point)
  }

  if hull.corners.find_where(corner => half.value(corner) == 0) is some(at) {
    if touch == :at_a_point {
      tip = hull.corners[at]
      prove every index, corner in hull.corners { half.value(corner) > 0 or index == at }
      prove every point: Point {
        if hull.holds(point) and half.value(point) == 0 { point == tip }
      } by {
        tilting_limits_point(hull, half, tip, point, 1, 0)
        tilting_limits_point(hull, half, tip, point, -1, 0)
        tilting_limits_point(hull, half, tip, point, 0, 1)
        tilting_limits_point(hull, half, tip, point, 0, -1)
      }
    }
  } else {
    prove every point: Point {
      if hull.holds(point) { half.value(point) > 0 }
    } by {
      corners_limit_point(hull, HalfPlane { ..half, constant: half.constant - 1 }, point)
    }
  }
}

proof fn half_plane_parts(half: HalfPlane, a: Hull, b: Hull, touch: Touch) {
  require half.has(a, touch), half.shuts_out(b)
  claim are_apart(a, b, touch)
}

proof fn side_parts(a: Hull, b: Hull, touch: Touch, from: Point, to: Point) {
  require from != to, every corner in a.corners { offset(from, to, corner) <= 0 }
  require every corner in b.corners { offset(from, to, corner) >= 0 }
  require touch.allows(a.corners.count(corner => offset(from, to, corner) == 0))
  claim are_apart(a, b, touch)

  half = HalfPlane { x: to.y - from.y, y: from.x - to.x, constant: to.x * from.y - from.x * to.y }
  corners_decide(a, half, touch)
  prove every point: Point {
    if b.holds(point) { half.value(point) <= 0 }
  } by {
    corners_limit_point(b, half.reversed(0), point)
  }
}

proof fn bounds_part(a: Hull, b: Hull, touch: Touch) {
  require not if touch == :along_a_line {
    a.bounds.overlaps(b.bounds)
  } else {
    a.bounds.touches(b.bounds)
  }

  claim are_apart(a, b, touch)

  (near, far, gap) = (a.bounds, b.bounds, Int(touch != :along_a_line))
  half = if far.right + gap <= near.left {
    HalfPlane { x: 1, y: 0, constant: -far.right }
  } else if near.right + gap <= far.left {
    HalfPlane { x: -1, y: 0, constant: far.left }
  } else if far.top + gap <= near.bottom {
    HalfPlane { x: 0, y: 1, constant: -far.top }
  } else {
    HalfPlane { x: 0, y: -1, constant: far.bottom }
  }

  prove every point: Point {
    if a.holds(point) { half.value(point) >= gap }
  }

  half_plane_parts(half, a, b, touch)
}

proof fn apart_goes_both_ways(a: Hull, b: Hull, touch: Touch) {
  claim if are_apart(b, a, if touch == :along_a_line { touch } else { :nowhere }) {
    are_apart(a, b, touch)
  }

  prove every half: HalfPlane {
    if half.has(b, if touch == :along_a_line { touch } else { :nowhere }) and half.shuts_out(a) {
      are_apart(a, b, touch)
    }
  } by {
    gap = Int(touch != :along_a_line)
    prove every point: Point { half.reversed(gap).value(point) == gap - half.value(point) }
  }
}
