// Why two shapes share no spot if their outlines don't touch, and each has a corner outside the
// other.
//
// All of each outline is then outside the other shape. But from a spot that's inside both, the
// first edge that the ray met would be inside the shape that it doesn't belong to.
part of stretches

spec fn ray_from(point: Point, hatch: Hatch) -> Ray {
  Ray { spot: Spot { x: point.x, y: point.y, w: 1 }, hatch, side: :after }
}

proof fn legs_decide_corner(legs: [Leg], polygon: Polygon, area: Hull, point: Point, hatch: Hatch) {
  require area.holds(point), lead_to(legs, polygon.corners.size, polygon, area, :nowhere)

  spec ray = ray_from(point, hatch)
  claim (legs.count(leg => ray.crosses(leg.segment)) % 2 == 1) == ray.is_inside(polygon)

  legs_are_crossed_alike(ray, legs, polygon.corners.size, polygon, area, :nowhere)
}

spec fn is_strictly_in(edge: Segment, half: HalfPlane) -> Bool {
  half.value(edge.from) > 0 and half.value(edge.to) > 0
}

spec fn are_parted(a: Segment, b: Segment) -> Bool {
  opaque

  any half: HalfPlane { is_strictly_in(a, half) and b.is_out_of(half) }
}

proof fn half_plane_parts(half: HalfPlane, a: Segment, b: Segment) {
  require is_strictly_in(a, half), b.is_out_of(half)
  claim are_parted(a, b) and are_parted(b, a)

  prove every point: Point { half.reversed(1).value(point) == 1 - half.value(point) }
}

proof fn parting_goes_both_ways(a: Segment, b: Segment) {
  require are_parted(a, b)
  claim are_parted(b, a)

  prove every half: HalfPlane {
    if is_strictly_in(a, half) and b.is_out_of(half) { are_parted(b, a) }
  } by {
    half_plane_parts(half, a, b)
  }
}

proof fn line_parts(edge: Segment, line: Segment) {
  require is_to_one_side(edge, line)
  claim are_parted(edge, line) and are_parted(line, edge)

  (from, to) = if offset(line.from, line.to, edge.from) > 0 {
    (line.from, line.to)
  } else {
    (line.to, line.from)
  }

  half = HalfPlane { x: from.y - to.y, y: to.x - from.x, constant: from.x * to.y - to.x * from.y }
  half_plane_parts(half, edge, line)
}

proof fn bounds_part(a: Segment, b: Segment) {
  require not a.bounds().touches(b.bounds())
  claim are_parted(a, b)

  half = if max(b.from.x, b.to.x) < min(a.from.x, a.to.x) {
    HalfPlane { x: 1, y: 0, constant: -max(b.from.x, b.to.x) }
  } else if max(a.from.x, a.to.x) < min(b.from.x, b.to.x) {
    HalfPlane { x: -1, y: 0, constant: min(b.from.x, b.to.x) }
  } else if max(b.from.y, b.to.y) < min(a.from.y, a.to.y) {
    HalfPlane { x: 0, y: 1, constant: -max(b.from.y, b.to.y) }
  } else {
    HalfPlane { x: 0, y: -1, constant: min(b.from.y, b.to.y) }
  }

  half_plane_parts(half, a, b)
}

// The edges in one range all miss those in the other.
spec fn all_miss(
  a: Polygon,
  a_first: Int,
  a_end: Int,
  b: Polygon,
  b_first: Int,
  b_end: Int,
) -> Bool {
  every i in a_first..a_end {
    every j in b_first..b_end { are_parted(edge_at(a, i), edge_at(b, j)) }
  }
}

// The ray starts somewhere on the edge.
spec fn Ray.starts_on(self, edge: Segment) -> Bool {
  (from, to) = (level_of(edge.from, @hatch), level_of(edge.to, @hatch))
  min(from, to) <= @spot.whole_level(@hatch) <= max(from, to) and every half: HalfPlane {
    if is_strictly_in(edge, half) { scaled_value(half, @spot) > 0 }
  }
}

// Whether a ray passes over the corner as its start slides along the edge from the edge's own.
spec fn Ray.sweeps(self, corner: Point, edge: Segment) -> Bool {
  opaque

  @is_over(corner) != ray_from(edge.from, @hatch).is_over(corner)
    and (ray_from(corner, @hatch).spot.offset_from(edge.from, edge.to) > 0)
      == (level_of(edge.from, @hatch) < level_of(edge.to, @hatch))
}

proof fn far_corner_is_swept(ray: Ray, edge: Segment, half: HalfPlane, corner: Point) {
  require ray.starts_on(edge), is_strictly_in(edge, half), half.value(corner) <= 0
  claim ray.sweeps(corner, edge)
    == (ray.is_over(corner) != ray_from(edge.from, ray.hatch).is_over(corner)
      and along(half, ray.hatch) > 0)

  hatch = ray.hatch
  if ray.is_over(corner) != ray_from(edge.from, hatch).is_over(corner) {
    done = level_of(corner, hatch) - level_of(edge.from, hatch)
    left = level_of(edge.to, hatch) - level_of(corner, hatch)
    side = ray_from(corner, hatch).spot.offset_from(edge.from, edge.to)
    mean_is_in(
      half.value(corner),
      side,
      along(half, hatch),
      half.value(edge.from),
      left,
      half.value(edge.to),
      done,
    )
  }
}

proof fn mean_is_in(value: Int, side: Int, slope: Int, from: Int, left: Int, to: Int, done: Int) {
  require value * (done + left) + side * slope == from * left + to * done
  require value <= 0,
    from > 0,
    to > 0,
    done + left != 0,
    min(done, left) >= 0 or max(done, left) <= 0
  claim (slope > 0) == ((side > 0) == (done + left > 0))
}

spec fn Ray.is_crossed_alike(self, edge: Segment, other: Segment) -> Bool {
  (@crosses(other) != ray_from(edge.from, @hatch).crosses(other))
    == (@sweeps(other.from, edge) != @sweeps(other.to, edge))
}

proof fn sliding_passes_corners(ray: Ray, edge: Segment, other: Segment) {
  require ray.starts_on(edge), are_parted(edge, other)
  claim ray.is_crossed_alike(edge, other)

  prove every half: HalfPlane {
    if is_strictly_in(edge, half) and other.is_out_of(half) { ray.is_crossed_alike(edge, other) }
  } by {
    far_edge_is_crossed(ray, half, other)
    far_edge_is_crossed(ray_from(edge.from, ray.hatch), half, other)
    far_corner_is_swept(ray, edge, half, other.from)
    far_corner_is_swept(ray, edge, half, other.to)
  }
}

// An edge that misses a polygon's outline is all inside it, or all outside.
proof fn edge_stays_on_its_side(ray: Ray, edge: Segment, polygon: Polygon) {
  require ray.starts_on(edge),
    every j in 0..polygon.corners.size { are_parted(edge, edge_at(polygon, j)) }

  spec start = ray_from(edge.from, ray.hatch)
  claim ray.is_inside(polygon) == start.is_inside(polygon)

  indexes = range_list(0, polygon.corners.size)
  prove every j in indexes { ray.is_crossed_alike(edge, edge_at(polygon, j)) } by {
    sliding_passes_corners(ray, edge, edge_at(polygon, j))
  }

  visibility.outline_changes_evenly(polygon, corner => ray.sweeps(corner, edge))
  visibility.parities_add(
    indexes,
    j => ray.crosses(edge_at(polygon, j)),
    j => start.crosses(edge_at(polygon, j)),
    j => ray.sweeps(edge_at(polygon, j).from, edge) != ray.sweeps(edge_at(polygon, j).to, edge),
  )
  inside_is_odd(ray, polygon)
  inside_is_odd(start, polygon)
}

// The outline of `a` misses that of `b`, and starts outside it.
spec fn keeps_outside(a: Polygon, b: Polygon, hatch: Hatch) -> Bool {
  all_miss(a, 0, a.corners.size, b, 0, b.corners.size)
    and not ray_from(a.corners[0], hatch).is_inside(b)
}

proof fn outline_stays_outside(ray: Ray, a: Polygon, index: Int, b: Polygon) {
  require keeps_outside(a, b, ray.hatch),
    0 <= index < a.corners.size,
    ray.starts_on(edge_at(a, index))
  decreases index
  claim not ray.is_inside(b)

  edge_stays_on_its_side(ray, edge_at(a, index), b)
  if index > 0 {
    outline_stays_outside(ray_from(a.corners[index], ray.hatch), a, index - 1, b)
  }
}

// An edge's rise in levels, and the spot's offset from it, when it's taken to go up.
spec fn Ray.rise(self, edge: Segment) -> Int {
  (level_of(edge.to, @hatch) - level_of(edge.from, @hatch)).abs()
}

spec fn Ray.offset(self, edge: Segment) -> Int {
  if @is_over(edge.from) {
    @spot.offset_from(edge.from, edge.to)
  } else {
    @spot.offset_from(edge.to, edge.from)
  }
}

// The ray meets `edge` no later than it meets `other`.
spec fn Ray.meets_first(self, edge: Segment, other: Segment) -> Bool {
  @offset(other) * @rise(edge) <= @offset(edge) * @rise(other)
}

spec fn Ray.is_first_crossed(self, edge: Segment, edges: [Segment]) -> Bool {
  @crosses(edge) and every other in edges {
    if @crosses(other) { @meets_first(edge, other) }
  }
}

proof fn order_is_transitive(a: Int, m: Int, b: Int, n: Int, c: Int, k: Int) {
  require m > 0, n > 0, k > 0, a * n <= b * m, b * k <= c * n
  claim a * k <= c * m
}

proof fn some_edge_is_first(ray: Ray, edges: [Segment]) {
  require any edge in edges { ray.crosses(edge) }
  decreases edges.size
  claim any edge in edges { ray.is_first_crossed(edge, edges) }

  (earlier, last) = (edges[..edges.size - 1], edges[edges.size - 1])
  if any edge in earlier { ray.crosses(edge) } { some_edge_is_first(ray, earlier) }
  if earlier.first_where(edge => ray.is_first_crossed(edge, earlier)) is some(first) {
    if ray.crosses(last) and not ray.meets_first(first, last) {
      prove every other in earlier {
        if ray.crosses(other) { ray.meets_first(last, other) }
      } by {
        order_is_transitive(
          ray.offset(other),
          ray.rise(other),
          ray.offset(first),
          ray.rise(first),
          ray.offset(last),
          ray.rise(last),
        )
      }
    }
  }
}

// The rest of the ray, from where it meets an edge.
spec fn Ray.from_edge(self, edge: Segment) -> Ray {
  rise = max(@rise(edge), 1)
  spot = Spot {
    x: @spot.x * rise + @offset(edge) * @hatch.across,
    y: @spot.y * rise + @offset(edge) * @hatch.up,
    w: @spot.w * rise,
  }

  Ray { spot, hatch: @hatch, side: :after }
}

proof fn ray_meets_edge(ray: Ray, edge: Segment) {
  require ray.crosses(edge)

  spec rest = ray.from_edge(edge)
  claim rest.spot.whole_level(ray.hatch) == ray.spot.whole_level(ray.hatch)
  claim rest.starts_on(edge)

  (spot, hatch, rise) = (ray.spot, ray.hatch, ray.rise(edge))
  (low, high) = if ray.is_over(edge.from) { (edge.from, edge.to) } else { (edge.to, edge.from) }
  level = spot.whole_level(hatch)
  prove rest.spot.scaled_level(hatch) == spot.scaled_level(hatch) * rise
  prove level * rest.spot.w <= rest.spot.scaled_level(hatch) < (level + 1) * rest.spot.w

  (below, above) = (-visibility.height(low, spot, hatch), visibility.height(high, spot, hatch))
  prove rest.spot.x == low.x * above + high.x * below
  prove rest.spot.y == low.y * above + high.y * below
  prove rest.spot.w == above + below
  prove every half: HalfPlane {
    if is_strictly_in(edge, half) { scaled_value(half, rest.spot) > 0 }
  } by {
    prove scaled_value(half, rest.spot) == half.value(low) * above + half.value(high) * below
    sign_survives(above, half.value(low))
    sign_survives(below, half.value(high))  // Both ends are in the half-plane.
  }
}

proof fn rest_crosses_the_same(ray: Ray, edge: Segment, other: Segment) {
  require ray.crosses(edge), if ray.crosses(other) { ray.meets_first(edge, other) }

  spec rest = ray.from_edge(edge)
  claim rest.crosses(other) == ray.crosses(other)

  ray_meets_edge(ray, edge)
  if ray.is_over(other.from) != ray.is_over(other.to) {
    (low, high) = if ray.is_over(other.from) {
      (other.from, other.to)
    } else {
      (other.to, other.from)
    }

    prove ray.rise(other) == level_of(high, ray.hatch) - level_of(low, ray.hatch)
    prove rest.spot.offset_from(low, high)
      == ray.spot.offset_from(low, high) * ray.rise(edge) - ray.offset(edge) * ray.rise(other)
    sign_survives(ray.offset(edge), ray.rise(other))
  }
}

pub spec fn edges_of(polygon: Polygon) -> [Segment] {
  range_list(0, polygon.corners.size).map(index => edge_at(polygon, index))
}

proof fn first_edge_shows_outside(ray: Ray, a: Polygon, index: Int, b: Polygon) {
  require keeps_outside(a, b, ray.hatch), 0 <= index < a.corners.size
  require ray.is_first_crossed(edge_at(a, index), edges_of(b))
  claim not ray.is_inside(b)

  edge = edge_at(a, index)
  rest = ray.from_edge(edge)
  ray_meets_edge(ray, edge)
  outline_stays_outside(rest, a, index, b)
  prove every j in 0..b.corners.size {
    rest.crosses(edge_at(b, j)) == ray.crosses(edge_at(b, j))
  } by {
    prove edges_of(b)[j] == edge_at(b, j)
    rest_crosses_the_same(ray, edge, edge_at(b, j))
  }

  inside_is_odd(ray, b)
  inside_is_odd(rest, b)
}

proof fn clear_shapes_share_no_spot(ray: Ray, a: Polygon, b: Polygon) {
  require keeps_outside(a, b, ray.hatch), not ray_from(b.corners[0], ray.hatch).is_inside(a)
  claim not (ray.is_inside(a) and ray.is_inside(b))

  prove every j in 0..b.corners.size {
    every i in 0..a.corners.size { are_parted(edge_at(b, j), edge_at(a, i)) }
  } by {
    parting_goes_both_ways(edge_at(a, i), edge_at(b, j))
  }

  if ray.is_inside(a) {
    edges = edges_of(a) + edges_of(b)
    inside_is_odd(ray, a)
    prove any edge in edges_of(a) { ray.crosses(edge) }
    some_edge_is_first(ray, edges)
    if edges.find_where(edge => ray.is_first_crossed(edge, edges)) is some(at) {
      if at < a.corners.size {
        first_edge_shows_outside(ray, a, at, b)
      } else {
        first_edge_shows_outside(ray, b, at - a.corners.size, a)
      }
    }
  }
}
