// Why a polygon that's trimmed has the same inside within the area.
part of stretches

// A spot, and the way to look from it to decide what it's inside.
pub spec data Ray { spot: Spot, hatch: Hatch, side: Side }

pub spec fn Ray.is_inside(self, polygon: Polygon) -> Bool {
  @spot.is_inside(polygon, @hatch, @side)
}

pub spec fn Ray.crosses(self, edge: Segment) -> Bool {
  @spot.has_passed(edge.from, edge.to, @hatch, @side)
}

spec fn Ray.is_over(self, corner: Point) -> Bool {
  level_of(corner, @hatch) <= @spot.whole_level(@hatch)
}

// How much the half-plane's value grows along the hatch, and toward higher levels.
spec fn along(half: HalfPlane, hatch: Hatch) -> Int { half.x * hatch.across + half.y * hatch.up }
spec fn upward(half: HalfPlane, hatch: Hatch) -> Int { half.y * hatch.across - half.x * hatch.up }

// The half-plane's value at a spot, as a numerator over the spot's `w`.
spec fn scaled_value(half: HalfPlane, spot: Spot) -> Int {
  half.x * spot.x + half.y * spot.y + half.constant * spot.w
}

// Looking to one side of a spot moves it along the hatch, and by far less toward higher levels.
spec fn lean(forward: Int, sideways: Int, side: Side) -> Int {
  if forward == 0 { sideways } else if side == :after { forward } else { -forward }
}

// The spot is in the half-plane, or it's on the edge and looks in.
spec fn Ray.leans_into(self, half: HalfPlane) -> Bool {
  value = scaled_value(half, @spot)
  value > 0 or (value == 0 and lean(along(half, @hatch), upward(half, @hatch), @side) > 0)
}

pub spec fn Ray.starts_in(self, area: Hull, touch: Touch) -> Bool {
  opaque

  every half: HalfPlane {
    if half.has(area, touch) { @leans_into(half) }
  }
}

// The ray only meets what's out of the half-plane if it leads out.
proof fn far_edge_is_crossed(ray: Ray, half: HalfPlane, edge: Segment) {
  require ray.leans_into(half), edge.is_out_of(half)
  claim ray.crosses(edge)
    == (ray.is_over(edge.from) != ray.is_over(edge.to) and along(half, ray.hatch) > 0)

  if ray.is_over(edge.from) != ray.is_over(edge.to) {
    (spot, hatch) = (ray.spot, ray.hatch)
    (low, high) = if ray.is_over(edge.from) { (edge.from, edge.to) } else { (edge.to, edge.from) }
    rise = level_of(high, hatch) - level_of(low, hatch)
    below = -visibility.height(low, spot, hatch)
    above = visibility.height(high, spot, hatch)
    offset = spot.offset_from(low, high)

    // The ray meets the edge's line at a weighted mean of its ends.
    prove scaled_value(half, spot) * rise + offset * along(half, hatch)
      == half.value(low) * above + half.value(high) * below
    level_edge_gains(half, hatch, low, high)
    mean_is_out(
      scaled_value(half, spot),
      rise,
      offset,
      along(half, hatch),
      half.value(low),
      above,
      half.value(high),
      below,
    )
  }
}

proof fn level_edge_gains(half: HalfPlane, hatch: Hatch, low: Point, high: Point) {
  require level_of(low, hatch) < level_of(high, hatch)
  claim if along(half, hatch) == 0 and upward(half, hatch) > 0 {
    half.value(low) < half.value(high)
  }

  length_squared = hatch.across * hatch.across + hatch.up * hatch.up
  rise = level_of(high, hatch) - level_of(low, hatch)
  advance = hatch.across * (high.x - low.x) + hatch.up * (high.y - low.y)
  prove (half.value(high) - half.value(low)) * length_squared
    == along(half, hatch) * advance + upward(half, hatch) * rise
}

proof fn mean_is_out(
  value: Int,
  rise: Int,
  offset: Int,
  slope: Int,
  low: Int,
  above: Int,
  high: Int,
  below: Int,
) {
  require value * rise + offset * slope == low * above + high * below
  require value >= 0, rise > 0, low <= 0, above > 0, high <= 0, below >= 0
  claim if slope > 0 { offset <= 0 }
  claim if slope < 0 { offset >= 0 }
  claim if slope == 0 or offset == 0 { value == 0 and low == 0 }
}

pub spec fn Ray.edges_crossed(self, polygon: Polygon, first: Int, end: Int) -> Int {
  range_list(first, end).count(index => @crosses(edge_at(polygon, index)))
}

pub proof fn inside_is_odd(ray: Ray, polygon: Polygon) {
  claim ray.is_inside(polygon) == (ray.edges_crossed(polygon, 0, polygon.corners.size) % 2 == 1)
}

proof fn far_edges_are_crossed_as_one(
  ray: Ray,
  half: HalfPlane,
  polygon: Polygon,
  first: Int,
  end: Int,
) {
  require ray.leans_into(half), first < end, shuts_out(half, polygon, first, end)
  decreases end - first
  claim (ray.edges_crossed(polygon, first, end) % 2 == 1)
    == ray.crosses(shortcut(polygon, first, end))

  if first < end - 1 {
    far_edges_are_crossed_as_one(ray, half, polygon, first, end - 1)
    far_edge_is_crossed(ray, half, shortcut(polygon, first, end - 1))
    far_edge_is_crossed(ray, half, edge_at(polygon, end - 1))
    far_edge_is_crossed(ray, half, shortcut(polygon, first, end))
  }
}

// A polygon's inside is within its hull.
pub proof fn inside_is_in_hull(ray: Ray, stretch: Stretch, polygon: Polygon) {
  require stretch.is_all_of(polygon), ray.is_inside(polygon)
  claim ray.starts_in(stretch.hull, :along_a_line)

  inside_is_odd(ray, polygon)
  prove every half: HalfPlane {
    if half.has(stretch.hull, :along_a_line) { ray.leans_into(half) }
  } by {
    if ray.leans_into(half.reversed(0)) {
      prove every point: Point { half.reversed(0).value(point) == -half.value(point) }
      far_edges_are_crossed_as_one(ray, half.reversed(0), polygon, 0, polygon.corners.size)
    }
  }
}

proof fn shortcut_is_crossed_alike(
  ray: Ray,
  polygon: Polygon,
  first: Int,
  end: Int,
  area: Hull,
  touch: Touch,
) {
  require ray.starts_in(area, touch), first < end, keep_away(polygon, first, end, area, touch)
  claim (ray.edges_crossed(polygon, first, end) % 2 == 1)
    == ray.crosses(shortcut(polygon, first, end))

  prove every half: HalfPlane {
    if half.has(area, touch) and shuts_out(half, polygon, first, end) {
      (ray.edges_crossed(polygon, first, end) % 2 == 1)
        == ray.crosses(shortcut(polygon, first, end))
    }
  } by {
    far_edges_are_crossed_as_one(ray, half, polygon, first, end)
  }
}

// This is why a shape in front can be skipped if its hull is apart from the area.
pub proof fn apart_polygon_hides_nothing(ray: Ray, stretch: Stretch, polygon: Polygon, area: Hull) {
  require stretch.is_all_of(polygon),
    ray.starts_in(area, :along_a_line),
    are_apart(area, stretch.hull, :along_a_line)
  claim not ray.is_inside(polygon)

  shortcut_is_crossed_alike(ray, polygon, 0, polygon.corners.size, area, :along_a_line)
}

proof fn legs_are_crossed_alike(
  ray: Ray,
  legs: [Leg],
  end: Int,
  polygon: Polygon,
  area: Hull,
  touch: Touch,
) {
  require ray.starts_in(area, touch), lead_to(legs, end, polygon, area, touch)
  decreases legs.size
  claim legs.count(leg => ray.crosses(leg.segment)) % 2 == ray.edges_crossed(polygon, 0, end) % 2

  if legs.last() is some(last) {
    legs_are_crossed_alike(ray, legs[..legs.size - 1], last.first, polygon, area, touch)
    if last.first + 1 < end {
      shortcut_is_crossed_alike(ray, polygon, last.first, end, area, touch)
    }
  }
}

proof fn legs_follow_on(legs: [Leg], end: Int, polygon: Polygon, area: Hull) {
  require lead_to(legs, end, polygon, area, :along_a_line), legs.size > 0
  decreases legs.size
  claim legs[0].segment.from == polygon.corners[0]
  claim legs[legs.size - 1].segment.to == edge_at(polygon, end).from
  claim every i in 1..legs.size { legs[i - 1].segment.to == legs[i].segment.from }

  if legs.size > 1 {
    legs_follow_on(legs[..legs.size - 1], legs[legs.size - 1].first, polygon, area)
  }
}

// With fewer than three legs, the outline only goes out and back.
proof fn trimming_keeps_inside(
  legs: [Leg],
  part: Polygon?,
  polygon: Polygon,
  area: Hull,
  ray: Ray,
) {
  require ray.starts_in(area, :along_a_line),
    lead_to(legs, polygon.corners.size, polygon, area, :along_a_line)
  require if part is some(kept) {
    kept.corners == legs.map(leg => leg.segment.from)
  } else {
    legs.size < 3
  }

  claim (part is some(kept) and ray.is_inside(kept)) == ray.is_inside(polygon)

  legs_are_crossed_alike(ray, legs, polygon.corners.size, polygon, area, :along_a_line)
  legs_follow_on(legs, polygon.corners.size, polygon, area)
  if part is some(kept) {
    inside_is_odd(ray, kept)
    prove every index, leg in legs { edge_at(kept, index) == leg.segment }
  }
}
