// Why a shortcut can stand for the edges that it skips.
part of stretches

pub spec fn encloses(hull: Hull, polygon: Polygon, first: Int, end: Int) -> Bool {
  every index in first..end {
    hull.holds(edge_at(polygon, index).from) and hull.holds(edge_at(polygon, index).to)
  }
}

spec fn Stretch.is_cut_from(self, polygon: Polygon) -> Bool {
  @first < @end <= polygon.corners.size
    and encloses(@hull, polygon, @first, @end)
    and if @halves is [lower, upper] {
      lower.first == @first
        and lower.end == upper.first
        and upper.end == @end
        and lower.is_cut_from(polygon)
        and upper.is_cut_from(polygon)
    }
}

pub spec fn Stretch.is_all_of(self, polygon: Polygon) -> Bool {
  opaque

  @first == 0 and @end == polygon.corners.size and @is_cut_from(polygon)
}

// The half-plane has none of these edges within it.
spec fn shuts_out(half: HalfPlane, polygon: Polygon, first: Int, end: Int) -> Bool {
  every index in first..end { edge_at(polygon, index).is_out_of(half) }
}

spec fn keep_away(polygon: Polygon, first: Int, end: Int, area: Hull, touch: Touch) -> Bool {
  opaque

  any half: HalfPlane {
    half.has(area, touch) and shuts_out(half, polygon, first, end)
  }
}

// The legs go from the polygon's first corner to where edge `end` starts, and skip only edges that
// keep away from the area.
spec fn lead_to(legs: [Leg], end: Int, polygon: Polygon, area: Hull, touch: Touch) -> Bool {
  decreases legs.size

  last = legs.last() else return end == 0
  last.first < last.end
    and last.end == end
    and last.segment == shortcut(polygon, last.first, end)
    and (last.first + 1 == end or keep_away(polygon, last.first, end, area, touch))
    and lead_to(legs[..legs.size - 1], last.first, polygon, area, touch)
}

proof fn enclosed_edges_keep_away(
  polygon: Polygon,
  first: Int,
  end: Int,
  hull: Hull,
  area: Hull,
  touch: Touch,
) {
  require encloses(hull, polygon, first, end), are_apart(area, hull, touch)
  claim keep_away(polygon, first, end, area, touch)
}

// At a spot of `edge`, the legs tell as much as the polygon's edges before `end`.
spec fn are_as_good(legs: [Leg], polygon: Polygon, end: Int, edge: Segment, spot: Spot) -> Bool {
  (every hand: Hand {
    legs_passed(legs, edge, hand, spot) % 2 == edges_passed(polygon, 0, end, edge, hand, spot) % 2
  })
    and every index: Size {
      legs_along(legs, index, edge, spot) == edges_along(polygon, 0, end, index, edge, spot)
    }
}

spec fn shortcut(polygon: Polygon, first: Int, end: Int) -> Segment {
  Segment { from: edge_at(polygon, first).from, to: edge_at(polygon, end - 1).to }
}

proof fn far_edges_are_one(
  polygon: Polygon,
  half: HalfPlane,
  first: Int,
  end: Int,
  edge: Segment,
  hand: Hand,
  spot: Spot,
) {
  require edge.carries(spot), edge.is_in(half), first < end, shuts_out(half, polygon, first, end)
  decreases end - first
  claim (edges_passed(polygon, first, end, edge, hand, spot) % 2 == 1)
    == edge.has_passed(spot, shortcut(polygon, first, end), hand)

  if first < end - 1 {
    last = edge_at(polygon, end - 1)
    far_edges_are_one(polygon, half, first, end - 1, edge, hand, spot)
    segments.detour_is_ignored(
      edge,
      half,
      edge_at(polygon, first).from,
      last.from,
      last.to,
      hand,
      spot,
    )
  }
}

spec fn is_cut_short(polygon: Polygon, first: Int, end: Int, edge: Segment, spot: Spot) -> Bool {
  (every hand: Hand {
    (edges_passed(polygon, first, end, edge, hand, spot) % 2 == 1)
      == edge.has_passed(spot, shortcut(polygon, first, end), hand)
  })
    and not edge.is_retraced_by(shortcut(polygon, first, end), spot)
    and every index in first..end { not edge.is_retraced_by(edge_at(polygon, index), spot) }
}

proof fn shortcut_stands_for_edges(
  polygon: Polygon,
  first: Int,
  end: Int,
  edge: Segment,
  area: Hull,
  spot: Spot,
) {
  require edge.carries(spot), area.holds(edge.from), area.holds(edge.to)
  require first < end, keep_away(polygon, first, end, area, :at_a_point)
  claim is_cut_short(polygon, first, end, edge, spot)

  prove every half: HalfPlane {
    if half.has(area, :at_a_point) and shuts_out(half, polygon, first, end) {
      is_cut_short(polygon, first, end, edge, spot)
    }
  } by {
    far_edges_are_one(polygon, half, first, end, edge, :left, spot)
    far_edges_are_one(polygon, half, first, end, edge, :right, spot)
    segments.far_segment_does_not_retrace(edge, half, shortcut(polygon, first, end), spot)
  }
}

proof fn legs_stand_for_edges(
  legs: [Leg],
  end: Int,
  polygon: Polygon,
  edge: Segment,
  area: Hull,
  spot: Spot,
) {
  require edge.carries(spot), area.holds(edge.from), area.holds(edge.to)
  require lead_to(legs, end, polygon, area, :at_a_point)
  decreases legs.size
  claim are_as_good(legs, polygon, end, edge, spot)

  if legs.last() is some(last) {
    legs_stand_for_edges(legs[..legs.size - 1], last.first, polygon, edge, area, spot)
    if last.first + 1 < end {
      shortcut_stands_for_edges(polygon, last.first, end, edge, area, spot)
    }
  }
}

// This is why a shape in front can be skipped if its hull is apart from one around the edge.
pub proof fn apart_polygon_is_far(stretch: Stretch, polygon: Polygon, edge: Segment, area: Hull) {
  require stretch.is_all_of(polygon), are_apart(area, stretch.hull, :at_a_point)
  require area.holds(edge.from), area.holds(edge.to)
  claim is_far(polygon, edge)

  enclosed_edges_keep_away(polygon, 0, polygon.corners.size, stretch.hull, area, :at_a_point)
  prove every spot: Spot {
    every hand: Hand {
      if edge.carries(spot) { not is_beside(polygon, edge, hand, spot) }
    }
  } by {
    shortcut_stands_for_edges(polygon, 0, polygon.corners.size, edge, area, spot)
  }
}

pub proof fn apart_edge_does_not_retrace(
  polygon: Polygon,
  index: Int,
  hull: Hull,
  edge: Segment,
  area: Hull,
  spot: Spot,
) {
  require encloses(hull, polygon, index, index + 1), are_apart(area, hull, :at_a_point)
  require edge.carries(spot), area.holds(edge.from), area.holds(edge.to)
  claim not edge.is_retraced_by(edge_at(polygon, index), spot)

  shortcut_stands_for_edges(polygon, index, index + 1, edge, area, spot)
}

// How many of the polygon's edges run along `edge` at a spot.
pub spec fn times_along(polygon: Polygon, edge: Segment, spot: Spot) -> Int {
  range_list(0, polygon.corners.size)
    .count(each => edge.is_retraced_by(edge_at(polygon, each), spot))
}

// A polygon is on just one side of an edge wherever it runs along it an odd number of times.
pub proof fn passes_decide_sides(polygon: Polygon, edge: Segment, spot: Spot) {
  require edge.carries(spot)
  claim (is_beside(polygon, edge, :left, spot) != is_beside(polygon, edge, :right, spot))
    == (times_along(polygon, edge, spot) % 2 == 1)

  first_passes_decide(polygon, edge, spot, polygon.corners.size)
}

proof fn first_passes_decide(polygon: Polygon, edge: Segment, spot: Spot, end: Int) {
  require edge.carries(spot), end >= 0
  decreases end
  claim (
    edges_passed(polygon, 0, end, edge, :left, spot)
      + edges_passed(polygon, 0, end, edge, :right, spot)
      + range_list(0, end).count(each => edge.is_retraced_by(edge_at(polygon, each), spot))
  ) % 2
    == Int(
      edge.has_reached(spot, polygon.corners[0])
        != edge.has_reached(spot, edge_at(polygon, end).from)
    )

  if end > 0 {
    first_passes_decide(polygon, edge, spot, end - 1)
    segments.segment_ends_between_walks(edge, edge_at(polygon, end - 1), spot)
  }
}
