// Why a shortcut can stand for the edges that it skips.
part of stretches

pub spec fn encloses(hull: Hull, polygon: Polygon, first: Int, end: Int) -> Bool {
  every index in first..end {
    hull.holds(edge_at(polygon, index).from) and hull.holds(edge_at(polygon, index).to)
  }
}

spec fn Stretch.is_cut_from(self, polygon: Polygon) -> Bool {
  @first < @end <= polygon.corners.size
    and encloses(@hull, polygon, @first, @end)
    and if @halves is [lower, upper] {
      lower.first == @first
        and lower.end == upper.first
        and upper.end == @end
        and lower.is_cut_from(polygon)
        and upper.is_cut_from(polygon)
    }
}

pub spec fn Stretch.is_all_of(self, polygon: Polygon) -> Bool {
  opaque

  @first == 0 and @end == polygon.corners.size and @is_cut_from(polygon)
}

// The half-plane has none of these edges within it.
spec fn shuts_out(half: HalfPlane, polygon: Polygon, first: Int, end: Int) -> Bool {
  every index in first..end {
    half.value(edge_at(polygon, index).from) <= 0 and half.value(edge_at(polygon, index).to) <= 0
  }
}

spec fn keep_away(polygon: Polygon, first: Int, end: Int, area: Hull, touch: Touch) -> Bool {
  opaque

  any half: HalfPlane {
    half.has(area, touch) and shuts_out(half, polygon, first, end)
  }
}

// The legs go from the polygon's first corner to where edge `end` starts, and skip only edges that
// keep away from the area.
spec fn lead_to(legs: [Leg], end: Int, polygon: Polygon, area: Hull, touch: Touch) -> Bool {
  decreases legs.size

  last = legs.last() else return end == 0
  last.first < last.end
    and last.end == end
    and last.segment
      == Segment { from: edge_at(polygon, last.first).from, to: edge_at(polygon, end - 1).to }
    and (last.first + 1 == end or keep_away(polygon, last.first, end, area, touch))
    and lead_to(legs[..legs.size - 1], last.first, polygon, area, touch)
}
