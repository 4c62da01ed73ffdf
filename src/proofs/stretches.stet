// Why a shortcut can stand for the edges that it skips.
part of stretches

spec fn encloses(bounds: Bounds, polygon: Polygon, first: Int, end: Int) -> Bool {
  every index in first..end {
    bounds.holds(edge_at(polygon, index).from) and bounds.holds(edge_at(polygon, index).to)
  }
}

spec fn Stretch.is_cut_from(self, polygon: Polygon) -> Bool {
  @first < @end <= polygon.corners.size
    and encloses(@bounds, polygon, @first, @end)
    and if @halves is [lower, upper] {
      lower.first == @first
        and lower.end == upper.first
        and upper.end == @end
        and lower.is_cut_from(polygon)
        and upper.is_cut_from(polygon)
    }
}

pub spec fn Stretch.is_all_of(self, polygon: Polygon) -> Bool {
  opaque

  @first == 0 and @end == polygon.corners.size and @is_cut_from(polygon)
}

// For a walk along `edge`, the new legs are as good as the polygon's edges in a range.
spec fn are_added(
  before: [Leg],
  after: [Leg],
  polygon: Polygon,
  first: Int,
  end: Int,
  edge: Segment,
) -> Bool {
  every spot: Spot {
    if edge.carries(spot) {
      (every hand: Hand {
        legs_passed(after, edge, hand, spot) % 2
          == (
            legs_passed(before, edge, hand, spot)
              + edges_passed(polygon, first, end, edge, hand, spot)
          ) % 2
      })
        and every index: Size {
          legs_along(after, index, edge, spot)
            == legs_along(before, index, edge, spot)
              + edges_along(polygon, first, end, index, edge, spot)
        }
    }
  }
}

proof fn additions_add_up(
  before: [Leg],
  between: [Leg],
  after: [Leg],
  polygon: Polygon,
  first: Int,
  middle: Int,
  end: Int,
  edge: Segment,
) {
  require first <= middle <= end
  require are_added(before, between, polygon, first, middle, edge)
  require are_added(between, after, polygon, middle, end, edge)
  claim are_added(before, after, polygon, first, end, edge)
}

proof fn far_edges_are_one(
  polygon: Polygon,
  area: Bounds,
  first: Int,
  end: Int,
  edge: Segment,
  hand: Hand,
  spot: Spot,
) {
  require edge.carries(spot), not area.touches(edge.bounds())
  require first < end, encloses(area, polygon, first, end)
  decreases end - first
  claim (edges_passed(polygon, first, end, edge, hand, spot) % 2 == 1) == edge.has_passed(
    spot,
    Segment { from: edge_at(polygon, first).from, to: edge_at(polygon, end - 1).to },
    hand,
  )

  if first < end - 1 {
    last = edge_at(polygon, end - 1)
    far_edges_are_one(polygon, area, first, end - 1, edge, hand, spot)
    segments.detour_is_ignored(
      edge,
      area,
      edge_at(polygon, first).from,
      last.from,
      last.to,
      hand,
      spot,
    )
  }
}

proof fn shortcut_is_added(
  legs: [Leg],
  leg: Leg,
  polygon: Polygon,
  area: Bounds,
  end: Int,
  edge: Segment,
) {
  require not area.touches(edge.bounds()), leg.first < end, encloses(area, polygon, leg.first, end)
  require leg.segment
    == Segment { from: edge_at(polygon, leg.first).from, to: edge_at(polygon, end - 1).to }
  claim are_added(legs, legs + [leg], polygon, leg.first, end, edge)

  prove every spot: Spot {
    every hand: Hand {
      if edge.carries(spot) {
        (edges_passed(polygon, leg.first, end, edge, hand, spot) % 2 == 1)
          == edge.has_passed(spot, leg.segment, hand)
      }
    }
  } by {
    far_edges_are_one(polygon, area, leg.first, end, edge, hand, spot)
  }

  prove every spot: Spot {
    if edge.carries(spot) { not edge.is_retraced_by(leg.segment, spot) }
  } by {
    segments.far_segment_does_not_retrace(edge, area, leg.segment, spot)
  }

  prove every spot: Spot {
    every index in leg.first..end {
      if edge.carries(spot) { not edge.is_retraced_by(edge_at(polygon, index), spot) }
    }
  } by {
    segments.far_segment_does_not_retrace(edge, area, edge_at(polygon, index), spot)
  }
}

// This is why a shape in front can be skipped if its bounds are apart from the edge's.
pub proof fn far_polygon_is_not_beside(polygon: Polygon, edge: Segment, hand: Hand, spot: Spot) {
  require edge.carries(spot), not polygon.bounds.touches(edge.bounds())
  claim not is_beside(polygon, edge, hand, spot)

  far_edges_are_one(polygon, polygon.bounds, 0, polygon.corners.size, edge, hand, spot)
}
