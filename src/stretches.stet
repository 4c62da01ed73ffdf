// Splits an outline in halves, again and again, so that work on an edge or a shape only looks at
// the corners that are near it.
part clearance, proofs/clearance, proofs/stretches, proofs/trimming

import ./geometry { Point, Polygon, offset }
import ./hatch { Hatch }
import ./hulls { HalfPlane, Hull, Touch, are_apart }
import ./segments { Hand, Segment }
import ./visibility { Side, Spot, corner_after, level_of, sign_survives }

// A stretch with no more edges than this is quicker to go through than to split.
const few_edges = 8

// A polygon's edges from `first` up to, but not including, `end`.
pub type Stretch { first: Size, end: Size, pub readonly hull: Hull, halves: List<Stretch> }

pub fn Stretch.around(polygon: Polygon) -> Stretch {
  claim result.is_all_of(polygon)

  Stretch.of(polygon, 0, polygon.corners.size)
}

fn Stretch.of(polygon: Polygon, first: Size, end: Size) -> Stretch {
  require first < end <= polygon.corners.size
  claim result.first == first and result.end == end and result.is_cut_from(polygon)

  if end - first <= few_edges {
    return Stretch { first, end, hull: hull_of(polygon, first, end), halves: [] }
  }

  middle = first + (end - first) / 2
  (lower, upper) = (Stretch.of(polygon, first, middle), Stretch.of(polygon, middle, end))
  Stretch { first, end, hull: lower.hull.joined_to(upper.hull), halves: [lower, upper] }
}

pub fn hull_of(polygon: Polygon, first: Size, end: Size) -> Hull {
  require first < end <= polygon.corners.size
  claim encloses(result, polygon, first, end)

  Hull.around(polygon.corners[first..end] + [chord(polygon, first, end).to])
}

// The straight line from where edge `first` starts to where the one before `end` ends.
fn chord(polygon: Polygon, first: Size, end: Size) -> Segment {
  require first < end <= polygon.corners.size
  claim result == Segment { from: edge_at(polygon, first).from, to: edge_at(polygon, end - 1).to }

  corners = polygon.corners
  Segment { from: corners[first], to: corners[if end == corners.size { 0 } else { end }] }
}

// The edge that starts at a corner.
pub fn edge_of(polygon: Polygon, index: Size) -> Segment {
  require index < polygon.corners.size
  claim result == edge_at(polygon, index)

  chord(polygon, index, index + 1)
}

pub spec fn edge_at(polygon: Polygon, index: Int) -> Segment {
  Segment { from: corner_after(polygon, index - 1), to: corner_after(polygon, index) }
}

// A polygon's edge, or a shortcut past its edges from `first` up to, but not including, `end`.
pub data Leg { first: Size, end: Size, segment: Segment }

// How many legs a walk along `edge` has crossed by the time it's at a spot.
pub spec fn legs_passed(legs: [Leg], edge: Segment, hand: Hand, spot: Spot) -> Int {
  legs.count(leg => edge.has_passed(spot, leg.segment, hand))
}

// The same for some of a polygon's edges.
pub spec fn edges_passed(
  polygon: Polygon,
  first: Int,
  end: Int,
  edge: Segment,
  hand: Hand,
  spot: Spot,
) -> Int {
  range_list(first, end).count(index => edge.has_passed(spot, edge_at(polygon, index), hand))
}

pub spec fn is_beside(polygon: Polygon, edge: Segment, hand: Hand, spot: Spot) -> Bool {
  edges_passed(polygon, 0, polygon.corners.size, edge, hand, spot) % 2 == 1
}

// A walk along `edge` is never beside the polygon.
pub spec fn is_far(polygon: Polygon, edge: Segment) -> Bool {
  opaque

  every spot: Spot {
    every hand: Hand {
      if edge.carries(spot) { not is_beside(polygon, edge, hand, spot) }
    }
  }
}

// How many of the legs before an index run along `edge` at a spot.
pub spec fn legs_along(legs: [Leg], index: Size, edge: Segment, spot: Spot) -> Int {
  legs.count(leg => leg.first < index and edge.is_retraced_by(leg.segment, spot))
}

// The same for some of a polygon's edges.
pub spec fn edges_along(
  polygon: Polygon,
  first: Int,
  end: Int,
  index: Size,
  edge: Segment,
  spot: Spot,
) -> Int {
  range_list(first, end)
    .count(each => each < index and edge.is_retraced_by(edge_at(polygon, each), spot))
}

// Returns a polygon's edges, with shortcuts past those that keep away from `edge`. A shortcut keeps
// away too, so around `edge` the polygon has the same inside and the same outline.
pub fn Stretch.legs_near(self, polygon: Polygon, edge: Segment, edge_hull: Hull) -> List<Leg> {
  proved require @is_all_of(polygon), edge_hull.holds(edge.from), edge_hull.holds(edge.to)
  claim every spot: Spot {
    every hand: Hand {
      if edge.carries(spot) {
        (legs_passed(result, edge, hand, spot) % 2 == 1) == is_beside(polygon, edge, hand, spot)
      }
    }
  }

  claim every spot: Spot {
    every index: Size {
      if edge.carries(spot) {
        legs_along(result, index, edge, spot)
          == edges_along(polygon, 0, polygon.corners.size, index, edge, spot)
      }
    }
  }

  var legs = List<Leg>()
  @add_legs(edit legs, polygon, edge_hull, :at_a_point)
  prove every spot: Spot {
    if edge.carries(spot) { are_as_good(legs, polygon, polygon.corners.size, edge, spot) }
  } by {
    legs_stand_for_edges(legs, polygon.corners.size, polygon, edge, edge_hull, spot)
  }

  legs
}

// Returns the polygon with shortcuts past the edges that keep away from `area`, or none if that
// leaves nothing of it. A shortcut keeps away too, so within the area it hides just the same.
pub fn Stretch.trimmed(self, polygon: Polygon, area: Hull) -> Polygon? {
  proved require @is_all_of(polygon)
  claim every ray: Ray {
    if ray.starts_in(area, :along_a_line) {
      (result is some(part) and ray.is_inside(part)) == ray.is_inside(polygon)
    }
  }

  var legs = List<Leg>()
  @add_legs(edit legs, polygon, area, :along_a_line)
  part = if legs.size < 3 { none } else { Polygon { corners: legs.map(leg => leg.segment.from) } }
  prove every ray: Ray {
    if ray.starts_in(area, :along_a_line) {
      (part is some(kept) and ray.is_inside(kept)) == ray.is_inside(polygon)
    }
  } by {
    trimming_keeps_inside(legs, part, polygon, area, ray)
  }

  part
}

fn Stretch.add_legs(self, edit legs: List<Leg>, polygon: Polygon, area: Hull, touch: Touch) {
  proved require @is_cut_from(polygon), lead_to(legs, @first, polygon, area, touch)
  claim lead_to(legs, @end, polygon, area, touch)

  if area.is_apart_from(@hull, touch) {
    legs.push(leg_of(polygon, @first, @end))
  } else if @halves is [lower, upper] {
    lower.add_legs(edit legs, polygon, area, touch)
    upper.add_legs(edit legs, polygon, area, touch)
  } else {
    for first in @first..@end { legs.push(leg_of(polygon, first, first + 1)) }
  }
}

pub fn leg_of(polygon: Polygon, first: Size, end: Size) -> Leg {
  require first < end <= polygon.corners.size

  Leg { first, end, segment: chord(polygon, first, end) }
}
