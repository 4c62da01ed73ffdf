// Splits an outline in halves, again and again, so that work on an edge only looks at the corners
// that are near it.
import ./geometry { Bounds, Polygon }
import ./segments { Segment }

// A stretch with no more edges than this is quicker to go through than to split.
const few_edges = 4

// A polygon's edges from `first` up to, but not including, `end`.
pub type Stretch { first: Size, end: Size, bounds: Bounds, halves: List<Stretch> }

pub fn Stretch.around(polygon: Polygon) -> Stretch { Stretch.of(polygon, 0, polygon.corners.size) }

fn Stretch.of(polygon: Polygon, first: Size, end: Size) -> Stretch {
  require first < end <= polygon.corners.size

  last_edge = chord(polygon, end - 1, end)
  bounds = Bounds.around(polygon.corners[first..end] + [last_edge.to])
  if end - first <= few_edges { return Stretch { first, end, bounds, halves: [] } }
  middle = first + (end - first) / 2
  halves: List<Stretch> = [Stretch.of(polygon, first, middle), Stretch.of(polygon, middle, end)]
  Stretch { first, end, bounds, halves }
}

// The straight line from where edge `first` starts to where the one before `end` ends.
pub fn chord(polygon: Polygon, first: Size, end: Size) -> Segment {
  require first < end <= polygon.corners.size

  corners = polygon.corners
  Segment { from: corners[first], to: corners[if end == corners.size { 0 } else { end }] }
}

// An edge of a polygon, or a shortcut past several. `first` is the index of the first of those.
pub data Leg { first: Size, segment: Segment }

// Returns the stretch's edges, with shortcuts past those that keep away from `area`. A shortcut
// keeps away too, so within the area the polygon has the same inside and the same outline.
pub fn Stretch.legs_near(self, polygon: Polygon, area: Bounds) -> List<Leg> {
  var legs = List<Leg>()
  @add_legs(edit legs, polygon, area)
  legs
}

fn Stretch.add_legs(self, edit legs: List<Leg>, polygon: Polygon, area: Bounds) {
  if not @bounds.touches(area) {
    legs.push(Leg { first: @first, segment: chord(polygon, @first, @end) })
  } else if @halves is [lower, upper] {
    lower.add_legs(edit legs, polygon, area)
    upper.add_legs(edit legs, polygon, area)
  } else {
    for first in @first..@end {
      legs.push(Leg { first, segment: chord(polygon, first, first + 1) })
    }
  }
}
