// Finds exactly where other segments meet an edge, as a share of the way along it.
import ./geometry { Bounds, Point, WideDenominator, WidePoint, max_wide_denominator }

pub data Segment { from: Point, to: Point }

pub fn Segment.bounds(self) -> Bounds {
  Bounds {
    left: min(@from.x, @to.x),
    right: max(@from.x, @to.x),
    bottom: min(@from.y, @to.y),
    top: max(@from.y, @to.y),
  }
}

// A side of an edge, for someone who walks along it.
pub type Hand = left | right

pub table opposite(hand: Hand) -> Hand {
  :left  => :right
  :right => :left
}

// Two different shares are at least 1 / end_position apart, so scaling and rounding keeps them
// apart.
pub const end_position: i128 = i128(max_wide_denominator) * max_wide_denominator

pub type Position = i128 where 0 <= it <= end_position

// The place that's `part / whole` of the way along an edge. Positions order the places exactly, so
// that they can be sorted and compared without fractions.
pub type Place { part: Int, whole: WideDenominator, pub readonly position: Position }
  where 0 <= part <= whole

pub const start = Place { part: 0, whole: 1, position: 0 }
pub const end = Place { part: 1, whole: 1, position: end_position }

// A place beyond the edge acts on it as one at that end does: it's passed all along, or never.
fn Place.nearest(part: Int, whole: WideDenominator) -> Place {
  if part <= 0 { return start }
  if part >= whole { return end }

  // The scale is applied in two halves, since the part times all of it wouldn't fit.
  scaled = i128(part) * max_wide_denominator
  high = scaled / whole
  low = (scaled - high * whole) * max_wide_denominator / whole
  Place { part, whole, position: high * max_wide_denominator + low }
}

pub fn Segment.point_at(self, place: Place) -> WidePoint {
  (behind, ahead) = (i128(place.part), i128(place.whole - place.part))
  WidePoint {
    x: @from.x * ahead + @to.x * behind,
    y: @from.y * ahead + @to.y * behind,
    denominator: place.whole,
  }
}

// Positive on the left of the segment's line, negative on its right, and 0 on it.
fn Segment.offset(self, point: Point) -> Int {
  (@to.x - @from.x) * (point.y - @from.y) - (@to.y - @from.y) * (point.x - @from.x)
}

fn Segment.has_on(self, hand: Hand, point: Point) -> Bool {
  if hand == :left { @offset(point) > 0 } else { @offset(point) < 0 }
}

// Returns where `other` crosses a line that's a hair to one side of this segment's. That settles
// every tie: no corner is on that line, and no edge runs along it.
pub fn Segment.crossing(self, other: Segment, hand: Hand) -> Place? {
  if @has_on(hand, other.from) == @has_on(hand, other.to) { return none }
  part = other.offset(@from)
  whole = (@to.x - @from.x) * (other.to.y - other.from.y)
    - (@to.y - @from.y) * (other.to.x - other.from.x)
  if whole > 0 { Place.nearest(part, whole) } else { Place.nearest(-part, -whole) }
}

// A part of an edge.
pub data Span { from: Place, to: Place }

// Returns the part of this segment that `other` runs along, if that's more than a point.
pub fn Segment.overlap(self, other: Segment) -> Span? {
  require @from != @to

  if @offset(other.from) != 0 or @offset(other.to) != 0 { return none }
  (a, b, whole) = (@advance(other.from), @advance(other.to), @advance(@to))
  span = Span { from: Place.nearest(min(a, b), whole), to: Place.nearest(max(a, b), whole) }
  if span.from.position < span.to.position { span } else { none }
}

// How far a point is in the segment's direction, multiplied by the segment's length.
fn Segment.advance(self, point: Point) -> Int {
  (@to.x - @from.x) * (point.x - @from.x) + (@to.y - @from.y) * (point.y - @from.y)
}
