// Finds exactly where other segments meet an edge, as a share of the way along it.
part proofs/segments, proofs/walks

import ./borders { is_in_line, is_on_step, move_between, wide_spot }
import ./geometry { Bounds, Point, WideDenominator, WidePoint, max_wide_denominator }
import ./hatch { Hatch }
import ./hulls { HalfPlane }
import ./visibility { Side, Spot, height, level_of, sign_survives }

pub data Segment { from: Point, to: Point }

pub fn Segment.bounds(self) -> Bounds {
  Bounds {
    left: min(@from.x, @to.x),
    right: max(@from.x, @to.x),
    bottom: min(@from.y, @to.y),
    top: max(@from.y, @to.y),
  }
}

// A side of an edge, for someone who walks along it.
pub type Hand = left | right

pub table opposite(hand: Hand) -> Hand {
  :left  => :right
  :right => :left
}

// Two different shares are at least 1 / end_position apart, so scaling and rounding keeps them
// apart.
pub const end_position: i128 = i128(max_wide_denominator) * max_wide_denominator

pub type EdgePosition = i128 where 0 <= it <= end_position

// The place that's `part / whole` of the way along an edge. Positions order the places exactly, so
// that they can be sorted and compared without fractions.
pub type EdgePlace { part: Int, whole: WideDenominator, pub readonly position: EdgePosition }
  where 0 <= part <= whole
  claim is_rounded_down(@position, @part, @whole)

pub const start = EdgePlace { part: 0, whole: 1, position: 0 }
pub const end = EdgePlace { part: 1, whole: 1, position: end_position }

// A place beyond the edge acts on it as one at that end does: it's passed all along, or never.
fn EdgePlace.nearest(part: Int, whole: WideDenominator) -> EdgePlace {
  claim result.part * whole == min(max(part, 0), whole) * result.whole

  if part <= 0 { return start }
  if part >= whole { return end }

  // The scale is applied in two halves, since the part times all of it wouldn't fit.
  scaled = i128(part) * max_wide_denominator
  high = scaled / whole
  low = (scaled - high * whole) * max_wide_denominator / whole
  EdgePlace { part, whole, position: high * max_wide_denominator + low }
}

pub fn Segment.point_at(self, place: EdgePlace) -> WidePoint {
  (behind, ahead) = (i128(place.part), i128(place.whole - place.part))
  WidePoint {
    x: @from.x * ahead + @to.x * behind,
    y: @from.y * ahead + @to.y * behind,
    denominator: place.whole,
  }
}

// Positive on the left of the segment's line, negative on its right, and 0 on it.
pub fn Segment.offset(self, point: Point) -> Int { geometry.offset(@from, @to, point) }

fn Segment.has_on(self, hand: Hand, point: Point) -> Bool {
  if hand == :left { @offset(point) > 0 } else { @offset(point) < 0 }
}

// Returns where `other` crosses a line that's a hair to one side of this segment's. That settles
// every tie: no corner is on that line, and no edge runs along it.
pub fn Segment.crossing(self, other: Segment, hand: Hand) -> EdgePlace? {
  claim every spot: Spot {
    if @carries(spot) {
      (result is some(at) and at.position <= @position_of(spot)) == @has_passed(spot, other, hand)
    }
  }

  if @has_on(hand, other.from) == @has_on(hand, other.to) { return none }
  part = other.offset(@from)
  whole = (@to.x - @from.x) * (other.to.y - other.from.y)
    - (@to.y - @from.y) * (other.to.x - other.from.x)
  at = if whole > 0 { EdgePlace.nearest(part, whole) } else { EdgePlace.nearest(-part, -whole) }
  prove every spot: Spot {
    if @carries(spot) {
      (at.position <= @position_of(spot)) == @has_passed(spot, other, hand)
    }
  } by {
    passing_is_reaching(self, other, hand, at, spot)
  }

  at
}

// A part of an edge.
pub data Span { from: EdgePlace, to: EdgePlace }

pub spec fn Span.holds(self, position: i128) -> Bool { @from.position <= position < @to.position }

// Returns the part of this segment that `other` runs along, if that's more than a point.
pub fn Segment.overlap(self, other: Segment) -> Span? {
  require @from != @to
  claim if result is some(span) { span.from.position < span.to.position }
  claim every spot: Spot {
    if @carries(spot) {
      (result is some(span) and span.holds(@position_of(spot))) == @is_retraced_by(other, spot)
    }
  }

  if @offset(other.from) != 0 or @offset(other.to) != 0 { return none }
  (a, b, whole) = (@advance(other.from), @advance(other.to), @advance(@to))
  span = Span { from: EdgePlace.nearest(min(a, b), whole), to: EdgePlace.nearest(max(a, b), whole) }
  prove every spot: Spot {
    if @carries(spot) {
      span.holds(@position_of(spot)) == @is_retraced_by(other, spot)
    }
  } by {
    corner_is_reached(self, min(a, b), span.from, spot)
    corner_is_reached(self, max(a, b), span.to, spot)
  }

  if span.from.position < span.to.position { span } else { none }
}

// Whether `other` runs along all of this segment.
pub fn Segment.is_covered_by(self, other: Segment) -> Bool {
  claim every spot: Spot {
    if result and @carries(spot) { @is_retraced_by(other, spot) }
  }

  (a, b) = (@advance(other.from), @advance(other.to))
  @offset(other.from) == 0
    and @offset(other.to) == 0
    and min(a, b) <= 0
    and @advance(@to) <= max(a, b)
}

// How far a point is in the segment's direction, multiplied by the segment's length.
fn Segment.advance(self, point: Point) -> Int {
  (@to.x - @from.x) * (point.x - @from.x) + (@to.y - @from.y) * (point.y - @from.y)
}

// The same for a spot, as a numerator over its `w`.
pub spec fn Segment.lead(self, spot: Spot) -> Int {
  (@to.x - @from.x) * (spot.x - @from.x * spot.w) + (@to.y - @from.y) * (spot.y - @from.y * spot.w)
}

// The spot is on the segment, and isn't its far end.
pub spec fn Segment.carries(self, spot: Spot) -> Bool {
  opaque

  spot.offset_from(@from, @to) == 0 and 0 <= @lead(spot) < @advance(@to) * spot.w
}

// A position that has the same places behind it as a spot on the segment has.
pub spec fn Segment.position_of(self, spot: Spot) -> EdgePosition {
  opaque

  claim result < end_position

  position_for(@lead(spot), @advance(@to) * spot.w)
}

// Whether a walk along the segment, a hair to one side, has crossed `other` by the time it's at a
// spot.
pub spec fn Segment.has_passed(self, spot: Spot, other: Segment, hand: Hand) -> Bool {
  opaque

  offset = spot.offset_from(other.from, other.to)
  @has_on(hand, other.from) != @has_on(hand, other.to)
    and if @offset(other.from) < @offset(other.to) { offset <= 0 } else { offset >= 0 }
}

pub spec fn Segment.is_retraced_by(self, other: Segment, spot: Spot) -> Bool {
  opaque

  @offset(other.from) == 0
    and @offset(other.to) == 0
    and (@advance(other.from) * spot.w <= @lead(spot))
      != (@advance(other.to) * spot.w <= @lead(spot))
}
