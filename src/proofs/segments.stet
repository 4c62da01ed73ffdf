// Why positions can stand for the spots of an edge.
part of segments

spec fn is_rounded_down(position: Int, part: Int, whole: Int) -> Bool {
  opaque

  position * whole <= part * scale() < (position + 1) * whole
}

spec fn scale() -> Int { max_wide_denominator * max_wide_denominator }

spec fn rounded_down(part: Int, whole: Int) -> Int { (part * scale()).floor_div(max(whole, 1)) }

// Any share has a position that stands for it, though it may be too fine to be a place.
spec fn position_for(part: Int, whole: Int) -> EdgePosition {
  opaque

  claim result < end_position

  if not 0 <= part < whole { return 0 }
  rounded = rounded_down(part, whole)
  is_ahead = any place: EdgePlace {
    place.position == rounded and part * place.whole < place.part * whole
  }

  max(0, min(if is_ahead { rounded - 1 } else { rounded }, end_position - 1))
}

proof fn rounding_keeps_order(p: Int, a: Int, m: Int, q: Int, b: Int, n: Int) {
  require m >= 1, n >= 1, is_rounded_down(p, a, m), is_rounded_down(q, b, n), p < q
  claim a * n < b * m
}

proof fn one_position_is_one_share(a: EdgePlace, b: EdgePlace) {
  require a.position == b.position
  claim a.part * b.whole == b.part * a.whole

  both = a.whole * b.whole
  prove 1 <= both <= end_position
}

proof fn position_stands_for_share(place: EdgePlace, part: Int, whole: Int) {
  require 0 <= part < whole
  claim (place.position <= position_for(part, whole)) == (place.part * whole <= part * place.whole)

  rounded = rounded_down(part, whole)
  prove is_rounded_down(rounded, part, whole)

  // Only a place that rounds to the same position is in doubt.
  if place.position == rounded {
    prove every other: EdgePlace {
      if other.position == rounded {
        (other.part * whole <= part * other.whole) == (place.part * whole <= part * place.whole)
      }
    } by {
      one_position_is_one_share(other, place)
    }
  }
}

// `at` is the place that's nearest to `part / whole`.
proof fn nearest_is_reached(edge: Segment, part: Int, whole: Int, at: EdgePlace, spot: Spot) {
  require edge.carries(spot), whole >= 1, at.part * whole == min(max(part, 0), whole) * at.whole
  claim (at.position <= edge.position_of(spot))
    == (part * (edge.advance(edge.to) * spot.w) <= edge.lead(spot) * whole)

  (lead, length) = (edge.lead(spot), edge.advance(edge.to) * spot.w)
  position_stands_for_share(at, lead, length)
  clamping_keeps_order(part, whole, lead, length)
}

proof fn clamping_keeps_order(part: Int, whole: Int, lead: Int, length: Int) {
  require whole >= 1, 0 <= lead < length
  claim (min(max(part, 0), whole) * length <= lead * whole) == (part * length <= lead * whole)
}

proof fn corner_is_reached(edge: Segment, advance: Int, at: EdgePlace, spot: Spot) {
  require edge.carries(spot)
  require at.part * edge.advance(edge.to) == min(max(advance, 0), edge.advance(edge.to)) * at.whole
  claim (at.position <= edge.position_of(spot)) == (advance * spot.w <= edge.lead(spot))

  length = edge.advance(edge.to)
  nearest_is_reached(edge, advance, length, at, spot)
}

proof fn passing_is_reaching(edge: Segment, other: Segment, hand: Hand, at: EdgePlace, spot: Spot) {
  spec rise = edge.offset(other.to) - edge.offset(other.from)
  spec part = if rise > 0 { other.offset(edge.from) } else { -other.offset(edge.from) }

  require edge.carries(spot), edge.has_on(hand, other.from) != edge.has_on(hand, other.to)
  require at.part * rise.abs() == min(max(part, 0), rise.abs()) * at.whole

  claim (at.position <= edge.position_of(spot)) == edge.has_passed(spot, other, hand)

  (length, offset) = (edge.advance(edge.to), spot.offset_from(other.from, other.to))
  nearest_is_reached(edge, part, rise.abs(), at, spot)
  sign_survives(offset, length)
  prove spot.offset_from(edge.from, edge.to) == 0
  gap = other.offset(edge.from) * (length * spot.w) - edge.lead(spot) * rise
  prove offset * length == gap
  prove (at.position <= edge.position_of(spot)) == if rise > 0 { gap <= 0 } else { gap >= 0 }
}

// The step between two places goes over just the spots whose positions are between theirs.
pub proof fn span_is_its_step(edge: Segment, span: Span, spot: Spot) {
  require span.from.position < span.to.position, edge.from != edge.to
  claim is_on_step(spot, edge.point_at(span.from), edge.point_at(span.to))
    == (edge.carries(spot) and span.holds(edge.position_of(spot)))

  (f, g) = (span.from, span.to)
  (a, b) = (wide_spot(edge.point_at(f)), wide_spot(edge.point_at(g)))
  step = move_between(a, b)
  (lead, length) = (edge.lead(spot), edge.advance(edge.to) * spot.w)
  offset = spot.offset_from(edge.from, edge.to)
  rounding_keeps_order(f.position, f.part, f.whole, g.position, g.part, g.whole)
  gap = g.part * f.whole - f.part * g.whole
  prove step.x == (edge.to.x - edge.from.x) * gap and step.y == (edge.to.y - edge.from.y) * gap
  prove step.cross(move_between(a, spot)) == offset * f.whole * gap
  prove step.dot(move_between(a, spot)) == (lead * f.whole - f.part * length) * gap
  prove step.dot(move_between(b, spot)) == (lead * g.whole - g.part * length) * gap
  sign_survives(offset * f.whole, gap)
  sign_survives(lead * f.whole - f.part * length, gap)
  sign_survives(lead * g.whole - g.part * length, gap)
  prove is_on_step(spot, edge.point_at(f), edge.point_at(g))
    == (offset == 0 and f.part * length <= lead * f.whole and lead * g.whole < g.part * length)
  sign_survives(edge.advance(edge.to), spot.w)
  if edge.carries(spot) {
    position_stands_for_share(f, lead, length)
    position_stands_for_share(g, lead, length)
  } else {
    // The spot is before both places, or beyond both.
    clamping_keeps_out(f, lead, length)
    clamping_keeps_out(g, lead, length)
  }
}

proof fn length_is_positive(edge: Segment) {
  require edge.from != edge.to
  claim edge.advance(edge.to) >= 1
}

proof fn clamping_keeps_out(place: EdgePlace, lead: Int, length: Int) {
  require length >= 1
  claim if lead < 0 { lead * place.whole < place.part * length }
  claim if lead >= length { lead * place.whole >= place.part * length }
}
