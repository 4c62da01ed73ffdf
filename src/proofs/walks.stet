// Why a walk along an edge can ignore what's far from it, and agrees with a ray across the edge.
part of segments

// How far a corner is from a spot on one axis, as a numerator over the spot's `w`.
spec fn x_from(spot: Spot, corner: Point) -> Int { corner.x * spot.w - spot.x }
spec fn y_from(spot: Spot, corner: Point) -> Int { corner.y * spot.w - spot.y }

// The half-plane has the whole segment, which doesn't run along its edge.
pub spec fn Segment.is_in(self, half: HalfPlane) -> Bool {
  min(half.value(@from), half.value(@to)) >= 0 and max(half.value(@from), half.value(@to)) > 0
}

pub spec fn Segment.is_out_of(self, half: HalfPlane) -> Bool {
  half.value(@from) <= 0 and half.value(@to) <= 0
}

// How much the half-plane's value grows along the segment.
spec fn Segment.gain(self, half: HalfPlane) -> Int { half.value(@to) - half.value(@from) }

// How much more it is at a corner than at a spot, as a numerator over the spot's `w`.
spec fn gain_from(spot: Spot, corner: Point, half: HalfPlane) -> Int {
  half.x * x_from(spot, corner) + half.y * y_from(spot, corner)
}

proof fn far_corner_is_lower(edge: Segment, half: HalfPlane, corner: Point, spot: Spot) {
  require edge.carries(spot), edge.is_in(half), half.value(corner) <= 0
  claim gain_from(spot, corner, half) <= 0
  claim gain_from(spot, corner, half) < 0 or edge.gain(half) > 0

  (length, lead) = (edge.advance(edge.to), edge.lead(spot))
  value = half.x * spot.x + half.y * spot.y + half.constant * spot.w
  prove spot.offset_from(edge.from, edge.to) == 0 and 0 <= lead < length * spot.w
  prove value * length
    == half.value(edge.from) * (length * spot.w - lead)
      + half.value(edge.to) * lead
      + spot.offset_from(edge.from, edge.to) * (
        half.y * (edge.to.x - edge.from.x) - half.x * (edge.to.y - edge.from.y)
      )
  sign_survives(value, length)
  sign_survives(half.value(edge.from), length * spot.w - lead)
  prove value >= 0 and (value > 0 or edge.gain(half) > 0)
}

proof fn crossing_is_a_mean(edge: Segment, other: Segment, spot: Spot) {
  require spot.offset_from(edge.from, edge.to) == 0
  claim edge.offset(other.from) * x_from(spot, other.to)
      - edge.offset(other.to) * x_from(spot, other.from)
    == -spot.offset_from(other.from, other.to) * (edge.to.x - edge.from.x)
  claim edge.offset(other.from) * y_from(spot, other.to)
      - edge.offset(other.to) * y_from(spot, other.from)
    == -spot.offset_from(other.from, other.to) * (edge.to.y - edge.from.y)
}

// The edge's line can only meet what's out of the half-plane on one side of the edge: before it if
// the edge leads further in, and otherwise after it.
proof fn far_segment_is_passed(
  edge: Segment,
  half: HalfPlane,
  other: Segment,
  hand: Hand,
  spot: Spot,
) {
  require edge.carries(spot), edge.is_in(half), other.is_out_of(half)
  claim edge.has_passed(spot, other, hand)
    == (edge.has_on(hand, other.from) != edge.has_on(hand, other.to) and edge.gain(half) > 0)

  (p, q) = (other.from, other.to)
  offset = spot.offset_from(p, q)
  far_corner_is_lower(edge, half, p, spot)
  far_corner_is_lower(edge, half, q, spot)
  crossing_is_a_mean(edge, other, spot)
  mean_is_lower(
    edge.offset(p),
    edge.offset(q),
    gain_from(spot, p, half),
    gain_from(spot, q, half),
    offset,
    edge.gain(half),
  )
}

proof fn mean_is_lower(p_offset: Int, q_offset: Int, p: Int, q: Int, offset: Int, gain: Int) {
  require p_offset * q - q_offset * p == -offset * gain, p <= 0, q <= 0, max(p, q) < 0 or gain > 0
  claim if p_offset.sign() < q_offset.sign() { (offset <= 0) == (gain > 0) }
  claim if p_offset.sign() > q_offset.sign() { (offset >= 0) == (gain > 0) }
}

// Far from the edge, going from `a` to `c` by way of `b` is the same as going straight.
pub proof fn detour_is_ignored(
  edge: Segment,
  half: HalfPlane,
  a: Point,
  b: Point,
  c: Point,
  hand: Hand,
  spot: Spot,
) {
  require edge.carries(spot), edge.is_in(half)
  require half.value(a) <= 0, half.value(b) <= 0, half.value(c) <= 0
  claim edge.has_passed(spot, Segment { from: a, to: c }, hand)
    == (edge.has_passed(spot, Segment { from: a, to: b }, hand)
      != edge.has_passed(spot, Segment { from: b, to: c }, hand))

  // For each of the three, all that matters is which of its ends are on that hand.
  far_segment_is_passed(edge, half, Segment { from: a, to: c }, hand, spot)
  far_segment_is_passed(edge, half, Segment { from: a, to: b }, hand, spot)
  far_segment_is_passed(edge, half, Segment { from: b, to: c }, hand, spot)  // Likewise.
}

// How far a corner is ahead of a spot, in the edge's direction.
spec fn Segment.ahead(self, spot: Spot, corner: Point) -> Int {
  @advance(corner) * spot.w - @lead(spot)
}

proof fn corner_in_line(edge: Segment, corner: Point, spot: Spot) {
  require spot.offset_from(edge.from, edge.to) == 0, edge.offset(corner) == 0
  claim x_from(spot, corner) * edge.advance(edge.to)
    == (edge.to.x - edge.from.x) * edge.ahead(spot, corner)
  claim y_from(spot, corner) * edge.advance(edge.to)
    == (edge.to.y - edge.from.y) * edge.ahead(spot, corner)
}

proof fn signs_multiply(value: Int, length: Int, run: Int, ahead: Int) {
  require length >= 1, value * length == run * ahead
  claim value.sign() == run.sign() * ahead.sign()
}

proof fn signs_in_line(edge: Segment, corner: Point, spot: Spot) {
  require edge.from != edge.to, spot.offset_from(edge.from, edge.to) == 0, edge.offset(corner) == 0
  claim x_from(spot, corner).sign()
    == (edge.to.x - edge.from.x).sign() * edge.ahead(spot, corner).sign()
  claim y_from(spot, corner).sign()
    == (edge.to.y - edge.from.y).sign() * edge.ahead(spot, corner).sign()

  corner_in_line(edge, corner, spot)
  signs_multiply(
    y_from(spot, corner),
    edge.advance(edge.to),
    edge.to.y - edge.from.y,
    edge.ahead(spot, corner),
  )
}

proof fn far_corner_in_line(edge: Segment, half: HalfPlane, corner: Point, spot: Spot) {
  require edge.carries(spot), edge.is_in(half), half.value(corner) <= 0, edge.offset(corner) == 0
  claim (edge.ahead(spot, corner) <= 0) == (edge.gain(half) > 0)

  length = edge.advance(edge.to)
  far_corner_is_lower(edge, half, corner, spot)
  corner_in_line(edge, corner, spot)
  signs_multiply(gain_from(spot, corner, half), length, edge.gain(half), edge.ahead(spot, corner))
}

pub proof fn far_segment_does_not_retrace(
  edge: Segment,
  half: HalfPlane,
  other: Segment,
  spot: Spot,
) {
  require edge.carries(spot), edge.is_in(half), other.is_out_of(half)
  claim not edge.is_retraced_by(other, spot)

  if edge.offset(other.from) == 0 and edge.offset(other.to) == 0 {
    far_corner_in_line(edge, half, other.from, spot)
    far_corner_in_line(edge, half, other.to, spot)
  }
}

// Whether the corner is on the edge's line, and a walk has reached it by the time it's at a spot.
pub spec fn Segment.has_reached(self, spot: Spot, corner: Point) -> Bool {
  opaque

  @offset(corner) == 0 and @ahead(spot, corner) <= 0
}

// A segment with just one end between the walks on the two hands crosses just one of them, unless
// it runs along the edge and leaves that way.
pub proof fn segment_ends_between_walks(edge: Segment, other: Segment, spot: Spot) {
  require edge.carries(spot)
  claim (edge.has_passed(spot, other, :left) != edge.has_passed(spot, other, :right))
    == (edge.is_retraced_by(other, spot)
      != (edge.has_reached(spot, other.from) != edge.has_reached(spot, other.to)))

  (p, q) = (other.from, other.to)
  (length, offset) = (edge.advance(edge.to), spot.offset_from(p, q))
  prove spot.offset_from(edge.from, edge.to) == 0
  prove offset * length
    == edge.ahead(spot, p) * edge.offset(q) - edge.ahead(spot, q) * edge.offset(p)
  length_is_positive(edge)
  sign_survives(offset, length)
  product_has_sign(edge.ahead(spot, p), edge.offset(q))
  product_has_sign(edge.ahead(spot, q), edge.offset(p))
}

pub spec fn Segment.has_no_end_at(self, spot: Spot, direction: Hatch) -> Bool {
  not spot.is_at(level_of(@from, direction), direction)
    and not spot.is_at(level_of(@to, direction), direction)
}

spec fn Segment.rise(self, direction: Hatch) -> Int {
  level_of(@to, direction) - level_of(@from, direction)
}

proof fn height_in_line(edge: Segment, corner: Point, spot: Spot, direction: Hatch) {
  require edge.from != edge.to, spot.offset_from(edge.from, edge.to) == 0, edge.offset(corner) == 0
  claim height(corner, spot, direction).sign()
    == edge.rise(direction).sign() * edge.ahead(spot, corner).sign()

  length = edge.advance(edge.to)
  signs_multiply(
    height(corner, spot, direction),
    length,
    edge.rise(direction),
    edge.ahead(spot, corner),
  )
}

proof fn product_has_sign(a: Int, b: Int) { claim (a * b).sign() == a.sign() * b.sign() }

proof fn retracing_in_line(edge: Segment, other: Segment, spot: Spot, direction: Hatch) {
  require edge.from != edge.to, spot.offset_from(edge.from, edge.to) == 0
  require edge.offset(other.from) == 0,
    edge.offset(other.to) == 0,
    other.has_no_end_at(spot, direction)
  claim edge.is_retraced_by(other, spot) == spot.is_on_edge(other.from, other.to)

  (p, q) = (other.from, other.to)
  (dx, dy) = (edge.to.x - edge.from.x, edge.to.y - edge.from.y)
  height_in_line(edge, p, spot, direction)
  height_in_line(edge, q, spot, direction)
  signs_in_line(edge, p, spot)
  signs_in_line(edge, q, spot)
  prove spot.offset_from(p, q) * dx == 0 and spot.offset_from(p, q) * dy == 0
  prove (x_from(spot, p) * x_from(spot, q) + y_from(spot, p) * y_from(spot, q) <= 0)
    == ((edge.ahead(spot, p) > 0) != (edge.ahead(spot, q) > 0))
}

pub proof fn carrying_is_being_on(edge: Segment, spot: Spot, direction: Hatch) {
  require edge.has_no_end_at(spot, direction)
  claim edge.carries(spot) == spot.is_on_edge(edge.from, edge.to)

  if edge.from == edge.to {
    product_has_sign(x_from(spot, edge.from), x_from(spot, edge.from))
    product_has_sign(y_from(spot, edge.from), y_from(spot, edge.from))
  } else if spot.offset_from(edge.from, edge.to) == 0 {
    retracing_in_line(edge, edge, spot, direction)
    length_is_positive(edge)
  }
}

// `other` isn't at the spot, or else it runs along the edge there.
pub spec fn Segment.meets_plainly(self, other: Segment, spot: Spot, direction: Hatch) -> Bool {
  @carries(spot)
    and @has_no_end_at(spot, direction)
    and other.has_no_end_at(spot, direction)
    and if spot.is_on_edge(other.from, other.to) {
      is_in_line(@from, @to, other.from) and is_in_line(@from, @to, other.to)
    }
}

// The side of a spot on the edge, in a ray's direction, that's on this hand.
pub spec fn Segment.side_on(self, hand: Hand, direction: Hatch) -> Side {
  if (@rise(direction) > 0) == (hand == :left) { :before } else { :after }
}

// Whether a corner is in the wedge between the ray from a spot and the walk that led to the spot.
pub spec fn Segment.has_in_wedge(
  self,
  corner: Point,
  hand: Hand,
  spot: Spot,
  direction: Hatch,
) -> Bool {
  opaque

  is_on_left = @has_on(hand, corner) == (hand == :left)
  if @rise(direction) > 0 {
    is_on_left and height(corner, spot, direction) < 0
  } else {
    not is_on_left and height(corner, spot, direction) > 0
  }
}

// A segment crosses just one of the walk and the ray when just one of its ends is between them.
pub proof fn segment_enters_wedge(
  edge: Segment,
  other: Segment,
  hand: Hand,
  spot: Spot,
  direction: Hatch,
) {
  require edge.meets_plainly(other, spot, direction)
  claim (edge.has_passed(spot, other, hand)
      != spot.has_passed(other.from, other.to, direction, edge.side_on(hand, direction)))
    == (edge.has_in_wedge(other.from, hand, spot, direction)
      != edge.has_in_wedge(other.to, hand, spot, direction))

  (p, q) = (other.from, other.to)
  (hp, hq, offset) =
    (height(p, spot, direction), height(q, spot, direction), spot.offset_from(p, q))
  height_in_line(edge, edge.from, spot, direction)
  prove edge.rise(direction) != 0 and hp != 0 and hq != 0

  // This ties together the signs of the ends' offsets and heights, which is all that's needed.
  crossing_is_a_mean(edge, other, spot)
  prove edge.offset(p) * hq - edge.offset(q) * hp
    == direction.across * (edge.offset(p) * y_from(spot, q) - edge.offset(q) * y_from(spot, p))
      - direction.up * (edge.offset(p) * x_from(spot, q) - edge.offset(q) * x_from(spot, p))
  prove edge.offset(p) * hq - edge.offset(q) * hp == -offset * edge.rise(direction)
  product_has_sign(edge.offset(p), hq)
  product_has_sign(edge.offset(q), hp)
  product_has_sign(offset, edge.rise(direction))
  if offset == 0 and not spot.is_on_edge(p, q) {
    visibility.edge_in_line_is_to_one_side(p, q, spot, direction)
  }

  prove if offset == 0 {
    hp.sign() == hq.sign() or (edge.offset(p) == 0 and edge.offset(q) == 0)
  }

  prove spot.has_passed(p, q, direction, edge.side_on(hand, direction))
    == ((hp < 0) != (hq < 0)
      and if offset == 0 {
        edge.side_on(hand, direction) == :after
      } else {
        (offset < 0) == (hp < 0)
      })
}
