// Why a walk along an edge can ignore what's far from it, and agrees with a ray across the edge.
part of segments

// How far a corner is from a spot on one axis, as a numerator over the spot's `w`.
spec fn x_from(spot: Spot, corner: Point) -> Int { corner.x * spot.w - spot.x }
spec fn y_from(spot: Spot, corner: Point) -> Int { corner.y * spot.w - spot.y }

proof fn carried_spot_is_within_bounds(edge: Segment, spot: Spot) {
  require edge.carries(spot)
  claim edge.bounds().left * spot.w <= spot.x <= edge.bounds().right * spot.w
  claim edge.bounds().bottom * spot.w <= spot.y <= edge.bounds().top * spot.w

  (length, offset) = (edge.advance(edge.to), spot.offset_from(edge.from, edge.to))
  prove offset == 0 and 0 <= edge.lead(spot) < length * spot.w
  share_is_between(spot.x, spot.w, edge.from.x, edge.to.x, edge.lead(spot), length)
  share_is_between(spot.y, spot.w, edge.from.y, edge.to.y, edge.lead(spot), length)
}

proof fn share_is_between(value: Int, w: Int, from: Int, to: Int, lead: Int, length: Int) {
  require w >= 1, 0 <= lead < length * w, (value - from * w) * length == (to - from) * lead
  claim min(from, to) * w <= value <= max(from, to) * w
}

// For bounds that are apart from the edge's own, whether its line can only meet them before it.
spec fn Segment.has_behind(self, area: Bounds) -> Bool {
  own = @bounds()
  if area.right < own.left {
    @from.x < @to.x
  } else if own.right < area.left {
    @to.x < @from.x
  } else if area.top < own.bottom {
    @from.y < @to.y
  } else {
    @to.y < @from.y
  }
}

// On one axis, `p` and `q` are on the same side of the spot, and so is any mean of them.
proof fn mean_keeps_its_side(p: Int, q: Int, p_weight: Int, q_weight: Int, amount: Int, run: Int) {
  require p_weight * q - q_weight * p == amount * run
  claim if p.sign() == q.sign() and p != 0 and p_weight.sign() != q_weight.sign() {
    amount.sign() * run.sign() == p.sign() * (p_weight - q_weight).sign()
  }
}

proof fn far_corner_is_to_one_side(edge: Segment, area: Bounds, corner: Point, spot: Spot) {
  require edge.carries(spot), area.holds(corner)
  claim if area.right < edge.bounds().left { x_from(spot, corner) < 0 }
  claim if edge.bounds().right < area.left { x_from(spot, corner) > 0 }
  claim if area.top < edge.bounds().bottom { y_from(spot, corner) < 0 }
  claim if edge.bounds().top < area.bottom { y_from(spot, corner) > 0 }

  carried_spot_is_within_bounds(edge, spot)
}

proof fn crossing_is_a_mean(edge: Segment, other: Segment, spot: Spot) {
  require spot.offset_from(edge.from, edge.to) == 0
  claim edge.offset(other.from) * x_from(spot, other.to)
      - edge.offset(other.to) * x_from(spot, other.from)
    == -spot.offset_from(other.from, other.to) * (edge.to.x - edge.from.x)
  claim edge.offset(other.from) * y_from(spot, other.to)
      - edge.offset(other.to) * y_from(spot, other.from)
    == -spot.offset_from(other.from, other.to) * (edge.to.y - edge.from.y)
}

proof fn far_segment_is_passed(
  edge: Segment,
  area: Bounds,
  other: Segment,
  hand: Hand,
  spot: Spot,
) {
  require edge.carries(spot), not area.touches(edge.bounds())
  require area.holds(other.from), area.holds(other.to)
  claim edge.has_passed(spot, other, hand)
    == (edge.has_on(hand, other.from) != edge.has_on(hand, other.to) and edge.has_behind(area))

  (p, q) = (other.from, other.to)
  offset = spot.offset_from(p, q)
  far_corner_is_to_one_side(edge, area, p, spot)
  far_corner_is_to_one_side(edge, area, q, spot)
  crossing_is_a_mean(edge, other, spot)
  mean_keeps_its_side(
    x_from(spot, p),
    x_from(spot, q),
    edge.offset(p),
    edge.offset(q),
    -offset,
    edge.to.x - edge.from.x,
  )
  mean_keeps_its_side(
    y_from(spot, p),
    y_from(spot, q),
    edge.offset(p),
    edge.offset(q),
    -offset,
    edge.to.y - edge.from.y,
  )
}

// Far from the edge, going from `a` to `c` by way of `b` is the same as going straight.
pub proof fn detour_is_ignored(
  edge: Segment,
  area: Bounds,
  a: Point,
  b: Point,
  c: Point,
  hand: Hand,
  spot: Spot,
) {
  require edge.carries(spot), not area.touches(edge.bounds())
  require area.holds(a), area.holds(b), area.holds(c)
  claim edge.has_passed(spot, Segment { from: a, to: c }, hand)
    == (edge.has_passed(spot, Segment { from: a, to: b }, hand)
      != edge.has_passed(spot, Segment { from: b, to: c }, hand))

  // For each of the three, all that matters is which of its ends are on that hand.
  far_segment_is_passed(edge, area, Segment { from: a, to: c }, hand, spot)
  far_segment_is_passed(edge, area, Segment { from: a, to: b }, hand, spot)
  far_segment_is_passed(edge, area, Segment { from: b, to: c }, hand, spot)
}

// How far a corner is ahead of a spot, in the edge's direction.
spec fn Segment.ahead(self, spot: Spot, corner: Point) -> Int {
  @advance(corner) * spot.w - @lead(spot)
}

proof fn corner_in_line(edge: Segment, corner: Point, spot: Spot) {
  require spot.offset_from(edge.from, edge.to) == 0, edge.offset(corner) == 0
  claim x_from(spot, corner) * edge.advance(edge.to)
    == (edge.to.x - edge.from.x) * edge.ahead(spot, corner)
  claim y_from(spot, corner) * edge.advance(edge.to)
    == (edge.to.y - edge.from.y) * edge.ahead(spot, corner)
}

proof fn signs_multiply(value: Int, length: Int, run: Int, ahead: Int) {
  require length >= 1, value * length == run * ahead
  claim value.sign() == run.sign() * ahead.sign()
}

proof fn signs_in_line(edge: Segment, corner: Point, spot: Spot) {
  require edge.from != edge.to, spot.offset_from(edge.from, edge.to) == 0, edge.offset(corner) == 0
  claim x_from(spot, corner).sign()
    == (edge.to.x - edge.from.x).sign() * edge.ahead(spot, corner).sign()
  claim y_from(spot, corner).sign()
    == (edge.to.y - edge.from.y).sign() * edge.ahead(spot, corner).sign()

  corner_in_line(edge, corner, spot)
  signs_multiply(
    y_from(spot, corner),
    edge.advance(edge.to),
    edge.to.y - edge.from.y,
    edge.ahead(spot, corner),
  )
}

pub proof fn far_segment_does_not_retrace(edge: Segment, area: Bounds, other: Segment, spot: Spot) {
  require edge.carries(spot), not area.touches(edge.bounds())
  require area.holds(other.from), area.holds(other.to)
  claim not edge.is_retraced_by(other, spot)

  if edge.offset(other.from) == 0 and edge.offset(other.to) == 0 {
    far_corner_is_to_one_side(edge, area, other.from, spot)
    far_corner_is_to_one_side(edge, area, other.to, spot)
    signs_in_line(edge, other.from, spot)
    signs_in_line(edge, other.to, spot)
    prove edge.ahead(spot, other.from).sign() == edge.ahead(spot, other.to).sign()
  }
}

pub spec fn Segment.has_no_end_at(self, spot: Spot, ray: Hatch) -> Bool {
  not spot.is_at(level_of(@from, ray), ray) and not spot.is_at(level_of(@to, ray), ray)
}

spec fn Segment.rise(self, ray: Hatch) -> Int { level_of(@to, ray) - level_of(@from, ray) }

proof fn height_in_line(edge: Segment, corner: Point, spot: Spot, ray: Hatch) {
  require edge.from != edge.to, spot.offset_from(edge.from, edge.to) == 0, edge.offset(corner) == 0
  claim height(corner, spot, ray).sign() == edge.rise(ray).sign() * edge.ahead(spot, corner).sign()

  length = edge.advance(edge.to)
  signs_multiply(height(corner, spot, ray), length, edge.rise(ray), edge.ahead(spot, corner))
}

proof fn product_has_sign(a: Int, b: Int) { claim (a * b).sign() == a.sign() * b.sign() }

proof fn retracing_in_line(edge: Segment, other: Segment, spot: Spot, ray: Hatch) {
  require edge.from != edge.to, spot.offset_from(edge.from, edge.to) == 0
  require edge.offset(other.from) == 0, edge.offset(other.to) == 0, other.has_no_end_at(spot, ray)
  claim edge.is_retraced_by(other, spot) == spot.is_on_edge(other.from, other.to)

  (p, q) = (other.from, other.to)
  (dx, dy) = (edge.to.x - edge.from.x, edge.to.y - edge.from.y)
  height_in_line(edge, p, spot, ray)
  height_in_line(edge, q, spot, ray)
  prove edge.ahead(spot, p) != 0 and edge.ahead(spot, q) != 0
  signs_in_line(edge, p, spot)
  signs_in_line(edge, q, spot)
  prove spot.offset_from(p, q) * dx == 0 and spot.offset_from(p, q) * dy == 0
  prove spot.offset_from(p, q) == 0
  product_has_sign(x_from(spot, p), x_from(spot, q))
  product_has_sign(y_from(spot, p), y_from(spot, q))
  prove (x_from(spot, p) * x_from(spot, q) + y_from(spot, p) * y_from(spot, q) <= 0)
    == ((edge.ahead(spot, p) > 0) != (edge.ahead(spot, q) > 0))
}

pub proof fn carrying_is_being_on(edge: Segment, spot: Spot, ray: Hatch) {
  require edge.has_no_end_at(spot, ray)
  claim edge.carries(spot) == spot.is_on_edge(edge.from, edge.to)

  if edge.from == edge.to {
    product_has_sign(x_from(spot, edge.from), x_from(spot, edge.from))
    product_has_sign(y_from(spot, edge.from), y_from(spot, edge.from))
  } else if spot.offset_from(edge.from, edge.to) == 0 {
    retracing_in_line(edge, edge, spot, ray)
    length_is_positive(edge)
  }
}

// `other` isn't at the spot, or else it runs along the edge there.
pub spec fn Segment.meets_plainly(self, other: Segment, spot: Spot, ray: Hatch) -> Bool {
  @carries(spot)
    and @has_no_end_at(spot, ray)
    and other.has_no_end_at(spot, ray)
    and if spot.is_on_edge(other.from, other.to) {
      is_in_line(@from, @to, other.from) and is_in_line(@from, @to, other.to)
    }
}

pub proof fn retracing_is_being_on(edge: Segment, other: Segment, spot: Spot, ray: Hatch) {
  require edge.meets_plainly(other, spot, ray)
  claim edge.is_retraced_by(other, spot) == spot.is_on_edge(other.from, other.to)

  if edge.offset(other.from) == 0 and edge.offset(other.to) == 0 {
    retracing_in_line(edge, other, spot, ray)
  }
}

// The side of a spot on the edge, in a ray's direction, that's on this hand.
pub spec fn Segment.side_on(self, hand: Hand, ray: Hatch) -> Side {
  if (@rise(ray) > 0) == (hand == :left) { :before } else { :after }
}

// Whether a corner is in the wedge between the ray from a spot and the walk that led to the spot.
pub spec fn Segment.has_in_wedge(self, corner: Point, hand: Hand, spot: Spot, ray: Hatch) -> Bool {
  opaque

  is_on_left = @has_on(hand, corner) == (hand == :left)
  if @rise(ray) > 0 {
    is_on_left and height(corner, spot, ray) < 0
  } else {
    not is_on_left and height(corner, spot, ray) > 0
  }
}

// A segment crosses just one of the walk and the ray when just one of its ends is between them.
pub proof fn segment_enters_wedge(
  edge: Segment,
  other: Segment,
  hand: Hand,
  spot: Spot,
  ray: Hatch,
) {
  require edge.meets_plainly(other, spot, ray)
  claim (edge.has_passed(spot, other, hand)
      != spot.has_passed(other.from, other.to, ray, edge.side_on(hand, ray)))
    == (edge.has_in_wedge(other.from, hand, spot, ray)
      != edge.has_in_wedge(other.to, hand, spot, ray))

  (p, q) = (other.from, other.to)
  (hp, hq, offset) = (height(p, spot, ray), height(q, spot, ray), spot.offset_from(p, q))
  height_in_line(edge, edge.from, spot, ray)
  prove edge.rise(ray) != 0 and hp != 0 and hq != 0

  // This ties together the signs of the ends' offsets and heights, which is all that's needed.
  crossing_is_a_mean(edge, other, spot)
  prove edge.offset(p) * hq - edge.offset(q) * hp
    == ray.across * (edge.offset(p) * y_from(spot, q) - edge.offset(q) * y_from(spot, p))
      - ray.up * (edge.offset(p) * x_from(spot, q) - edge.offset(q) * x_from(spot, p))
  prove edge.offset(p) * hq - edge.offset(q) * hp == -offset * edge.rise(ray)
  product_has_sign(edge.offset(p), hq)
  product_has_sign(edge.offset(q), hp)
  product_has_sign(offset, edge.rise(ray))
  if offset == 0 and not spot.is_on_edge(p, q) {
    visibility.edge_in_line_is_to_one_side(p, q, spot, ray)
  }

  prove if offset == 0 {
    hp.sign() == hq.sign() or (edge.offset(p) == 0 and edge.offset(q) == 0)
  }

  prove spot.has_passed(p, q, ray, edge.side_on(hand, ray))
    == ((hp < 0) != (hq < 0)
      and if offset == 0 { edge.side_on(hand, ray) == :after } else { (offset < 0) == (hp < 0) })
}
