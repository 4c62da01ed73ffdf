// Why a polygon's inside is within its bounds, and is the same for every ray.
part of visibility

// An outline is closed, so it leaves any set of corners as often as it enters it.
pub proof fn outline_changes_evenly(polygon: Polygon, is_marked: fn(Point) -> Bool) {
  claim range_list(0, polygon.corners.size).count(index => {
    is_marked(polygon.corners[index]) != is_marked(corner_after(polygon, index))
  }) % 2 == 0

  first_edges_change(polygon, is_marked, polygon.corners.size)
}

proof fn first_edges_change(polygon: Polygon, is_marked: fn(Point) -> Bool, edges: Int) {
  require 0 <= edges <= polygon.corners.size
  decreases edges
  claim (range_list(0, edges).count(index => {
    is_marked(polygon.corners[index]) != is_marked(corner_after(polygon, index))
  }) % 2 == 0) == (is_marked(polygon.corners[0]) == is_marked(corner_after(polygon, edges - 1)))

  if edges > 0 { first_edges_change(polygon, is_marked, edges - 1) }
}

// Whether `value / w`, moved by a hair in the direction of `lean`, is between two numbers.
spec fn leans_between(value: Int, w: Int, lean: Int, low: Int, high: Int) -> Bool {
  (low * w < value or (low * w == value and lean > 0))
    and (value < high * w or (value == high * w and lean < 0))
}

// Looking to one side of a spot moves it along the hatch, and by far less toward higher levels.
pub spec fn lean(along: Int, upward: Int, side: Side) -> Int {
  if along == 0 { upward } else if side == :after { along } else { -along }
}

spec fn Spot.is_within(self, bounds: geometry.Bounds, hatch: Hatch, side: Side) -> Bool {
  leans_between(@x, @w, lean(hatch.across, -hatch.up, side), bounds.left, bounds.right)
    and leans_between(@y, @w, lean(hatch.up, hatch.across, side), bounds.bottom, bounds.top)
}

spec fn Spot.is_level_with(self, a: Point, b: Point, hatch: Hatch) -> Bool {
  (level_of(a, hatch) <= @whole_level(hatch)) != (level_of(b, hatch) <= @whole_level(hatch))
}

// A spot that's inside has passed one edge, and has another still to pass.
proof fn inside_is_within_bounds(polygon: Polygon, spot: Spot, hatch: Hatch, side: Side) {
  require spot.is_inside(polygon, hatch, side)
  claim spot.is_within(polygon.bounds, hatch, side)

  corners = polygon.corners
  indexes = range_list(0, corners.size)
  outline_changes_evenly(polygon, corner => level_of(corner, hatch) <= spot.whole_level(hatch))
  prove any i in indexes {
    spot.has_passed(corners[i], corner_after(polygon, i), hatch, side)
  }

  prove any i in indexes {
    spot.is_level_with(corners[i], corner_after(polygon, i), hatch)
      != spot.has_passed(corners[i], corner_after(polygon, i), hatch, side)
  }

  passed = indexes.first_where(
    i => spot.has_passed(corners[i], corner_after(polygon, i), hatch, side)
  ) else 0
  ahead = indexes.first_where(i => {
    spot.is_level_with(corners[i], corner_after(polygon, i), hatch)
      != spot.has_passed(corners[i], corner_after(polygon, i), hatch, side)
  }) else 0

  edge_limits_spot(
    corners[passed],
    corner_after(polygon, passed),
    polygon.bounds,
    spot,
    hatch,
    side,
  )
  edge_limits_spot(corners[ahead], corner_after(polygon, ahead), polygon.bounds, spot, hatch, side)
}

// What an edge within `low..=high` on one axis says about a spot that's level with it.
spec fn is_limited(
  value: Int,
  w: Int,
  along: Int,
  upward: Int,
  side: Side,
  is_passed: Bool,
  low: Int,
  high: Int,
) -> Bool {
  leaning = lean(along, upward, side)
  (if along == 0 or (along > 0) == is_passed {
    low * w < value or (low * w == value and leaning > 0)
  })
    and (if along == 0 or (along > 0) != is_passed {
      value < high * w or (value == high * w and leaning < 0)
    })
}

proof fn edge_limits_spot(
  a: Point,
  b: Point,
  bounds: geometry.Bounds,
  spot: Spot,
  hatch: Hatch,
  side: Side,
) {
  require spot.is_level_with(a, b, hatch), bounds.holds(a), bounds.holds(b)
  claim is_limited(
    spot.x,
    spot.w,
    hatch.across,
    -hatch.up,
    side,
    spot.has_passed(a, b, hatch, side),
    bounds.left,
    bounds.right,
  )
  claim is_limited(
    spot.y,
    spot.w,
    hatch.up,
    hatch.across,
    side,
    spot.has_passed(a, b, hatch, side),
    bounds.bottom,
    bounds.top,
  )

  (low, high) = if level_of(a, hatch) <= spot.whole_level(hatch) { (a, b) } else { (b, a) }
  rise = level_of(high, hatch) - level_of(low, hatch)
  below = spot.scaled_level(hatch) - level_of(low, hatch) * spot.w
  above = level_of(high, hatch) * spot.w - spot.scaled_level(hatch)
  offset = spot.offset_from(low, high)

  // The ray meets the edge's line at a weighted mean of its ends.
  prove spot.x * rise + offset * hatch.across == low.x * above + high.x * below
  mean_limits_value(
    spot.x,
    spot.w,
    hatch.across,
    -hatch.up,
    side,
    offset,
    rise,
    below,
    above,
    low.x,
    high.x,
    bounds.left,
    bounds.right,
  )
  mean_limits_value(
    spot.y, spot.w, hatch.up, hatch.across, side, offset, rise, below, above, low.y, high.y,
    bounds.bottom, bounds.top,
  )
}

proof fn mean_limits_value(
  value: Int,
  w: Int,
  along: Int,
  upward: Int,
  side: Side,
  offset: Int,
  rise: Int,
  below: Int,
  above: Int,
  first: Int,
  second: Int,
  low: Int,
  high: Int,
) {
  require w > 0, below >= 0, above > 0, rise > 0, below + above == rise * w
  require value * rise + offset * along == first * above + second * below
  require low <= first <= high, low <= second <= high
  require if along == 0 { rise == (second - first) * upward }
  claim is_limited(
    value,
    w,
    along,
    upward,
    side,
    offset < 0 or (offset == 0 and side == :after),
    low,
    high,
  )

  prove (value - low * w) * rise + offset * along == (first - low) * above + (second - low) * below
  prove (high * w - value) * rise - offset * along
    == (high - first) * above + (high - second) * below
}

pub proof fn parities_add<T: Exact>(
  items: [T],
  f: fn(T) -> Bool,
  g: fn(T) -> Bool,
  differs: fn(T) -> Bool,
) {
  require every item in items { differs(item) == (f(item) != g(item)) }
  decreases items.size
  claim (items.count(f) + items.count(g)) % 2 == items.count(differs) % 2

  if items.size > 0 { parities_add(items[..items.size - 1], f, g, differs) }
}

pub proof fn sign_survives(number: Int, factor: Int) {
  require factor > 0
  claim (number * factor).sign() == number.sign()
}

// How far a corner is above a spot, as a numerator over the spot's `w`.
pub spec fn height(corner: Point, spot: Spot, hatch: Hatch) -> Int {
  claim (result > 0) == (level_of(corner, hatch) > spot.whole_level(hatch))

  level_of(corner, hatch) * spot.w - spot.scaled_level(hatch)
}

spec fn is_between_rays(corner: Point, spot: Spot, first: Hatch, second: Hatch) -> Bool {
  height(corner, spot, first) <= 0 and height(corner, spot, second) > 0
}

// An edge crosses just one of two rays when just one of its ends is in the wedge between them.
proof fn rays_agree(
  polygon: Polygon,
  spot: Spot,
  first: Hatch,
  first_side: Side,
  second: Hatch,
  second_side: Side,
) {
  require not spot.is_on_outline(polygon), first.across * second.up >= first.up * second.across
  claim spot.is_inside(polygon, first, first_side) == spot.is_inside(polygon, second, second_side)

  corners = polygon.corners
  edges = range_list(0, corners.size).map(i => (corners[i], corner_after(polygon, i)))
  prove every edge in edges {
    (a, b) = edge
    (spot.has_passed(a, b, first, first_side) != spot.has_passed(a, b, second, second_side))
      == (is_between_rays(a, spot, first, second) != is_between_rays(b, spot, first, second))
  } by {
    edge_enters_wedge(edge.0, edge.1, spot, first, first_side, second, second_side)
  }

  outline_changes_evenly(polygon, corner => is_between_rays(corner, spot, first, second))
  prove edges.count(
    ((a, b)) => is_between_rays(a, spot, first, second) != is_between_rays(b, spot, first, second)
  ) % 2 == 0
  parities_add(
    edges,
    ((a, b)) => spot.has_passed(a, b, first, first_side),
    ((a, b)) => spot.has_passed(a, b, second, second_side),
    ((a, b)) => is_between_rays(a, spot, first, second) != is_between_rays(b, spot, first, second),
  )

  prove spot.is_inside(polygon, first, first_side)
    == (edges.count(((a, b)) => spot.has_passed(a, b, first, first_side)) % 2 == 1)
  prove spot.is_inside(polygon, second, second_side)
    == (edges.count(((a, b)) => spot.has_passed(a, b, second, second_side)) % 2 == 1)
}

proof fn edge_enters_wedge(
  a: Point,
  b: Point,
  spot: Spot,
  first: Hatch,
  first_side: Side,
  second: Hatch,
  second_side: Side,
) {
  require not spot.is_on_edge(a, b), first.across * second.up >= first.up * second.across
  claim (spot.has_passed(a, b, first, first_side) != spot.has_passed(a, b, second, second_side))
    == (is_between_rays(a, spot, first, second) != is_between_rays(b, spot, first, second))

  offset = spot.offset_from(a, b)
  spread = first.across * second.up - first.up * second.across
  (a1, b1) = (height(a, spot, first), height(b, spot, first))
  (a2, b2) = (height(a, spot, second), height(b, spot, second))
  if offset == 0 {
    edge_in_line_is_to_one_side(a, b, spot, first)
    edge_in_line_is_to_one_side(a, b, spot, second)
  } else if spread == 0 {
    parallel_rays_agree(a, spot, first, second)
    parallel_rays_agree(b, spot, first, second)
  } else {
    prove a1 * b2 - a2 * b1 == offset * (spread * spot.w)
  }
}

pub proof fn edge_in_line_is_to_one_side(a: Point, b: Point, spot: Spot, hatch: Hatch) {
  require spot.offset_from(a, b) == 0, not spot.is_on_edge(a, b)
  claim height(a, spot, hatch).sign() == height(b, spot, hatch).sign()

  (ax, ay) = (a.x * spot.w - spot.x, a.y * spot.w - spot.y)
  (bx, by) = (b.x * spot.w - spot.x, b.y * spot.w - spot.y)
  prove height(a, spot, hatch) * (bx * bx + by * by) == height(b, spot, hatch) * (ax * bx + ay * by)
  length_is_positive(bx, by)
}

proof fn length_is_positive(x: Int, y: Int) {
  require x != 0 or y != 0
  claim x * x + y * y > 0
}

proof fn parallel_rays_agree(corner: Point, spot: Spot, first: Hatch, second: Hatch) {
  require first.across * second.up == first.up * second.across
  claim height(corner, spot, first).sign() == height(corner, spot, second).sign()

  (p, q) = if first.across > 0 { (first.across, second.across) } else { (first.up, second.up) }
  prove height(corner, spot, first) * q == height(corner, spot, second) * p
}
