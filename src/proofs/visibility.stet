// Why a polygon's inside is the same for every ray.
part of visibility

// An outline is closed, so it leaves any set of corners as often as it enters it.
pub proof fn outline_changes_evenly(polygon: Polygon, is_marked: fn(Point) -> Bool) {
  claim range_list(0, polygon.corners.size).count(index => {
    is_marked(polygon.corners[index]) != is_marked(corner_after(polygon, index))
  }) % 2 == 0

  first_edges_change(polygon, is_marked, polygon.corners.size)
}

proof fn first_edges_change(polygon: Polygon, is_marked: fn(Point) -> Bool, edges: Int) {
  require 0 <= edges <= polygon.corners.size
  decreases edges
  claim (range_list(0, edges).count(index => {
    is_marked(polygon.corners[index]) != is_marked(corner_after(polygon, index))
  }) % 2 == 0) == (is_marked(polygon.corners[0]) == is_marked(corner_after(polygon, edges - 1)))

  if edges > 0 { first_edges_change(polygon, is_marked, edges - 1) }
}

pub proof fn parities_add<T: Exact>(
  items: [T],
  f: fn(T) -> Bool,
  g: fn(T) -> Bool,
  differs: fn(T) -> Bool,
) {
  require every item in items { differs(item) == (f(item) != g(item)) }
  decreases items.size
  claim (items.count(f) + items.count(g)) % 2 == items.count(differs) % 2

  if items.size > 0 { parities_add(items[..items.size - 1], f, g, differs) }
}

pub proof fn sign_survives(number: Int, factor: Int) {
  require factor > 0
  claim (number * factor).sign() == number.sign()
}

// How far a corner is above a spot, as a numerator over the spot's `w`.
pub spec fn height(corner: Point, spot: Spot, hatch: Hatch) -> Int {
  claim (result > 0) == (level_of(corner, hatch) > spot.whole_level(hatch))

  level_of(corner, hatch) * spot.w - spot.scaled_level(hatch)
}

spec fn is_between_rays(corner: Point, spot: Spot, first: Hatch, second: Hatch) -> Bool {
  height(corner, spot, first) <= 0 and height(corner, spot, second) > 0
}

// An edge crosses just one of two rays when just one of its ends is in the wedge between them.
proof fn rays_agree(
  polygon: Polygon,
  spot: Spot,
  first: Hatch,
  first_side: Side,
  second: Hatch,
  second_side: Side,
) {
  require not spot.is_on_outline(polygon), first.across * second.up >= first.up * second.across
  claim spot.is_inside(polygon, first, first_side) == spot.is_inside(polygon, second, second_side)

  corners = polygon.corners
  edges = range_list(0, corners.size).map(i => (corners[i], corner_after(polygon, i)))
  prove every edge in edges {
    (a, b) = edge
    (spot.has_passed(a, b, first, first_side) != spot.has_passed(a, b, second, second_side))
      == (is_between_rays(a, spot, first, second) != is_between_rays(b, spot, first, second))
  } by {
    edge_enters_wedge(edge.0, edge.1, spot, first, first_side, second, second_side)
  }

  outline_changes_evenly(polygon, corner => is_between_rays(corner, spot, first, second))
  prove edges.count(
    ((a, b)) => is_between_rays(a, spot, first, second) != is_between_rays(b, spot, first, second)
  ) % 2 == 0
  parities_add(
    edges,
    ((a, b)) => spot.has_passed(a, b, first, first_side),
    ((a, b)) => spot.has_passed(a, b, second, second_side),
    ((a, b)) => is_between_rays(a, spot, first, second) != is_between_rays(b, spot, first, second),
  )

  prove spot.is_inside(polygon, first, first_side)
    == (edges.count(((a, b)) => spot.has_passed(a, b, first, first_side)) % 2 == 1)
  prove spot.is_inside(polygon, second, second_side)
    == (edges.count(((a, b)) => spot.has_passed(a, b, second, second_side)) % 2 == 1)
}

proof fn edge_enters_wedge(
  a: Point,
  b: Point,
  spot: Spot,
  first: Hatch,
  first_side: Side,
  second: Hatch,
  second_side: Side,
) {
  require not spot.is_on_edge(a, b), first.across * second.up >= first.up * second.across
  claim (spot.has_passed(a, b, first, first_side) != spot.has_passed(a, b, second, second_side))
    == (is_between_rays(a, spot, first, second) != is_between_rays(b, spot, first, second))

  offset = spot.offset_from(a, b)
  spread = first.across * second.up - first.up * second.across
  (a1, b1) = (height(a, spot, first), height(b, spot, first))
  (a2, b2) = (height(a, spot, second), height(b, spot, second))
  if offset == 0 {
    edge_in_line_is_to_one_side(a, b, spot, first)
    edge_in_line_is_to_one_side(a, b, spot, second)
  } else if spread == 0 {
    parallel_rays_agree(a, spot, first, second)
    parallel_rays_agree(b, spot, first, second)
  } else {
    prove a1 * b2 - a2 * b1 == offset * (spread * spot.w)
  }
}

pub proof fn edge_in_line_is_to_one_side(a: Point, b: Point, spot: Spot, hatch: Hatch) {
  require spot.offset_from(a, b) == 0, not spot.is_on_edge(a, b)
  claim height(a, spot, hatch).sign() == height(b, spot, hatch).sign()

  (ax, ay) = (a.x * spot.w - spot.x, a.y * spot.w - spot.y)
  (bx, by) = (b.x * spot.w - spot.x, b.y * spot.w - spot.y)
  prove height(a, spot, hatch) * (bx * bx + by * by) == height(b, spot, hatch) * (ax * bx + ay * by)
  length_is_positive(bx, by)
}

proof fn length_is_positive(x: Int, y: Int) {
  require x != 0 or y != 0
  claim x * x + y * y > 0
}

proof fn parallel_rays_agree(corner: Point, spot: Spot, first: Hatch, second: Hatch) {
  require first.across * second.up == first.up * second.across
  claim height(corner, spot, first).sign() == height(corner, spot, second).sign()

  (p, q) = if first.across > 0 { (first.across, second.across) } else { (first.up, second.up) }
  prove height(corner, spot, first) * q == height(corner, spot, second) * p
}
