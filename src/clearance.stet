// Tells that two shapes have nothing in common, though one lies in a hollow of the other and so
// their hulls overlap.
part of stretches

// Whether the outlines don't touch, and neither is inside the other.
pub fn Stretch.is_clear_of(
  self,
  polygon: Polygon,
  other: Stretch,
  other_polygon: Polygon,
  hatch: Hatch,
) -> Bool {
  proved require @is_all_of(polygon), other.is_all_of(other_polygon)
  claim every ray: Ray {
    if result and ray.hatch == hatch {
      not (ray.is_inside(polygon) and ray.is_inside(other_polygon))
    }
  }

  is_clear = not @surrounds(polygon, other_polygon.corners[0], hatch)
    and not other.surrounds(other_polygon, polygon.corners[0], hatch)
    and @misses(polygon, other, other_polygon)
  prove every ray: Ray {
    if is_clear and ray.hatch == hatch {
      not (ray.is_inside(polygon) and ray.is_inside(other_polygon))
    }
  } by {
    clear_shapes_share_no_spot(ray, polygon, other_polygon)
  }

  is_clear
}

fn Stretch.surrounds(self, polygon: Polygon, point: Point, hatch: Hatch) -> Bool {
  proved require @is_all_of(polygon)
  claim result == ray_from(point, hatch).is_inside(polygon)

  area = Hull.around([point])
  var legs = List<Leg>()
  @add_legs(edit legs, polygon, area, :nowhere)
  proof legs_decide_corner(legs, polygon, area, point, hatch)
  legs.count(leg => is_passed_at(point, leg.segment, hatch)) % 2 == 1
}

fn is_passed_at(point: Point, edge: Segment, hatch: Hatch) -> Bool {
  claim never panics
  claim result == ray_from(point, hatch).crosses(edge)

  level = hatch.level(point)
  (low, high) = if hatch.level(edge.from) <= level {
    (edge.from, edge.to)
  } else {
    (edge.to, edge.from)
  }

  hatch.level(low) <= level < hatch.level(high) and offset(low, high, point) <= 0
}

// Whether no edge of one stretch touches an edge of the other.
fn Stretch.misses(self, polygon: Polygon, other: Stretch, other_polygon: Polygon) -> Bool {
  proved require @is_cut_from(polygon), other.is_cut_from(other_polygon)
  claim if result {
    all_miss(polygon, @first, @end, other_polygon, other.first, other.end)
  }

  if @hull.is_apart_from(other.hull, :nowhere) { return true }

  // Splitting the larger one is likelier to part them.
  is_larger = other.halves.size != 2 or @hull.bounds.girth() >= other.hull.bounds.girth()
  if is_larger and @halves is [lower, upper] {
    return lower.misses(polygon, other, other_polygon)
      and upper.misses(polygon, other, other_polygon)
  }

  if other.halves is [lower, upper] {
    return @misses(polygon, lower, other_polygon) and @misses(polygon, upper, other_polygon)
  }

  for index in @first..@end {
    edge = edge_of(polygon, index)
    for each in other.first..other.end {
      invariant all_miss(polygon, index, index + 1, other_polygon, other.first, each)

      if not edges_miss(edge, edge_of(other_polygon, each)) { return false }
    }
  }

  true
}

fn edges_miss(a: Segment, b: Segment) -> Bool {
  claim if result { are_parted(a, b) } by {
    if not a.bounds().touches(b.bounds()) { bounds_part(a, b) }
    if is_to_one_side(a, b) { line_parts(a, b) }
    if is_to_one_side(b, a) { line_parts(b, a) }  // Either edge's line may part them.
  }

  not a.bounds().touches(b.bounds()) or is_to_one_side(a, b) or is_to_one_side(b, a)
}

fn is_to_one_side(edge: Segment, line: Segment) -> Bool {
  (from, to) = (line.offset(edge.from), line.offset(edge.to))
  min(from, to) > 0 or max(from, to) < 0
}
