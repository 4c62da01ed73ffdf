import ./crowds { Sliver }
import ./geometry { Polygon }
import ./scenes { Scale, polygon, random_scene }

fn is_apart(a: Polygon, b: Polygon, touch: Touch) -> Bool {
  Hull.around(a.corners).is_apart_from(Hull.around(b.corners), touch)
}

test "slanted shapes are apart if a line parts them, and they touch no more than they may" {
  bar = polygon([(0, 0), (2, 0), (102, 100), (100, 100)])
  shift = each(-3..=3)
  moved = polygon(bar.corners.map(corner => (corner.x + shift, corner.y)))
  expect is_apart(bar, moved, :along_a_line) == (shift.abs() >= 2)
  expect is_apart(bar, moved, each(:at_a_point, :nowhere)) == (shift.abs() > 2)
}

test "wedges that meet only at their tips are apart, unless they may not touch at all" {
  (a, b) = (polygon([(0, 0), (90, 40), (90, 50)]), polygon([(0, 0), (90, 60), (90, 70)]))
  touch = each(Touch.all)
  expect is_apart(a, b, touch) == (touch != :nowhere)
}

test "a sliver is apart from all but its neighbors, at any angle" (seed: u64, sliver: Sliver) {
  polygons = crowds.slivers(seed, sliver, 40)
  expect polygons.count(other => not is_apart(polygons[0], other, :along_a_line)) <= 3
}

test "a hull's proposed corners go round all of its points, and are few" (
  seed: u64,
  sliver: Sliver,
) {
  points = crowds.slivers(seed, sliver, 1 + Int(seed % 20)).flat_map(each => each.corners)
  corners = wrapping.wrap(points)
  expect corners.size <= 8 and points.all(point => is_surrounded_by(point, corners))
}

test "a hull's proposed corners go round points that tie, or that reach the page's edge" (
  seed: u64,
  scale: Scale,
) {
  points = random_scene(seed, scale).polygons.flat_map(each => each.corners)
  corners = wrapping.wrap(points)
  expect points.all(point => is_surrounded_by(point, corners))
}
