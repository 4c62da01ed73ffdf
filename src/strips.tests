import ./model
import ./scenes { Scale, polygon, random_scene, rectangle }

// Returns the last polygon's strokes as (level, first x, last x), which have to be whole numbers.
fn level_strokes(polygons: [Polygon], spacing: hatch.Spacing) -> List<(Int, Int, Int)> {
  var found = List<(Int, Int, Int)>()
  for strip in of_shape(polygons, polygons.size - 1, Hatch.new(1, 0, spacing)) {
    for stroke in strip.strokes() {
      found.push((strip.level, whole_x(stroke.from), whole_x(stroke.to)))
    }
  }

  found
}

fn whole_x(place: LinePlace) -> Int {
  require place.point.x % place.point.denominator == 0

  place.point.x / place.point.denominator
}

test "lines are counted from the origin" {
  expect level_strokes([rectangle(1, -5, 9, 5)], 4) == [(-4, 1, 9), (0, 1, 9), (4, 1, 9)]
}

test "a line along a shared edge is drawn by just one of the shapes" {
  lower = rectangle(0, 0, 9, 4)
  upper = rectangle(0, 4, 9, 8)
  expect level_strokes([upper, lower], 4) == [(0, 0, 9)]
  expect level_strokes([lower, upper], 4) == [(4, 0, 9)]
}

test "a shape in front hides what it covers" {
  diamond = polygon([(5, 0), (7, 2), (5, 4), (3, 2)])
  expect level_strokes([diamond, rectangle(0, 0, 9, 5)], 2)
    == [(0, 0, 9), (2, 0, 3), (2, 7, 9), (4, 0, 9)]
  expect level_strokes([diamond, diamond], 1) == []
}

test "a shape with no area has no strokes" {
  expect level_strokes([polygon([(0, 0), (3, 3), (9, 9)])], 1) == []
  expect level_strokes([polygon([(0, 0), (3, 0), (9, 0)])], 1) == []
}

test "each hatch line's strokes are exactly the model's" (seed: u64, scale: Scale) {
  scene = random_scene(seed, scale)
  shape = scene.polygons.size - 1
  strips = of_shape(scene.polygons, shape, scene.hatch)

  // No line that touches the shape is further from the origin than this.
  for number in -16..=16 {
    level = number * scene.hatch.pitch
    line = model.hatch_line(scene.hatch.across, scene.hatch.up, level)
    expected = model.strokes(scene.polygons, shape, line)
    found = strips.filter(strip => strip.level == level).flat_map(strip => strip.strokes())
    expect found.size == expected.size
    for i, stroke in found {
      expect model.spot(stroke.from.point).compare(expected[i].0) == 0
      expect model.spot(stroke.to.point).compare(expected[i].1) == 0
    }
  }
}
