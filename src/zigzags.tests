import ./geometry { Polygon }
import ./hatch { Hatch }
import ./model
import ./scenes { Scale, polygon, random_scene, rectangle }

// Fills the last polygon with level lines 10 apart, and returns the whole part of each point.
fn paths(polygons: [Polygon]) -> List<List<(Int, Int)>> {
  zigzags = fill(strips.of_shape(polygons, polygons.size - 1, Hatch.new(1, 0, 10)))
  zigzags.map(zigzag => zigzag.points.map(p => (p.x / p.denominator, p.y / p.denominator)))
}

test "a rectangle is one zigzag" {
  expect paths([rectangle(0, 0, 9, 30)]) == [[(0, 0), (9, 0), (9, 10), (0, 10), (0, 20), (9, 20)]]
}

test "the pen lifts to pass a bar that lies between two lines" {
  expect paths([rectangle(-5, 4, 15, 6), rectangle(0, 0, 9, 20)])
    == [[(0, 0), (9, 0)], [(0, 10), (9, 10)]]
}

test "a zigzag starts on whichever side gets it further" {
  expect paths([rectangle(8, 4, 15, 6), rectangle(0, 0, 9, 20)])
    == [[(9, 0), (0, 0), (0, 10), (9, 10)]]
}

test "the pen goes to the nearer of two strokes that it could reach" {
  // A sliver ends the first line at `x`, and a triangle cuts the second one in two.
  (x, first_run) =
    each((50, [(0, 0), (50, 0), (20, 10), (0, 10)]), (70, [(0, 0), (70, 0), (100, 10), (30, 10)]))
  sliver = polygon([(x, 0), (200, -1), (200, 1)])
  triangle = polygon([(20, 10), (30, 10), (25, 15)])
  expect paths([sliver, triangle, rectangle(0, 0, 100, 20)])[0] == first_run
}

test "each side of a shape that's cut in two is one zigzag" {
  expect paths([
    polygon([(0, -10), (20, -10), (90, 110), (70, 110)]),
    rectangle(0, 0, 100, 100),
  ]).size == 2
}

test "each finger of a leaning comb is one zigzag, though its neighbors' strokes are nearer" {
  lean = each(-3, 3)
  var corners: List<(Int, Int)> = [(45, -4), (0, -4)]
  for x in 0..50 by 10 { corners.extend([(x, -2), (x, 35), (x + 5, 35), (x + 5, -2)]) }
  comb = polygon(corners.map(((x, y)) => (x + lean * y, y)))
  expect paths([comb]).map(run => run.size) == [8, 8, 8, 8, 8]
}

test "a convex shape is one zigzag in any direction" (
  across: hatch.Component,
  up: hatch.Component,
) {
  if across == 0 and up == 0 { return }
  hexagon = polygon([(30, 0), (71, 3), (100, 47), (75, 95), (22, 90), (1, 41)])
  expect fill(strips.of_shape([hexagon], 0, Hatch.new(across, up, 7))).size == 1
}

test "every stroke is drawn once, and every link stays visible" (seed: u64, scale: Scale) {
  scene = random_scene(seed, scale)
  shape = scene.polygons.size - 1
  all_strips = strips.of_shape(scene.polygons, shape, scene.hatch)
  var undrawn =
    all_strips.map(strip => strip.strokes().map(stroke => (stroke.from.point, stroke.to.point)))
  for zigzag in fill(all_strips) {
    points = zigzag.points
    for i in 1..points.size {
      (a, b) = (points[i - 1], points[i])
      expect model.stays_visible(scene.polygons, shape, model.spot(a), model.spot(b))
      if i % 2 == 0 { continue }

      edit line = undrawn[zigzag.first_strip + i / 2]
      index = line.find_where(ends => ends == (a, b) or ends == (b, a))
        else panic("it isn't a stroke, or it's drawn twice")
      _ = line.remove(index)
    }
  }

  expect undrawn.all(line => line.is_empty())
}
