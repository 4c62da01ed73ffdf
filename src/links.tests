import ./geometry { Point, Polygon }
import ./hatch { Hatch }
import ./model
import ./scenes { Scale, polygon, random_scene, rectangle }

// Tries a link in the last polygon, from (from_x, 0) up to (to_x, 10).
fn can_link(polygons: [Polygon], from_x: Int, to_x: Int) -> Bool {
  strip = strips.of_shape(polygons, polygons.size - 1, Hatch.new(1, 0, 10))[0]
  expect strip.level == 0
  Link { from: Point { x: from_x, y: 0 }.exact(), to: Point { x: to_x, y: 10 }.exact() }.is_safe(
    strip
  )
}

fn square() -> Polygon { rectangle(0, 0, 20, 20) }

test "a link may run along its own edge, or the edge of a shape in front" {
  expect can_link([square()], 0, 0) and can_link([square()], 20, 20)
  expect can_link([rectangle(10, -5, 30, 30), square()], 10, 10)
}

test "a link may cut off an outward corner, but not bridge a notch" {
  expect can_link([polygon([(0, 0), (20, 0), (25, 5), (20, 10), (20, 20), (0, 20)])], 20, 20)
  expect not can_link([polygon([(0, 0), (20, 0), (19, 5), (20, 10), (20, 20), (0, 20)])], 20, 20)
}

test "a small shape between the lines blocks a link, though no stroke meets it" {
  expect not can_link([rectangle(19, 4, 21, 6), square()], 20, 20)
  expect not can_link([rectangle(19, 4, 20, 6), square()], 20, 20)
  expect not can_link([polygon([(10, 2), (12, 5), (10, 8), (8, 5)]), square()], 10, 10)
}

test "a shape that only touches a link doesn't block it" {
  expect can_link([rectangle(20, 4, 21, 6), square()], 20, 20)
  expect can_link([polygon([(20, 5), (15, 4), (15, 6)]), square()], 20, 20)
}

test "a link can't slip along the seam between two shapes in front" {
  expect not can_link([rectangle(5, 2, 10, 8), rectangle(10, 2, 15, 8), square()], 10, 10)
}

fn stroke_ends(strip: Strip) -> List<ExactPoint> {
  strip.strokes().flat_map(stroke => [stroke.from.point, stroke.to.point])
}

test "a link is safe exactly when it stays visible and crosses no edge" (seed: u64, scale: Scale) {
  scene = random_scene(seed, scale)
  shape = scene.polygons.size - 1
  all_strips = strips.of_shape(scene.polygons, shape, scene.hatch)
  for i in 1..all_strips.size {
    for from in stroke_ends(all_strips[i - 1]) {
      for to in stroke_ends(all_strips[i]) {
        (a, b) = (model.spot(from), model.spot(to))
        expect Link { from, to }.is_safe(all_strips[i - 1])
          == (not model.crosses_an_edge(scene.polygons, a, b)
            and model.stays_visible(scene.polygons, shape, a, b))
      }
    }
  }
}
