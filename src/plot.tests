import random
import tasks
import ./drawing { Fill, Pen, Shape }
import ./geometry { Point, Polygon }
import ./hatch { Hatch }
import ./model
import ./scenes { Scale, random_pile, random_scene, random_walk, rectangle }
import ./sketches { Sketch }
import ./strips
import ./zigzags

// Gives each polygon a pen of its own.
fn drawing_of(polygons: [Polygon], hatch: Hatch) -> Drawing {
  Drawing {
    pens: List.filled_by(polygons.size, index => Pen { name: "pen-{index}" }),
    shapes: List.filled_by(polygons.size, pen => Shape {
      polygon: polygons[pen],
      fill: Fill { hatch, pen },
    }),
  }
}

fn paths_of(polygons: [Polygon], hatch: Hatch) -> List<PenPath> {
  pen_paths(drawing_of(polygons, hatch))
}

test "shapes that share a pen share its path, and an unused pen has an empty one" {
  hatch = Hatch.new(1, 0, 1)
  paths = pen_paths(Drawing {
    pens: [Pen { name: "unused" }, Pen { name: "used" }],
    shapes: [rectangle(0, 0, 5, 5), rectangle(9, 0, 15, 5)].map(polygon => Shape {
      polygon,
      fill: Fill { hatch, pen: 1 },
    }),
  })

  expect paths.map(path => path.lifts()) == [0, 2]
}

test "all of a pen's ink is where its own shape shows" (seed: u64, scale: Scale) {
  scene = random_scene(seed, scale)
  for shape, path in paths_of(scene.polygons, scene.hatch) {
    for run in path.fill_runs {
      for i in 1..run.size {
        expect model.stays_visible(
          scene.polygons,
          shape,
          model.spot(run[i - 1]),
          model.spot(run[i]),
        )
      }
    }
  }
}

// Returns the ends of a path's strokes that lie between `a` and `b`, in order.
fn ends_between(path: PenPath, a: Point, b: Point) -> List<model.Spot> {
  (from, to) = (model.corner(a), model.corner(b))
  line = model.line_through(from, to)
  var ends = path.fill_runs.flat_map(run => run.map(point => model.spot(point)))
  ends.retain(end => line.side(end) == 0 and end.compare(from) * end.compare(to) < 0)
  ends.sort_with((first, second) => first.compare(second) < 0)
  ends
}

test "lines meet exactly on the edge that two shapes share" (seed: u64, scale: Scale) {
  scene = random_scene(seed, scale)
  [a, b, left, ..] = scene.polygons[0].corners else panic("a polygon has three corners")
  right = Point { x: -left.y, y: left.x }
  shared = model.line_through(model.corner(a), model.corner(b))
  if shared.side(model.corner(left)) * shared.side(model.corner(right)) >= 0 { return }

  paths =
    paths_of([Polygon { corners: [a, b, left] }, Polygon { corners: [b, a, right] }], scene.hatch)
  (first, second) = (ends_between(paths[0], a, b), ends_between(paths[1], a, b))
  (level_a, level_b) = (scene.hatch.level(a), scene.hatch.level(b))
  levels = List.filled_by(33, index => (index - 16) * scene.hatch.pitch)
  lines_crossed = levels.count(level => min(level_a, level_b) < level < max(level_a, level_b))
  expect first.size == lines_crossed and second.size == lines_crossed
  for i, end in first { expect end.compare(second[i]) == 0 }
}

test "a deep pile is filled without clipping each hidden shape against all the rest" {
  set_time_limit(120s)
  pile = random_pile(u64(each(0..4)), 2000)
  paths = tasks.isolated(
    limits: tasks.Limits { cpu: :total(30s) },
    () => paths_of(pile.polygons, pile.hatch),
  )

  expect paths.size == 2000 and paths.count(path => path.lifts() > 0) < 1000
}

test "shortcuts past far edges change no stroke and no link" (seed: u64) {
  var rng = random.new(seed), polygons = List<Polygon>()
  for most_steps in [150, 60, 30, 4, 2] { polygons.push(random_walk(edit rng, most_steps)) }
  hatch = scenes.random_hatch(edit rng, :small_grid)
  for shape, path in paths_of(polygons, hatch) {
    expected = zigzags.fill(strips.of_shape(polygons, shape, hatch))
    expect path.fill_runs.map(run => run.size) == expected.map(zigzag => zigzag.points.size)
    for index, run in path.fill_runs {
      for n, point in run {
        expect point.wide().is_same_as(expected[index].points[n].wide())
      }
    }
  }
}

test "a shape hides the same things, filled or not" (seed: u64, scale: Scale) {
  scene = random_scene(seed, scale)
  var artwork = drawing_of(scene.polygons, scene.hatch)
  var expected = pen_paths(artwork)
  bare = each(0..scene.polygons.size)
  artwork.shapes[bare].fill = none
  expected[bare].fill_runs.clear()
  expect pen_paths(artwork) == expected
}

test "without links, a fill has the same strokes in the same order and direction" (
  seed: u64,
  scale: Scale,
) {
  scene = random_scene(seed, scale)
  var artwork = drawing_of(scene.polygons, scene.hatch)
  var expected = pen_paths(artwork)
  pen = each(0..scene.polygons.size)
  artwork.shapes[pen].fill = Fill { hatch: scene.hatch, pen, is_joined: false }
  expected[pen].fill_runs =
    expected[pen].fill_runs.flat_map(run => run.chunks(2).map(ends => copy ends))
  expect pen_paths(artwork) == expected
}

fn paths_of_sketches(shapes: [Sketch]) -> List<PenPath> {
  pen_paths(drawing.parse(sketches.to_json(shapes)))
}

test "a cross only adds the runs that its direction would get in a plain fill" (
  seed: u64,
  scale: Scale,
) {
  plain = sketches.with_outlines(sketches.random_drawing(seed, scale), seed)
  crossed = sketches.with_crosses(plain, seed, scale)
  var shapes = copy plain, expected = paths_of_sketches(plain)
  for index, shape in crossed {
    shapes[index] = shape
    if shape.layers() is [_, (across, up)] {
      bare_fronts = plain[..index].map(front => Sketch { ..front, is_filled: false })
      second = paths_of_sketches(
        bare_fronts + [Sketch { ..plain[index], across, up }]
      )[shape.pen].fill_runs

      // They go right after the shape's first layer.
      at = paths_of_sketches(shapes[..index] + [plain[index]])[shape.pen].fill_runs.size
      runs = expected[shape.pen].fill_runs
      expected[shape.pen].fill_runs = runs[..at] + second + runs[at..]
    }

    expect paths_of_sketches(shapes) == expected
  }
}
