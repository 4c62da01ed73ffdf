// Runs random drawings, reads the files back, and compares them with the slow model and with one
// another.
import server/scenarios { run_command, write_file }
import ../main { output, with_tool }
import ../model { Spot }
import ../readback { TextRun }
import ../scenes { Scale }
import ../sketches { Sketch, pen_names }

// Runs the tool on a drawing, with `out` as its folder, and returns what it prints.
fn plot_sketches(shapes: [Sketch]) -> Text {
  write_file("drawing.json", sketches.to_json(shapes))
  outcome = run_command("drawing.json out")
  expect outcome.exit_code == 0 and outcome.stderr == ""
  outcome.stdout
}

data ModelStroke { shape: Int, layer: Int, line: Int, from: Spot, to: Spot }

fn ModelStroke.is_on_line_after(self, other: ModelStroke) -> Bool {
  @shape == other.shape and @layer == other.layer and @line == other.line + 1
}

fn model_strokes(shapes: [Sketch], pen: Int) -> List<ModelStroke> {
  polygons = shapes.map(each => each.polygon)
  var strokes = List<ModelStroke>()
  for shape, sketch in shapes {
    if sketch.pen != pen { continue }
    for layer, (across, up) in sketch.layers() {
      for (number, line) in model.hatch_lines(across, up, sketch.spacing, sketch.polygon) {
        for (from, to) in model.strokes(polygons, shape, line) {
          strokes.push(ModelStroke { shape, layer, line: number, from, to })
        }
      }
    }
  }

  strokes
}

// Removes the stroke that has these ends, either way around.
fn cross_off(edit strokes: List<ModelStroke>, a: Spot, b: Spot) -> ModelStroke {
  (from, to) = if a.compare(b) < 0 { (a, b) } else { (b, a) }
  index = strokes.find_where(each => each.from.compare(from) == 0 and each.to.compare(to) == 0)
    else panic("it isn't one of this pen's strokes, or it's drawn twice")
  strokes.swap_remove(index)
}

// Returns the end of `next` that a link would go to, from a pen that has drawn `last` up to `pen`.
fn same_end(last: ModelStroke, pen: Spot, next: ModelStroke) -> Spot {
  if pen.compare(last.to) == 0 { next.to } else { next.from }
}

// The runs have to draw each of the pen's strokes once, and join them only by safe links. A run
// can't end while there's a safe link to a stroke that's still undrawn. The shapes come in order,
// and so do each one's layers.
fn expect_model_path(shapes: [Sketch], pen: Int, runs: [TextRun]) {
  polygons = shapes.map(each => each.polygon)
  var undrawn = model_strokes(shapes, pen)
  for run in runs {
    expect run.size >= 2 and run.size % 2 == 0
    spots = run.map(point => readback.spot(point))
    var last = cross_off(edit undrawn, spots[0], spots[1])
    expect undrawn.all(each => (each.shape, each.layer) >= (last.shape, last.layer))
    for n in 1..spots.size / 2 {
      stroke = cross_off(edit undrawn, spots[2 * n], spots[2 * n + 1])
      expect stroke.is_on_line_after(last)
      (from, to) = (spots[2 * n - 1], spots[2 * n])
      expect to.compare(same_end(last, from, stroke)) == 0
      expect model.is_safe_link(polygons, last.shape, from, to)
      last = stroke
    }

    end = spots[spots.size - 1]
    for next in undrawn.filter(each => each.is_on_line_after(last)) {
      expect not model.is_safe_link(polygons, last.shape, end, same_end(last, end, next))
    }
  }

  expect undrawn.is_empty()
}

test "a drawing's exact paths are the model's strokes, joined wherever that's safe" (
  seed: u64,
  scale: Scale,
) with scenarios {
  set_time_limit(120s)
  plain = sketches.random_drawing(seed, scale)
  shapes = each(copy plain, sketches.with_crosses(plain, seed, scale))
  with_tool(() => {
    _ = plot_sketches(shapes)
    for pen, name in pen_names {
      expect_model_path(shapes, pen, readback.exact_runs(output("pen-{name}.txt")))
    }
  })
}

test "the SVGs and the printed lifts agree with the exact paths" (seed: u64, scale: Scale)
    with scenarios {
  plain = sketches.random_drawing(seed, scale)
  outlined = sketches.with_outlines(plain, seed)
  with_tool(() => {
    printed = plot_sketches(each(plain, outlined, sketches.with_crosses(outlined, seed, scale)))
    var report = "", all_runs = List<TextRun>()
    for name in pen_names {
      exact = readback.exact_runs(output("pen-{name}.txt"))
      rounded = readback.svg_runs(output("pen-{name}.svg"))
      expect rounded.map(run => run.size) == exact.map(run => run.size)
      for i, run in rounded {
        for j, point in run { expect readback.is_rounded_from(point, exact[i][j]) }
      }

      report.add("{name}: {rounded.size.with_noun("lift", "lifts")}\n")
      all_runs.append(rounded)
    }

    expect readback.svg_runs(output("preview.svg")) == all_runs
    expect printed == "{report}{all_runs.size.with_noun("pen lift", "pen lifts")} in all\n"
  })
}

// Returns what's in each pen's exact path.
fn exact_paths(shapes: [Sketch]) -> List<List<TextRun>> {
  _ = plot_sketches(shapes)
  pen_names.map(name => readback.exact_runs(output("pen-{name}.txt")))
}

// Shapes that overlap anyhow, or a few of those over tiles that share many edges.
fn outlined_drawing(seed: u64, scale: Scale, is_tiled: Bool) -> List<Sketch> {
  var shapes = sketches.random_drawing(seed, scale)
  if is_tiled {
    mosaic = sketches.random_mosaic(seed, scale)
    shapes = shapes.first_items(1) + mosaic.tiles.first_items(10) + [mosaic.whole]
  }

  sketches.with_outlines(shapes, seed)
}

test "a pen draws the same fills as without outlines, and then the model's outlines" (
  seed: u64,
  scale: Scale,
  is_tiled: Bool,
) with scenarios {
  set_time_limit(120s)
  shapes = outlined_drawing(seed, scale, is_tiled)
  polygons = shapes.map(each => each.polygon)
  is_outlined = shapes.map(each => each.outline is not none)
  with_tool(() => {
    fills = exact_paths(shapes.map(each => Sketch { ..each, outline: none }))
    for pen, runs in exact_paths(shapes) {
      var expected = List<List<Spot>>()
      for shape, sketch in shapes {
        if sketch.outline == pen {
          expected.append(model.outline_runs(polygons, is_outlined, shape))
        }
      }

      expect runs.first_items(fills[pen].size) == fills[pen]
      traces = runs[fills[pen].size..]
      expect traces.map(run => run.size) == expected.map(run => run.size)
      for i, trace in traces {
        for j, point in trace { expect readback.spot(point).compare(expected[i][j]) == 0 }
      }
    }
  })
}

test "if every shape is outlined, each border between two that show is inked once, and no more" (
  seed: u64,
  scale: Scale,
  is_tiled: Bool,
) with scenarios {
  set_time_limit(120s)
  shapes = outlined_drawing(seed, scale, is_tiled).first_items(6)
  polygons = shapes.map(each => each.polygon)
  with_tool(() => {
    var steps = List<(Spot, Spot)>()
    for run in exact_paths(shapes.map(each => Sketch { ..each, is_filled: false, outline: 0 }))[0] {
      for i in 1..run.size {
        steps.push((readback.spot(run[i - 1]), readback.spot(run[i])))
      }
    }

    for (a, b) in polygons.flat_map(polygon => model.sides(polygon)) {
      (line, stops) = (model.line_through(a, b), model.stops(polygons, a, b))
      along = steps.filter(((from, to)) => line.side(from) == 0 and line.side(to) == 0)
      for i in 1..stops.size {
        middle = model.midpoint(stops[i - 1], stops[i])
        seen = [1, -1].map(side => model.shape_seen(polygons, line.beside(middle, side)))
        expect along.count(((from, to)) => model.is_between(middle, from, to))
          == Int(seen[0] != seen[1])
      }
    }
  })
}

// Returns the stroke ends that no other stroke meets, as they're written in one kind of file.
fn loose_ends(shapes: [Sketch], extension: Str, read_runs: fn(Str) -> List<TextRun>) -> Set<Text> {
  _ = plot_sketches(shapes)
  var ends = Set<Text>()
  for name in pen_names {
    for run in read_runs(output("pen-{name}.{extension}")) {
      for point in run {
        if not ends.swap_remove(point) { ends.add(point) }
      }
    }
  }

  ends
}

test "the lines of a shape's tiles meet, digit for digit, and make the shape's own lines" (
  seed: u64,
  scale: Scale,
) with scenarios {
  mosaic = sketches.random_mosaic(seed, scale)

  // The mosaic is also tried behind other shapes, which hide parts of its seams.
  front = sketches.random_drawing(seed, scale).first_items(each(0, 2))
  (whole, tiled) = (front + [mosaic.whole], front + mosaic.tiles)
  with_tool(() => {
    expect loose_ends(tiled, "txt", readback.exact_runs)
      == loose_ends(whole, "txt", readback.exact_runs)
    expect loose_ends(tiled, "svg", readback.svg_runs)
      == loose_ends(whole, "svg", readback.svg_runs)
  })
}

test "the lines of cross-hatched tiles meet, whichever direction each has as its cross" (
  seed: u64,
  scale: Scale,
) with scenarios {
  mosaic = sketches.random_mosaic(seed, scale)
  other = sketches.random_drawing(seed, scale)[0]
  whole = Sketch { ..mosaic.whole, cross: (other.across, other.up) }
  var tiles = mosaic.tiles.map(tile => Sketch { ..tile, cross: whole.cross })
  for index in 0..tiles.size by 2 {
    tile = tiles[index]
    tiles[index] = Sketch {
      ..tile,
      across: other.across,
      up: other.up,
      cross: (tile.across, tile.up),
    }
  }

  with_tool(() => {
    expect loose_ends(tiles, "txt", readback.exact_runs)
      == loose_ends([whole], "txt", readback.exact_runs)
  })
}
