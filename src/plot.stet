// Fills and outlines the shapes of a drawing, and gathers what each pen draws.
import ./atlas { Atlas, scene_shows_shape }
import ./borders { Outline }
import ./drawing { Drawing, Fill, Pen, Shape }
import ./geometry { ExactPoint, Polygon }
import ./hatch { Hatch }
import ./outlines { Outliner }
import ./piles
import ./strips
import ./tally
import ./traces { Trace }
import ./visibility { Region, Side, Spot, level_of, times_drawn }
import ./zigzags

// The most hatch lines that one shape may span, and the most strokes that the whole plot may have.
pub data Limits { lines: Size = 1_000_000, strokes: Size = 5_000_000 }

// The first shape from the front at which a limit is passed, its fill, and that limit.
pub data TooLarge { shape: Size, fill: Fill?, limit: Limit }

pub type Limit = lines(Size) | strokes(Size)

pub fn TooLarge.message(self) -> Text {
  layers = if @fill?.cross is none { "" } else { " over its two layers" }
  problem = match @limit {
    :lines(most) => "spans more than {most.with_commas()} hatch lines{layers}"
    :strokes(most) => "takes the plot past {most.with_commas()} strokes"
  }

  ending = if @fill is none { " with its outline" } else { ", so try a wider spacing" }
  "\"shapes[{@shape}]\": {problem}{ending}"
}

// The points that a pen visits between going down and lifting again.
pub type Run = List<ExactPoint>

// The pen draws the runs of its fills, and then those of its outlines.
pub data PenPath { pen: Pen, runs: List<Run>, traces: List<Trace> }

// The pen starts raised, and is lifted at the end of each run, including the last.
pub fn PenPath.lifts(self) -> Int { @runs.size + @traces.size }

// The runs draw all of the first layer, and then all of any second one. No run is in both.
spec fn are_layers(runs: [Run], polygons: [Polygon], shape: Int, fill: Fill) -> Bool {
  if not 0 <= shape < polygons.size { return false }
  first = Region { polygons, shape, hatch: fill.hatch }
  cross = fill.cross else return first.is_filled_by(runs)
  any start in 0..=runs.size {
    first.is_filled_by(runs[..start])
      and Region { polygons, shape, hatch: cross }.is_filled_by(runs[start..])
  }
}

// Of the other shapes, only the polygons matter.
spec fn fills_shape(runs: [Run], drawing: Drawing, shape: Int) -> Bool {
  if not 0 <= shape < drawing.shapes.size { return false }
  fill = drawing.shapes[shape].fill else return false
  are_layers(runs, drawing.shapes.map(each => each.polygon), shape, fill)
    and (fill.is_joined or every run in runs { run.size == 2 })
}

// The runs fill each of the first `count` shapes that has this pen, in turn, and draw nothing else.
spec fn fills_shapes(runs: [Run], drawing: Drawing, pen: Int, count: Int) -> Bool {
  decreases count

  if not 0 < count <= drawing.shapes.size { return runs.is_empty() }
  if drawing.shapes[count - 1].fill?.pen != pen {
    return fills_shapes(runs, drawing, pen, count - 1)
  }

  any start in 0..=runs.size {
    fills_shapes(runs[..start], drawing, pen, count - 1)
      and fills_shape(runs[start..], drawing, count - 1)
  }
}

spec fn outlines_shape(traces: [Trace], drawing: Drawing, shape: Int) -> Bool {
  0 <= shape < drawing.shapes.size
    and Outline {
      polygons: drawing.shapes.map(each => each.polygon),
      is_outlined: drawing.shapes.map(each => each.outline is not none),
      shape,
    }.is_drawn_by(traces)
}

// The same as `fills_shapes`, for the shapes that are outlined with this pen.
spec fn outlines_shapes(traces: [Trace], drawing: Drawing, pen: Int, count: Int) -> Bool {
  decreases count

  if not 0 < count <= drawing.shapes.size { return traces.is_empty() }
  if drawing.shapes[count - 1].outline != pen {
    return outlines_shapes(traces, drawing, pen, count - 1)
  }

  any start in 0..=traces.size {
    outlines_shapes(traces[..start], drawing, pen, count - 1)
      and outlines_shape(traces[start..], drawing, count - 1)
  }
}

// No two of the polygon's corners have more than `limit` of the hatch's lines between them. A line
// through the lower one counts, and one through the upper doesn't.
spec fn layer_spans_at_most(polygon: Polygon, hatch: Hatch, limit: Int) -> Bool {
  every low in polygon.corners {
    every high in polygon.corners {
      first_line = level_of(low, hatch).ceil_div(hatch.pitch)
      level_of(high, hatch) <= (first_line + limit) * hatch.pitch
    }
  }
}

// A shape's layers share the limit.
spec fn spans_at_most(shape: Shape, limit: Int) -> Bool {
  fill = shape.fill else return true
  cross = fill.cross else return layer_spans_at_most(shape.polygon, fill.hatch, limit)
  any share in 0..=limit {
    layer_spans_at_most(shape.polygon, fill.hatch, share)
      and layer_spans_at_most(shape.polygon, cross, limit - share)
  }
}

spec fn strokes_in(paths: [PenPath]) -> Int {
  paths.sum(path => path.runs.sum(run => run.size / 2) + traces.steps_in(path.traces))
}

// Returns a path for each pen, in the order that the drawing lists them.
pub fn pen_paths(drawing: Drawing, limits: Limits = Limits {}) -> List<PenPath> {
  claim if succeeds { result.map(path => path.pen) == drawing.pens }
  claim if succeeds {
    every pen, path in result { fills_shapes(path.runs, drawing, pen, drawing.shapes.size) }
  }

  claim if succeeds {
    every pen, path in result {
      outlines_shapes(path.traces, drawing, pen, drawing.shapes.size)
    }
  }

  claim if succeeds {
    every shape in drawing.shapes { spans_at_most(shape, limits.lines) }
  }

  claim if succeeds { strokes_in(result) <= limits.strokes }

  atlas = Atlas.new(drawing.shapes.map(shape => shape.polygon))
  is_outlined = drawing.shapes.map(shape => shape.outline is not none)
  outliner = Outliner { atlas, is_outlined }
  var paths = drawing.pens.map(pen => PenPath { pen, runs: [], traces: [] })
  var room: Size = limits.strokes
  for index, shape in drawing.shapes {
    // Each pen has filled its own among the shapes so far.
    invariant every pen, path in paths {
      path.pen == drawing.pens[pen] and fills_shapes(path.runs, drawing, pen, index)
    }

    invariant every pen, path in paths { outlines_shapes(path.traces, drawing, pen, index) }
    invariant strokes_in(paths) + room == limits.strokes

    if has_too_many_lines(shape, limits.lines) {
      fail TooLarge { shape: index, fill: shape.fill, limit: :lines(limits.lines) }
    }

    if shape.fill is some(fill) {
      runs = fill_shape(atlas, index, fill, room)
        else fail TooLarge { shape: index, fill: shape.fill, limit: :strokes(limits.strokes) }
      room = room_after(runs, room)
      proof one_more_shape(paths[fill.pen].runs, runs, drawing, index, fill.pen)
      paths[fill.pen].runs.append(runs)
    }

    if shape.outline is some(pen) {
      pieces = outliner.pieces(index, room)
        else fail TooLarge { shape: index, fill: shape.fill, limit: :strokes(limits.strokes) }
      room -= pieces.size
      joined = traces.join(pieces)
      proof one_more_outline(paths[pen].traces, joined, drawing, index, pen)
      paths[pen].traces.append(joined)
    }
  }

  paths
}

fn has_too_many_lines(shape: Shape, limit: Size) -> Bool {
  claim result == not spans_at_most(shape, limit)

  fill = shape.fill else return false
  first = line_count(shape.polygon, fill.hatch)
  cross = fill.cross else return first > limit
  first + line_count(shape.polygon, cross) > limit
}

fn line_count(polygon: Polygon, hatch: Hatch) -> Size {
  claim every limit: Int {
    (result <= limit) == layer_spans_at_most(polygon, hatch, limit)
  }

  (first_line, end_line) = strips.lines_spanned(polygon, hatch)
  end_line - first_line
}

fn room_after(runs: [Run], room: Size) -> Size {
  claim result == room - runs.sum(run => run.size / 2)

  var left: Size = room
  for run in runs {
    left = Size.of(left - run.size / 2) else panic("a shape is only filled if its strokes fit")
  }

  left
}

// Returns none if the shape has more than `room` strokes.
fn fill_shape(atlas: Atlas, shape: Size, fill: Fill, room: Size) -> List<Run>? {
  require shape < atlas.polygons.size
  claim if result is some(runs) { are_layers(runs, atlas.polygons, shape, fill) }
  claim if result is some(runs) {
    fill.is_joined or every run in runs { run.size == 2 }
  }

  first = try fill_layer(atlas, shape, fill.hatch, fill.is_joined, room)
  cross = fill.cross else return first
  second = try fill_layer(atlas, shape, cross, fill.is_joined, room_after(first, room))
  proof one_more_layer(first, second, atlas.polygons, shape, fill)
  first + second
}

// Returns none, before any of it is drawn, if the layer has more than `room` strokes.
fn fill_layer(atlas: Atlas, shape: Size, hatch: Hatch, is_joined: Bool, room: Size) -> List<Run>? {
  require shape < atlas.polygons.size
  claim if result is some(runs) {
    Region { polygons: atlas.polygons, shape, hatch }.is_filled_by(runs)
  }

  claim if result is some(runs) {
    is_joined or every run in runs { run.size == 2 }
  }

  // These steps are only for speed. The whole drawing would give the same runs as the scene does.
  fronts = atlas.fronts_of(shape)
  if piles.is_buried(fronts, atlas, shape, hatch) { return List<Run>() }
  scene = atlas.scene(fronts, shape, hatch)
  last = scene.size - 1

  if not tally.fits_in(room, scene, last, hatch) { return none }
  found = zigzags.fill(strips.of_shape(scene, last, hatch))

  // This moves the points, where `map` would copy them.
  var runs = List<Run>()
  for zigzag in take found { runs.push(zigzag.points) }

  proof scene_shows_shape(atlas, scene, fronts, shape, hatch)
  proof same_view_has_same_fill(
    Region { polygons: scene, shape: last, hatch },
    Region { polygons: atlas.polygons, shape, hatch },
    runs,
  )
  if is_joined { runs } else { without_links(runs) }
}

// Makes each stroke a run of its own.
fn without_links(runs: [Run]) -> List<Run> {
  claim every stroke in result { stroke.size == 2 }
  claim every region: Region {
    if region.is_filled_by(runs) { region.is_filled_by(result) }
  }

  var strokes = List<Run>()
  for done, run in runs {
    invariant every stroke in strokes { stroke.size == 2 }
    invariant every region: Region {
      if every each in runs { region.is_zigzag(each) } {
        every stroke in strokes { region.is_zigzag(stroke) }
      }
    }

    invariant every hatch: Hatch {
      every spot: Spot {
        strokes.sum(each => times_drawn(each, spot, hatch))
          == runs[..done].sum(each => times_drawn(each, spot, hatch))
      }
    }

    strokes.append(strokes_of(run))
  }

  strokes
}

fn strokes_of(run: Run) -> List<Run> {
  claim every stroke in result { stroke.size == 2 }
  claim every region: Region {
    if region.is_zigzag(run) {
      every stroke in result { region.is_zigzag(stroke) }
    }
  }

  claim every hatch: Hatch {
    every spot: Spot {
      result.sum(stroke => times_drawn(stroke, spot, hatch)) == times_drawn(run, spot, hatch)
    }
  }

  var strokes = List<Run>()
  for n in 0..run.size / 2 {
    invariant every stroke in strokes { stroke.size == 2 }
    invariant every region: Region {
      if region.is_zigzag(run) {
        every stroke in strokes { region.is_zigzag(stroke) }
      }
    }

    invariant every hatch: Hatch {
      every spot: Spot {
        strokes.sum(stroke => times_drawn(stroke, spot, hatch))
          == range_list(0, n).count(each => spot.is_on_stroke_of(run, each, hatch))
      }
    }

    stroke: Run = [run[2 * n], run[2 * n + 1]]
    prove every region: Region {
      if region.is_zigzag(run) { region.is_zigzag(stroke) }
    }

    prove every hatch: Hatch {
      every spot: Spot {
        times_drawn(stroke, spot, hatch) == Int(spot.is_on_stroke_of(run, n, hatch))
      }
    }

    strokes.push(stroke)
  }

  strokes
}

proof fn same_view_has_same_fill(a: Region, b: Region, runs: [Run]) {
  require a.hatch == b.hatch, a.is_filled_by(runs)
  require every spot: Spot {
    every side: Side { a.shows(spot, side) == b.shows(spot, side) }
  }

  claim b.is_filled_by(runs)

  prove every from: Spot {
    every to: Spot {
      if a.shows_along(from, to) { b.shows_along(from, to) }
    }
  }
}

proof fn one_more_layer(first: [Run], second: [Run], polygons: [Polygon], shape: Int, fill: Fill) {
  require 0 <= shape < polygons.size
  require Region { polygons, shape, hatch: fill.hatch }.is_filled_by(first)
  require fill.cross is some(cross)
    and Region { polygons, shape, hatch: cross }.is_filled_by(second)
  claim are_layers(first + second, polygons, shape, fill)

  prove (first + second)[..first.size] == first and (first + second)[first.size..] == second
}

proof fn one_more_shape(earlier: [Run], runs: [Run], drawing: Drawing, shape: Int, pen: Int) {
  require fills_shape(runs, drawing, shape), drawing.shapes[shape].fill?.pen == pen
  require fills_shapes(earlier, drawing, pen, shape)
  claim fills_shapes(earlier + runs, drawing, pen, shape + 1)

  prove (earlier + runs)[..earlier.size] == earlier and (earlier + runs)[earlier.size..] == runs
}

proof fn one_more_outline(
  earlier: [Trace],
  traces: [Trace],
  drawing: Drawing,
  shape: Int,
  pen: Int,
) {
  require outlines_shape(traces, drawing, shape), drawing.shapes[shape].outline == pen
  require outlines_shapes(earlier, drawing, pen, shape)
  claim outlines_shapes(earlier + traces, drawing, pen, shape + 1)

  prove (earlier + traces)[..earlier.size] == earlier
    and (earlier + traces)[earlier.size..] == traces
}
