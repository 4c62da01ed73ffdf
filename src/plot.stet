// Fills and outlines the shapes of a drawing, and gathers what each pen draws.
part proofs/plot

import ./atlas { Atlas }
import ./borders { Outline }
import ./drawing { Drawing }
import ./fills { are_layers, fill_shape }
import ./outlines { Outliner }
import ./pen_path { FillRun, PenPath }
import ./size_limits { Limit, Limits, TooLarge, has_too_many_lines, room_after, spans_at_most }
import ./traces { Trace }

// Returns a path for each pen, in the order that the drawing lists them.
pub fn pen_paths(drawing: Drawing, limits: Limits = Limits {}) -> List<PenPath> {
  claim if succeeds { result.map(path => path.pen) == drawing.pens }
  claim if succeeds {
    every pen, path in result {
      fills_shapes(path.fill_runs, drawing, pen, drawing.shapes.size)
    }
  }

  claim if succeeds {
    every pen, path in result {
      outlines_shapes(path.traces, drawing, pen, drawing.shapes.size)
    }
  }

  claim if succeeds {
    every shape in drawing.shapes { spans_at_most(shape, limits.lines) }
  }

  claim if succeeds { strokes_in(result) <= limits.strokes }

  atlas = Atlas.new(drawing.shapes.map(shape => shape.polygon))
  is_outlined = drawing.shapes.map(shape => shape.outline is not none)
  outliner = Outliner { atlas, is_outlined }
  var paths = drawing.pens.map(pen => PenPath { pen, fill_runs: [], traces: [] })
  var room: Size = limits.strokes  // How many more strokes the plot may have.
  for index, shape in drawing.shapes {
    // Each pen has filled its own among the shapes so far.
    invariant every pen, path in paths {
      path.pen == drawing.pens[pen] and fills_shapes(path.fill_runs, drawing, pen, index)
    }

    invariant every pen, path in paths { outlines_shapes(path.traces, drawing, pen, index) }
    invariant strokes_in(paths) + room == limits.strokes

    {
      if has_too_many_lines(shape, limits.lines) { fail Limit.lines(limits.lines) }

      if shape.fill is some(fill) {
        runs = fill_shape(atlas, index, fill, room) else fail Limit.strokes(limits.strokes)
        room = room_after(runs, room)
        proof one_more_shape(paths[fill.pen].fill_runs, runs, drawing, index, fill.pen)
        paths[fill.pen].fill_runs.append(runs)
      }

      if shape.outline is some(pen) {
        pieces = outliner.pieces(index, room) else fail Limit.strokes(limits.strokes)
        room -= pieces.size
        joined = traces.join(pieces)
        proof one_more_outline(paths[pen].traces, joined, drawing, index, pen)
        paths[pen].traces.append(joined)
      }
    } catch limit {
      fail TooLarge { shape: index, layers: shape.layer_count(), limit }
    }
  }

  paths
}

// Of the other shapes, only the polygons matter.
spec fn fills_shape(runs: [FillRun], drawing: Drawing, shape: Int) -> Bool {
  if not 0 <= shape < drawing.shapes.size { return false }
  fill = drawing.shapes[shape].fill else return false
  are_layers(runs, drawing.shapes.map(each => each.polygon), shape, fill)
    and (fill.is_joined or every run in runs { run.size == 2 })
}

// The runs fill each of the first `count` shapes that has this pen, in turn, and draw nothing else.
spec fn fills_shapes(runs: [FillRun], drawing: Drawing, pen: Int, count: Int) -> Bool {
  decreases count

  if not 0 < count <= drawing.shapes.size { return runs.is_empty() }
  if drawing.shapes[count - 1].fill?.pen != pen {
    return fills_shapes(runs, drawing, pen, count - 1)
  }

  any start in 0..=runs.size {
    fills_shapes(runs[..start], drawing, pen, count - 1)
      and fills_shape(runs[start..], drawing, count - 1)
  }
}

spec fn outlines_shape(traces: [Trace], drawing: Drawing, shape: Int) -> Bool {
  0 <= shape < drawing.shapes.size
    and Outline {
      polygons: drawing.shapes.map(each => each.polygon),
      is_outlined: drawing.shapes.map(each => each.outline is not none),
      shape,
    }.is_drawn_by(traces)
}

// The same as `fills_shapes`, for the shapes that are outlined with this pen.
spec fn outlines_shapes(traces: [Trace], drawing: Drawing, pen: Int, count: Int) -> Bool {
  decreases count

  if not 0 < count <= drawing.shapes.size { return traces.is_empty() }
  if drawing.shapes[count - 1].outline != pen {
    return outlines_shapes(traces, drawing, pen, count - 1)
  }

  any start in 0..=traces.size {
    outlines_shapes(traces[..start], drawing, pen, count - 1)
      and outlines_shape(traces[start..], drawing, count - 1)
  }
}

spec fn strokes_in(paths: [PenPath]) -> Int {
  paths.sum(path => path.fill_runs.sum(run => run.size / 2) + traces.steps_in(path.traces))
}
