// Fills every shape of a drawing, and gathers what each pen draws.
import ./drawing { Drawing, Pen, Shape }
import ./geometry { ExactPoint, Polygon }
import ./hatch { Hatch }
import ./piles
import ./strips
import ./visibility { Region, level_of }
import ./zigzags

const max_lines = 1_000_000
const max_strokes = 5_000_000

// The points that a pen visits between going down and lifting again.
pub type Run = List<ExactPoint>

pub data PenPath { pen: Pen, runs: List<Run> }

// The pen starts raised, and is lifted at the end of each run, including the last.
pub fn PenPath.lifts(self) -> Int { @runs.size }

spec fn region_of(drawing: Drawing, shape: Int) -> Region? {
  if not 0 <= shape < drawing.shapes.size { return none }
  Region {
    polygons: drawing.shapes.map(each => each.polygon),
    shape,
    hatch: drawing.shapes[shape].hatch,
  }
}

// The runs fill each of the first `count` shapes that has this pen, in turn, and draw nothing else.
spec fn fills_shapes(runs: [Run], drawing: Drawing, pen: Int, count: Int) -> Bool {
  decreases count

  region = region_of(drawing, count - 1) else return runs.is_empty()
  if drawing.shapes[count - 1].pen != pen { return fills_shapes(runs, drawing, pen, count - 1) }
  any start in 0..=runs.size {
    fills_shapes(runs[..start], drawing, pen, count - 1) and region.is_filled_by(runs[start..])
  }
}

// No two of the shape's corners have more than `limit` of its hatch lines between them. A line
// through the lower one counts, and one through the upper doesn't.
spec fn spans_at_most(shape: Shape, limit: Int) -> Bool {
  every low in shape.polygon.corners {
    every high in shape.polygon.corners {
      first_line = level_of(low, shape.hatch).ceil_div(shape.hatch.pitch)
      level_of(high, shape.hatch) <= (first_line + limit) * shape.hatch.pitch
    }
  }
}

spec fn strokes_in(paths: [PenPath]) -> Int {
  paths.sum(path => path.runs.sum(run => run.size / 2))
}

// Returns a path for each pen, in the order that the drawing lists them.
pub fn pen_paths(drawing: Drawing) -> List<PenPath> {
  claim result.map(path => path.pen) == drawing.pens
  claim every pen, path in result { fills_shapes(path.runs, drawing, pen, drawing.shapes.size) }
  claim every shape in drawing.shapes { spans_at_most(shape, max_lines) }
  claim strokes_in(result) <= max_strokes

  polygons = drawing.shapes.map(shape => shape.polygon)
  var paths = drawing.pens.map(pen => PenPath { pen, runs: [] })
  for index, shape in drawing.shapes {
    // Each pen has filled its own among the shapes so far.
    invariant every pen, path in paths {
      path.pen == drawing.pens[pen] and fills_shapes(path.runs, drawing, pen, index)
    }

    runs = fill_shape(polygons, index, shape.hatch)
    proof one_more_shape(paths[shape.pen].runs, runs, drawing, index)
    paths[shape.pen].runs.append(runs)
  }

  paths
}

fn fill_shape(polygons: [Polygon], shape: Size, hatch: Hatch) -> List<Run> {
  require shape < polygons.size
  claim Region { polygons, shape, hatch }.is_filled_by(result)

  fronts = strips.fronts_of(polygons, shape)
  if piles.is_buried(fronts, polygons, shape, hatch) { return [] }

  // This moves the points, where `map` would copy them.
  found = zigzags.fill(strips.behind(fronts, polygons, shape, hatch))
  var runs = List<Run>()
  for zigzag in take found { runs.push(zigzag.points) }

  runs
}

proof fn one_more_shape(earlier: [Run], runs: [Run], drawing: Drawing, shape: Int) {
  require region_of(drawing, shape) is some(region) and region.is_filled_by(runs)
  require fills_shapes(earlier, drawing, drawing.shapes[shape].pen, shape)
  claim fills_shapes(earlier + runs, drawing, drawing.shapes[shape].pen, shape + 1)

  prove (earlier + runs)[..earlier.size] == earlier and (earlier + runs)[earlier.size..] == runs
}
