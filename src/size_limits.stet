// The limits on a drawing's size, and the words for one that passes them.
import ./drawing { Shape }
import ./geometry { Polygon }
import ./hatch { Hatch }
import ./pen_path { FillRun }
import ./strips
import ./visibility { level_of }

// The most hatch lines that one shape may span, and the most strokes that the whole plot may have.
pub data Limits { lines: Size = 1_000_000, strokes: Size = 5_000_000 }

// The first shape from the front at which a limit is passed, how many layers of lines it has, and
// that limit.
pub data TooLarge { shape: Size, layers: Size, limit: Limit }

pub type Limit = lines(Size) | strokes(Size)

pub fn TooLarge.message(self) -> Text {
  layers = if @layers == 2 { " over its two layers" } else { "" }
  problem = match @limit {
    :lines(most) => "spans more than {most.with_commas()} hatch lines{layers}"
    :strokes(most) => "takes the plot past {most.with_commas()} strokes"
  }

  ending = if @layers == 0 { " with its outline" } else { ", so try a wider spacing" }
  "\"shapes[{@shape}]\": {problem}{ending}"
}

// No two of the polygon's corners have more than `limit` of the hatch's lines between them. A line
// through the lower one counts, and one through the upper doesn't.
spec fn layer_spans_at_most(polygon: Polygon, hatch: Hatch, limit: Int) -> Bool {
  every low in polygon.corners {
    every high in polygon.corners {
      first_line = level_of(low, hatch).ceil_div(hatch.pitch)
      level_of(high, hatch) <= (first_line + limit) * hatch.pitch
    }
  }
}

// A shape's layers share the limit.
pub spec fn spans_at_most(shape: Shape, limit: Int) -> Bool {
  fill = shape.fill else return true
  cross = fill.cross else return layer_spans_at_most(shape.polygon, fill.hatch, limit)
  any share in 0..=limit {
    layer_spans_at_most(shape.polygon, fill.hatch, share)
      and layer_spans_at_most(shape.polygon, cross, limit - share)
  }
}

pub fn has_too_many_lines(shape: Shape, limit: Size) -> Bool {
  claim result == not spans_at_most(shape, limit)

  fill = shape.fill else return false
  first = line_count(shape.polygon, fill.hatch)
  cross = fill.cross else return first > limit
  first + line_count(shape.polygon, cross) > limit
}

fn line_count(polygon: Polygon, hatch: Hatch) -> Size {
  claim every limit: Int {
    (result <= limit) == layer_spans_at_most(polygon, hatch, limit)
  }

  (first_line, end_line) = strips.lines_spanned(polygon, hatch)
  end_line - first_line
}

// Returns how many more strokes the plot may have, once it has these runs.
pub fn room_after(runs: [FillRun], room: Size) -> Size {
  claim result == room - runs.sum(run => run.size / 2)

  var left: Size = room
  for run in runs {
    left = Size.of(left - run.size / 2) else panic("a shape is only filled if its strokes fit")
  }

  left
}
