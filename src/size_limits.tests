import ./drawing { Drawing }
import ./model
import ./plot { pen_paths }
import ./scenes { Scale, rectangle }
import ./sketches

test "a drawing is refused at the first shape that passes a limit, in words that fit that shape" (
  seed: u64,
  scale: Scale,
) {
  set_time_limit(120s)
  plain = sketches.random_drawing(seed, scale).first_items(4)
  outlined = sketches.with_outlines(plain, seed)
  shapes = each(copy plain, copy outlined, sketches.with_crosses(outlined, seed, scale))
  polygons = shapes.map(each => each.polygon)
  is_outlined = shapes.map(each => each.outline is not none)

  // For each shape, its own lines and all the strokes so far.
  var counts = List<Limits>(), strokes = 0
  for index, shape in shapes {
    var lines = 0
    for (across, up) in shape.layers() {
      strokes += model.stroke_count(polygons, index, across, up, shape.spacing)
      lines += model.line_count(shape.polygon, across, up, shape.spacing)
    }

    if is_outlined[index] {
      strokes += model.outline_pieces(polygons, is_outlined, index).size
    }

    counts.push(Limits { lines, strokes })
  }

  artwork = drawing.parse(sketches.to_json(shapes))
  for max_lines in counts.flat_map(count => just_met_and_missed(count.lines)) {
    for max_strokes in counts.flat_map(count => just_met_and_missed(count.strokes)) {
      limits = Limits { lines: max_lines, strokes: max_strokes }
      first = counts.find_where(count => count.lines > max_lines or count.strokes > max_strokes)
      if first is some(shape) {
        problem = if counts[shape].lines > max_lines {
          layers = if shapes[shape].layers().size == 2 { " over its two layers" } else { "" }
          "spans more than {max_lines.with_commas()} hatch lines{layers}"
        } else {
          "takes the plot past {max_strokes.with_commas()} strokes"
        }

        ending = if shapes[shape].is_filled {
          ", so try a wider spacing"
        } else {
          " with its outline"
        }

        expect refusal(artwork, limits)?.message() == "\"shapes[{shape}]\": {problem}{ending}"
      } else {
        expect pen_paths(artwork, limits) == pen_paths(artwork)
      }
    }
  }
}

fn just_met_and_missed(count: Size) -> List<Size> {
  if count == 0 { [0] } else { [count, count - 1] }
}

fn refusal(artwork: Drawing, limits: Limits) -> TooLarge? {
  _ = pen_paths(artwork, limits) catch e { return e }
  none
}

test "an unfilled shape spans no lines" {
  shapes: List<Shape> = [Shape { polygon: rectangle(0, 0, 9, 9), fill: none }]
  expect refusal(Drawing { pens: [], shapes }, Limits { lines: 0, strokes: 0 }) is none
}
