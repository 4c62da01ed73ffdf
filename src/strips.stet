// Cuts a shape into strips, one for each hatch line, so that work on a line or on a link only looks
// at the edges that are near it.
import ./geometry { Point, Polygon }
import ./hatch { Hatch }
import ./sweep { Crossing, Place, Stroke }

// A side of a shape. The level of `low` isn't above that of `high`.
pub data Edge { low: Point, high: Point, shape: Size }

// The band from the hatch line at `level` up to the next line. Its edges are those of `shape`, and
// of the shapes in front, that pass between the two lines.
pub data Strip { shape: Size, hatch: Hatch, level: Int, edges: List<Edge> }

// Returns the strips of `polygons[shape]`, from the lowest level up. Earlier polygons are in front.
pub fn of_shape(polygons: [Polygon], shape: Size, hatch: Hatch) -> List<Strip> {
  polygon = polygons[shape]
  levels = polygon.corners.map(corner => hatch.level(corner))
  lowest = levels.min() else panic("a polygon has corners")
  highest = levels.max() else panic("a polygon has corners")
  first_line = lowest.ceil_div(hatch.pitch)
  end_line = highest.ceil_div(hatch.pitch)

  var edges = edges_of(polygon, shape, hatch)
  for front in 0..shape {
    if polygons[front].bounds.overlaps(polygon.bounds) {
      edges.append(edges_of(polygons[front], front, hatch))
    }
  }

  var strips = List.filled_by(end_line - first_line, index => {
    Strip { shape, hatch, level: (first_line + index) * hatch.pitch, edges: [] }
  })

  for edge in edges {
    (first, end) = lines_passed(edge, hatch)
    for line in max(first, first_line)..min(end, end_line) {
      strips[line - first_line].edges.push(edge)
    }
  }

  strips
}

fn edges_of(polygon: Polygon, shape: Size, hatch: Hatch) -> List<Edge> {
  corners = polygon.corners
  List.filled_by(corners.size, index => {
    a = corners[index]
    b = corners[(index + 1) % corners.size]
    if hatch.level(a) <= hatch.level(b) {
      Edge { low: a, high: b, shape }
    } else {
      Edge { low: b, high: a, shape }
    }
  })
}

// Returns the range of lines whose strips the edge passes through.
fn lines_passed(edge: Edge, hatch: Hatch) -> (Int, Int) {
  claim every line: Int {
    (result.0 <= line < result.1)
      == (hatch.level(edge.low) < (line + 1) * hatch.pitch
        and line * hatch.pitch < hatch.level(edge.high))
  }

  (hatch.level(edge.low).floor_div(hatch.pitch), hatch.level(edge.high).ceil_div(hatch.pitch))
}

// Whether the edge is there just above a level. Treating a line as a hair above its level settles
// every tie: a corner on the line is counted consistently, and a line that runs along a shared edge
// belongs to just one of the two shapes.
pub fn Edge.spans(self, hatch: Hatch, level: Int) -> Bool {
  hatch.level(@low) <= level < hatch.level(@high)
}

// Returns the visible strokes on the strip's lower line, in the hatch's direction.
pub fn Strip.strokes(self) -> List<Stroke> {
  var crossings = List<Crossing>()
  for edge in @edges {
    if not edge.spans(@hatch, @level) { continue }
    point = @hatch.point_at(edge.low, edge.high, @level)
    crossings.push(Crossing {
      at: Place { position: @hatch.position(point), point },
      shape: edge.shape,
    })
  }

  sweep.visible_strokes(crossings, @shape)
}
