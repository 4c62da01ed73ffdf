// Finds the pieces of a shape's outline that are drawn.
import ./edge_sweep { Crossing }
import ./geometry { Polygon, WidePoint }
import ./segments { Hand, Segment, Span }

// An unbroken part of one edge, in the direction of the shape's points.
pub data Piece { from: WidePoint, to: WidePoint }

// An edge is swept again each time that it has this many times as many shapes in front.
const growth = 4

// The shapes of a drawing, from front to back.
pub type Stack { polygons: List<Polygon>, is_outlined: List<Bool> }
  where polygons.size == is_outlined.size

pub fn Stack.new(polygons: [Polygon], is_outlined: [Bool]) -> Stack {
  require polygons.size == is_outlined.size

  Stack { polygons, is_outlined }
}

// Returns a shape's drawn pieces in the order of its points, or none as soon as there are more than
// `room` of them.
pub fn Stack.pieces(self, shape: Size, room: Size) -> List<Piece>? {
  require shape < @polygons.size

  polygon = @polygons[shape]
  fronts = @fronts_of(shape)
  var pieces = List<Piece>()
  for index in 0..polygon.corners.size {
    edge = edge_of(polygon, index)
    if edge.from == edge.to { continue }
    for span in @drawn_spans(fronts, shape, index) {
      pieces.push(Piece { from: edge.point_at(span.from), to: edge.point_at(span.to) })
    }

    if pieces.size > room { return none }
  }

  pieces
}

// Unlike a fill, an outline can be changed by a shape that only touches it.
fn Stack.fronts_of(self, shape: Size) -> List<Size> {
  require shape < @polygons.size

  bounds = @polygons[shape].bounds
  var fronts = List<Size>()
  for front in 0..shape {
    if @polygons[front].bounds.touches(bounds) { fronts.push(front) }
  }

  fronts
}

fn Stack.drawn_spans(self, fronts: [Size], shape: Size, index: Size) -> List<Span> {
  edge = edge_of(@polygons[shape], index)
  var crossings = List<Crossing>()
  for earlier in 0..index {
    span = edge.overlap(edge_of(@polygons[shape], earlier)) else continue
    crossings.push(Crossing { at: span.from, change: :earlier_pass_begins })
    crossings.push(Crossing { at: span.to, change: :earlier_pass_ends })
  }

  @add_borders(edit crossings, edge, shape)
  bounds = edge.bounds()
  var added = 0, next_try = 1
  for front in fronts {
    if not @polygons[front].bounds.touches(bounds) { continue }

    // In a deep pile, the first few shapes usually hide the whole edge.
    if added == next_try {
      if edge_sweep.drawn_spans(crossings, shape, @is_outlined).is_empty() { return [] }
      next_try *= growth
    }

    @add_borders(edit crossings, edge, front)
    added += 1
  }

  edge_sweep.drawn_spans(crossings, shape, @is_outlined)
}

fn Stack.add_borders(self, edit crossings: List<Crossing>, edge: Segment, shape: Size) {
  polygon = @polygons[shape]
  for index in 0..polygon.corners.size {
    for hand in Hand.all {
      at = edge.crossing(edge_of(polygon, index), hand) else continue
      crossings.push(Crossing { at, change: :border(hand, shape) })
    }
  }
}

fn edge_of(polygon: Polygon, index: Size) -> Segment {
  corners = polygon.corners
  Segment { from: corners[index], to: corners[(index + 1) % corners.size] }
}
