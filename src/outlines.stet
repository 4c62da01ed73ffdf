// Finds the pieces of a shape's outline that are drawn.
import ./edge_sweep { Crossing }
import ./geometry { Polygon, WidePoint }
import ./segments { Hand, Segment, Span }
import ./stretches { Leg, Stretch, chord }

// An unbroken part of one edge, in the direction of the shape's points.
pub data Piece { from: WidePoint, to: WidePoint }

// An edge is swept again each time that it has this many times as many shapes in front.
const growth = 4

// The shapes of a drawing, from front to back.
pub type Stack { polygons: List<Polygon>, is_outlined: List<Bool>, stretches: List<Stretch> }
  where polygons.size == is_outlined.size

pub fn Stack.new(polygons: [Polygon], is_outlined: [Bool]) -> Stack {
  require polygons.size == is_outlined.size

  // A drawing with no outlines needn't wait for these.
  needed = if is_outlined.has(true) { polygons } else { [] }
  Stack { polygons, is_outlined, stretches: needed.map(polygon => Stretch.around(polygon)) }
}

// Returns a shape's drawn pieces in the order of its points, or none as soon as there are more than
// `room` of them.
pub fn Stack.pieces(self, shape: Size, room: Size) -> List<Piece>? {
  require shape < @polygons.size, @is_outlined[shape]

  polygon = @polygons[shape]
  fronts = @fronts_of(shape)
  var pieces = List<Piece>()
  for index in 0..polygon.corners.size {
    edge = chord(polygon, index, index + 1)
    if edge.from == edge.to { continue }
    for span in @drawn_spans(fronts, shape, index) {
      pieces.push(Piece { from: edge.point_at(span.from), to: edge.point_at(span.to) })
    }

    if pieces.size > room { return none }
  }

  pieces
}

// Unlike a fill, an outline can be changed by a shape that only touches it.
fn Stack.fronts_of(self, shape: Size) -> List<Size> {
  require shape < @polygons.size

  bounds = @polygons[shape].bounds
  var fronts = List<Size>()
  for front in 0..shape {
    if @polygons[front].bounds.touches(bounds) { fronts.push(front) }
  }

  fronts
}

fn Stack.drawn_spans(self, fronts: [Size], shape: Size, index: Size) -> List<Span> {
  edge = chord(@polygons[shape], index, index + 1)
  bounds = edge.bounds()
  own = @stretches[shape].legs_near(@polygons[shape], bounds)
  var crossings = earlier_passes(edge, index, own)
  add_borders(edit crossings, edge, shape, own)
  var added = 0, next_try = 1
  for front in fronts {
    if not @polygons[front].bounds.touches(bounds) { continue }

    // In a deep pile, the first few shapes usually hide the whole edge.
    if added == next_try {
      if edge_sweep.drawn_spans(crossings, shape, @is_outlined).is_empty() { return [] }
      next_try *= growth
    }

    add_borders(edit crossings, edge, front, @stretches[front].legs_near(@polygons[front], bounds))
    added += 1
  }

  edge_sweep.drawn_spans(crossings, shape, @is_outlined)
}

fn earlier_passes(edge: Segment, index: Size, legs: [Leg]) -> List<Crossing> {
  require edge.from != edge.to

  var crossings = List<Crossing>()
  for leg in legs {
    if leg.first < index and edge.overlap(leg.segment) is some(span) {
      crossings.push(Crossing { at: span.from, change: :earlier_pass_begins })
      crossings.push(Crossing { at: span.to, change: :earlier_pass_ends })
    }
  }

  crossings
}

fn add_borders(edit crossings: List<Crossing>, edge: Segment, shape: Size, legs: [Leg]) {
  for leg in legs {
    for hand in Hand.all {
      at = edge.crossing(leg.segment, hand) else continue
      crossings.push(Crossing { at, change: :border(hand, shape) })
    }
  }
}
