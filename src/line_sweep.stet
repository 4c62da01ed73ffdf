// Finds the visible parts of one hatch line, by walking along it from one crossing to the next.
import ./geometry { ExactPoint }
import ./hatch { LinePosition }

// A point on a hatch line, and its `Hatch.position`.
pub data LinePlace { position: LinePosition, point: ExactPoint }

// Where the line crosses an edge of a shape. Shapes are numbered from the front.
pub data LineCrossing { at: LinePlace, shape: Size }

pub data Stroke { from: LinePlace, to: LinePlace }

// Tracks whether one shape can be seen, during a walk that starts outside every shape.
pub type LineView {
  // The shapes in front that the walk is inside, and the shape itself while the walk is outside it.
  blockers: Set<Size>,
}

pub spec fn LineView.is_blocked_by(self, shape: Size) -> Bool { @blockers.has(shape) }

pub fn LineView.new(shape: Size) -> LineView { LineView { blockers: Set.of([shape]) } }

// Steps over an edge of the shape itself, or of one in front of it.
pub fn LineView.cross(edit self, shape: Size) {
  claim every other: Size {
    @blockers.has(other) == ((old @blockers).has(other) != (other == shape))
  }

  if not @blockers.swap_remove(shape) { @blockers.add(shape) }
}

pub fn LineView.is_clear(self) -> Bool {
  claim result == every other: Size { not @blockers.has(other) }

  @blockers.is_empty()
}

// A position is inside a shape if an odd number of the shape's edges are crossed to reach it.
pub spec fn is_inside(crossings: [LineCrossing], shape: Int, position: i128) -> Bool {
  crossings.count(crossing => crossing.shape == shape and crossing.at.position <= position) % 2 == 1
}

pub spec fn is_visible(crossings: [LineCrossing], shape: Int, position: i128) -> Bool {
  every other: Size { is_inside(crossings, other, position) == (other == shape) }
}

pub spec fn is_inked(strokes: [Stroke], position: i128) -> Bool {
  any stroke in strokes { stroke.from.position <= position < stroke.to.position }
}

// The strokes are in order, have some length and don't touch, so nothing is drawn twice.
pub spec fn are_separate(strokes: [Stroke]) -> Bool {
  (every stroke in strokes { stroke.from.position < stroke.to.position })
    and every i in 1..strokes.size { strokes[i - 1].to.position < strokes[i].from.position }
}

pub spec fn ends_at(stroke: Stroke, crossings: [LineCrossing]) -> Bool {
  (any crossing in crossings { crossing.at == stroke.from })
    and any crossing in crossings { crossing.at == stroke.to }
}

// Returns the strokes that fill `shape` along a line, given all the line's crossings with that
// shape and the ones in front of it.
pub fn visible_strokes(crossings: [LineCrossing], shape: Size) -> List<Stroke> {
  // Up to the last crossing, there's ink wherever the shape is visible. There's none elsewhere.
  claim every position: i128 {
    is_inked(result, position)
      == (is_visible(crossings, shape, position)
        and any crossing in crossings { position < crossing.at.position })
  }

  claim are_separate(result)
  claim every stroke in result { ends_at(stroke, crossings) }

  sorted = crossings.sorted_by(crossing => crossing.at.position)
  var view = LineView.new(shape), strokes = List<Stroke>()
  if sorted.is_empty() { return strokes }
  for i in 1..sorted.size {
    invariant every other: Size {
      view.blockers.has(other) == (is_odd(sorted[..i - 1], other) != (other == shape))
    }

    invariant every position: i128 {
      is_inked(strokes, position)
        == (is_visible(sorted, shape, position) and position < sorted[i - 1].at.position)
    }

    invariant are_separate(strokes)
    invariant every stroke in strokes { stroke.to.position <= sorted[i - 1].at.position }
    invariant every stroke in strokes { ends_at(stroke, sorted) }

    view.cross(sorted[i - 1].shape)
    piece = Stroke { from: sorted[i - 1].at, to: sorted[i].at }
    prove every other: Size {
      view.blockers.has(other) == (is_odd(sorted[..i], other) != (other == shape))
    }

    proof passed_crossings_decide(sorted, i)
    is_clear = view.is_clear()
    prove every position: i128 {
      if piece.from.position <= position < piece.to.position {
        is_visible(sorted, shape, position) == is_clear
      }
    }

    if is_clear and piece.from.position < piece.to.position { add_piece(edit strokes, piece) }
  }

  proof order_is_ignored(sorted, crossings, shape)
  strokes
}

// Adds a stroke, or lengthens the last one if they touch.
fn add_piece(edit strokes: List<Stroke>, piece: Stroke) {
  proved require are_separate(strokes), piece.from.position < piece.to.position
  proved require every stroke in strokes { stroke.to.position <= piece.from.position }
  claim every position: i128 {
    is_inked(strokes, position)
      == (is_inked(old strokes, position) or piece.from.position <= position < piece.to.position)
  }

  claim are_separate(strokes)
  claim every stroke in strokes { stroke.to.position <= piece.to.position }
  claim every stroke in strokes {
    (old strokes).has(stroke)
      or (stroke.to == piece.to
        and (stroke.from == piece.from
          or any earlier in old strokes { stroke.from == earlier.from }))
  }

  if edit strokes.last() is some(last) and last.to.position == piece.from.position {
    last.to = piece.to
  } else {
    strokes.push(piece)
  }
}

spec fn is_odd(crossings: [LineCrossing], shape: Int) -> Bool {
  crossings.count(crossing => crossing.shape == shape) % 2 == 1
}

// Between two neighboring crossings, the ones that have been passed decide what's inside.
proof fn passed_crossings_decide(sorted: [LineCrossing], passed: Int) {
  require 1 <= passed < sorted.size
  require every i in 0..sorted.size {
    every j in i..sorted.size { sorted[i].at.position <= sorted[j].at.position }
  }

  claim every position: i128 {
    every shape: Size {
      if sorted[passed - 1].at.position <= position < sorted[passed].at.position {
        is_inside(sorted, shape, position) == is_odd(sorted[..passed], shape)
      }
    }
  }
}

proof fn order_is_ignored(a: [LineCrossing], b: [LineCrossing], shape: Size) {
  require is_permutation(a, b)
  claim every position: i128 {
    is_visible(a, shape, position) == is_visible(b, shape, position)
  }
}
