// Finds the parts of one edge that its shape draws, by walking along it from one crossing to the
// next. Shapes are numbered from the front.
import ./segments { Hand, Place, Span }

pub type Change =
  | border(Hand, Size)   // On that hand, the walk goes into the shape or out of it.
  | earlier_pass_begins  // An earlier edge of the same shape runs along this one.
  | earlier_pass_ends

pub data Crossing { at: Place, change: Change }

// What's around a walk that starts outside every shape.
type View { left: Set<Size> = Set(), right: Set<Size> = Set(), earlier_passes: Int = 0 }

fn View.cross(edit self, change: Change) {
  match change {
    :border(:left, shape) => if not @left.swap_remove(shape) { @left.add(shape) }
    :border(:right, shape) => if not @right.swap_remove(shape) { @right.add(shape) }
    :earlier_pass_begins => @earlier_passes += 1
    :earlier_pass_ends => @earlier_passes -= 1
  }
}

fn View.is_drawn(self, shape: Size, is_outlined: [Bool]) -> Bool {
  @earlier_passes == 0
    and (divides(@left, @right, shape, is_outlined) or divides(@right, @left, shape, is_outlined))
}

// Whether the shape draws a piece that has these shapes on its two sides, as the border of `inner`.
fn divides(inner: Set<Size>, outer: Set<Size>, shape: Size, is_outlined: [Bool]) -> Bool {
  if inner.size != 1 or not inner.has(shape) or outer.has(shape) { return false }

  // The piece is also an edge of the shape that shows on the other side, which is in front.
  neighbor = outer.keys().min() else return true
  not is_outlined[neighbor]
}

// Returns the unbroken parts of an edge that `shape` draws, in order, given the edge's crossings
// with that shape and the ones in front of it.
pub fn drawn_spans(crossings: [Crossing], shape: Size, is_outlined: [Bool]) -> List<Span> {
  sorted = crossings.sorted_by(crossing => crossing.at.position)
  var view = View {}, spans = List<Span>(), from = segments.start
  for passed in 0..=sorted.size {
    to = if passed < sorted.size { sorted[passed].at } else { segments.end }
    if from.position < to.position and view.is_drawn(shape, is_outlined) {
      add_span(edit spans, Span { from, to })
    }

    if passed < sorted.size { view.cross(sorted[passed].change) }
    from = to
  }

  spans
}

// Adds a span, or lengthens the last one if they touch.
fn add_span(edit spans: List<Span>, span: Span) {
  if edit spans.last() is some(last) and last.to.position == span.from.position {
    last.to = span.to
  } else {
    spans.push(span)
  }
}
