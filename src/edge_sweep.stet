// Finds the parts of one edge that its shape draws, by walking along it from one crossing to the
// next. Shapes are numbered from the front.
part proofs/edge_sweep

import ./segments { EdgePlace, Hand, Span, end_position, opposite }

pub type Change =
  | border(Hand, Size)   // On that hand, the walk goes into the shape or out of it.
  | earlier_pass_begins  // An earlier edge of the same shape runs along this one.
  | earlier_pass_ends

pub data EdgeCrossing { at: EdgePlace, change: Change }

pub spec fn times_passed(crossings: [EdgeCrossing], change: Change, position: i128) -> Int {
  crossings.count(crossing => crossing.change == change and crossing.at.position <= position)
}

pub spec fn is_inside(crossings: [EdgeCrossing], hand: Hand, shape: Size, position: i128) -> Bool {
  times_passed(crossings, :border(hand, shape), position) % 2 == 1
}

pub spec fn earlier_passes_at(crossings: [EdgeCrossing], position: i128) -> Int {
  times_passed(crossings, :earlier_pass_begins, position)
    - times_passed(crossings, :earlier_pass_ends, position)
}

// The shape is alone on one hand and not on the other, where no outlined shape is the first.
pub spec fn is_drawn_at(
  crossings: [EdgeCrossing],
  shape: Size,
  is_outlined: [Bool],
  position: i128,
) -> Bool {
  opaque

  earlier_passes_at(crossings, position) == 0 and any hand: Hand {
    (every other: Size {
      is_inside(crossings, hand, other, position) == (other == shape)
    })
      and not is_inside(crossings, opposite(hand), shape, position)
      and every front: Size {
        if is_outlined.get(front) == true
            and is_inside(crossings, opposite(hand), front, position) {
          any nearer in 0..front { is_inside(crossings, opposite(hand), nearer, position) }
        }
      }
  }
}

// What's around a walk that starts outside every shape.
type EdgeView { left: Set<Size> = Set(), right: Set<Size> = Set(), earlier_passes: Int = 0 }

fn EdgeView.cross(edit self, change: Change) {
  claim every shape: Size {
    @left.has(shape) == ((old @left).has(shape) != (change == :border(:left, shape)))
      and @right.has(shape) == ((old @right).has(shape) != (change == :border(:right, shape)))
  }

  claim @earlier_passes
    == old @earlier_passes + Int(change == :earlier_pass_begins) - Int(change == :earlier_pass_ends)

  match change {
    :border(:left, shape) => if not @left.swap_remove(shape) { @left.add(shape) }
    :border(:right, shape) => if not @right.swap_remove(shape) { @right.add(shape) }
    :earlier_pass_begins => @earlier_passes += 1
    :earlier_pass_ends => @earlier_passes -= 1
  }
}

fn EdgeView.is_drawn(self, shape: Size, is_outlined: [Bool]) -> Bool {
  claim result == @draws(shape, is_outlined)

  @earlier_passes == 0
    and (divides(@left, @right, shape, is_outlined) or divides(@right, @left, shape, is_outlined))
}

// Whether the shape draws a piece that has these shapes on its two sides, as the border of `inner`.
fn divides(inner: Set<Size>, outer: Set<Size>, shape: Size, is_outlined: [Bool]) -> Bool {
  claim result == is_border(inner, outer, shape, is_outlined)

  if inner.size != 1 or not inner.has(shape) or outer.has(shape) { return false }

  // The piece is also an edge of the shape that shows on the other side, which is in front.
  neighbor = outer.keys().min() else return true
  prove outer.has(neighbor) and every other: Size {
    if outer.has(other) { neighbor <= other }
  }

  not (is_outlined.get(neighbor) else panic("only the drawing's shapes are crossed"))
}

// Returns the unbroken parts of an edge that `shape` draws, in order, given the edge's crossings
// with that shape and the ones in front of it.
pub fn drawn_spans(
  take crossings: List<EdgeCrossing>,
  shape: Size,
  is_outlined: [Bool],
) -> List<Span> {
  claim every span in result { span.from.position < span.to.position }
  claim every position in 0..end_position {
    times_held(result, position) == Int(is_drawn_at(old crossings, shape, is_outlined, position))
  }

  spec given = crossings
  var sorted = crossings
  sorted.sort_by(crossing => crossing.at.position)
  var view = EdgeView {}, spans = List<Span>(), from = segments.start
  for passed in 0..sorted.size + 1 {
    invariant from == if passed == 0 { segments.start } else { stop(sorted, passed - 1) }
    invariant view.has_crossed(sorted[..min(passed, sorted.size)])
    invariant every position in 0..end_position {
      times_held(spans, position)
        == Int(position < from.position and is_drawn_at(given, shape, is_outlined, position))
    }

    span = Span { from, to: stop(sorted, passed) }
    prove every position in 0..end_position {
      if span.holds(position) {
        is_drawn_at(given, shape, is_outlined, position) == view.draws(shape, is_outlined)
      }
    } by {
      passed_crossings_decide(given, sorted, passed, position)
      view_decides(view, sorted[..passed], given, shape, is_outlined, position)
    }

    if from.position < span.to.position and view.is_drawn(shape, is_outlined) {
      add_span(edit spans, span)
    }

    if passed < sorted.size { view.cross(sorted[passed].change) }
    from = span.to
  }

  spans
}

// Where the walk stops next, after it has passed this many crossings.
fn stop(sorted: [EdgeCrossing], passed: Size) -> EdgePlace {
  if passed < sorted.size { sorted[passed].at } else { segments.end }
}

pub spec fn times_held(spans: [Span], position: i128) -> Int {
  spans.count(span => span.holds(position))
}

// Adds a span, or lengthens the last one if they touch.
fn add_span(edit spans: List<Span>, span: Span) {
  proved require span.from.position < span.to.position
  proved require every each in spans { each.from.position < each.to.position }
  claim every each in spans { each.from.position < each.to.position }
  claim every position: i128 {
    times_held(spans, position) == times_held(old spans, position) + Int(span.holds(position))
  }

  if edit spans.last() is some(last) and last.to.position == span.from.position {
    last.to = span.to
  } else {
    spans.push(span)
  }
}
