// Joins the drawn pieces of a shape's outline, wherever one starts where the one before it ended.
import ./borders { is_on_step, move_between, times_traced, wide_spot }
import ./geometry { WidePoint }
import ./outline_edges { Piece, times_covered }
import ./visibility { Spot }

// The points of an outline that a pen visits without lifting. Each step is one piece.
pub type Trace = List<WidePoint>

pub spec fn steps_in(traces: [Trace]) -> Int { traces.sum(trace => trace.size - 1) }

spec fn times_in(traces: [Trace], spot: Spot) -> Int {
  traces.sum(trace => times_traced(trace, spot))
}

// Returns the traces in the order in which they begin along the outline.
pub fn join(pieces: [Piece]) -> List<Trace> {
  claim steps_in(result) == pieces.size
  claim every spot: Spot { times_in(result, spot) == times_covered(pieces, spot) }

  // Any pieces before the first gap belong to the last trace, which comes round to them.
  first = first_after_gap(pieces) else 0
  var traces = List<Trace>()
  add_pieces(edit traces, pieces[first..])
  add_pieces(edit traces, pieces[..first])
  traces
}

fn first_after_gap(pieces: [Piece]) -> Size? {
  var pen = (try pieces.last()).to
  for index, piece in pieces {
    if not piece.from.is_same_as(pen) { return index }
    pen = piece.to
  }

  none
}

fn add_pieces(edit traces: List<Trace>, pieces: [Piece]) {
  claim steps_in(traces) == steps_in(old traces) + pieces.size
  claim every spot: Spot {
    times_in(traces, spot) == times_in(old traces, spot) + times_covered(pieces, spot)
  }

  for done, piece in pieces {
    invariant every spot: Spot {
      times_in(traces, spot) == times_in(old traces, spot) + times_covered(pieces[..done], spot)
    }

    if edit traces.last() is some(trace)
        and trace.last() is some(pen)
        and piece.from.is_same_as(pen) {
      prove every spot: Spot {
        times_traced(trace + [piece.to], spot)
          == times_traced(trace, spot) + Int(is_on_step(spot, piece.from, piece.to))
      } by {
        same_start_makes_same_step(spot, piece.from, pen, piece.to)
      }

      trace.push(piece.to)
    } else {
      traces.push([piece.from, piece.to])
    }
  }
}

// Equal fractions may be written differently.
proof fn same_start_makes_same_step(spot: Spot, from: WidePoint, same: WidePoint, to: WidePoint) {
  require from.is_same_as(same)
  claim is_on_step(spot, from, to) == is_on_step(spot, same, to)

  (a, b, end) = (wide_spot(from), wide_spot(same), wide_spot(to))
  (step_a, step_b) = (move_between(a, end), move_between(b, end))
  (out_a, out_b, back) = (move_between(a, spot), move_between(b, spot), move_between(end, spot))
  scaling_keeps_signs(step_a, step_b, out_a, a.w, b.w)
  scaling_keeps_signs(out_a, out_b, step_b, a.w, b.w)
  scaling_keeps_signs(step_a, step_b, back, a.w, b.w)
}

proof fn scaling_keeps_signs(
  a: borders.Move,
  b: borders.Move,
  other: borders.Move,
  m: Int,
  n: Int,
) {
  require m >= 1, n >= 1, a.x * n == b.x * m, a.y * n == b.y * m
  claim a.dot(other).sign() == b.dot(other).sign()
    and a.cross(other).sign() == b.cross(other).sign()

  prove a.dot(other) * n == b.dot(other) * m and a.cross(other) * n == b.cross(other) * m
}
