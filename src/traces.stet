// Joins the drawn pieces of a shape's outline, wherever one starts where the one before it ended.
import ./geometry { WidePoint }
import ./outlines { Piece }

// The points of an outline that a pen visits without lifting. Each step is one piece.
pub type Trace = List<WidePoint>

// Returns the traces in the order in which they begin along the outline.
pub fn join(pieces: [Piece]) -> List<Trace> {
  // Any pieces before the first gap belong to the last trace, which comes round to them.
  first = first_after_gap(pieces) else 0
  var traces = List<Trace>()
  add_pieces(edit traces, pieces[first..])
  add_pieces(edit traces, pieces[..first])
  traces
}

fn first_after_gap(pieces: [Piece]) -> Size? {
  var pen = (try pieces.last()).to
  for index, piece in pieces {
    if not piece.from.is_same_as(pen) { return index }
    pen = piece.to
  }

  none
}

fn add_pieces(edit traces: List<Trace>, pieces: [Piece]) {
  for piece in pieces {
    if edit traces.last() is some(trace)
        and trace.last() is some(pen)
        and piece.from.is_same_as(pen) {
      trace.push(piece.to)
    } else {
      traces.push([piece.from, piece.to])
    }
  }
}
