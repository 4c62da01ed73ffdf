// Finds the pieces of a shape's outline that are drawn.
part proofs/outlines

import ./atlas { Atlas }
import ./borders { Outline, is_on_step, is_plain }
import ./edge_sweep { Change, EdgeCrossing, earlier_passes_at, is_inside, times_held, times_passed }
import ./geometry { Polygon, WidePoint }
import ./hatch { Hatch }
import ./hulls { Hull, are_apart }
import ./segments { Hand, Segment, Span }
import ./stretches {
  Leg, edge_at, edge_of, is_beside, is_far, legs_along, legs_passed, times_along,
}
import ./tracks { Tracks, has_all_passes }
import ./visibility { Spot, corner_after }

// An unbroken part of one edge, in the direction of the shape's points.
pub data Piece { from: WidePoint, to: WidePoint }

pub spec fn times_covered(pieces: [Piece], spot: Spot) -> Int {
  pieces.count(piece => is_on_step(spot, piece.from, piece.to))
}

// An edge is swept again each time that it has this many times as many shapes in front.
const growth = 4

// The shapes in front are found for this many edges at a time, since few of a long outline's are
// near any one part of it.
const batch = 256

// What an outline depends on: where the drawing's shapes are, and which of them are outlined.
pub data Outliner { atlas: read Atlas, is_outlined: [Bool] }
  where atlas.polygons.size == is_outlined.size

pub spec fn Outliner.outline(self, shape: Size) -> Outline {
  require shape < @atlas.polygons.size

  Outline { polygons: @atlas.polygons, is_outlined: @is_outlined, shape }
}

// Returns a shape's drawn pieces in the order of its points, or none as soon as there are more than
// `room` of them.
pub fn Outliner.pieces(self, shape: Size, room: Size) -> List<Piece>? {
  require shape < @atlas.polygons.size, @is_outlined[shape]
  claim if result is some(pieces) { pieces.size <= room }
  claim if result is some(pieces) {
    every spot: Spot {
      every direction: Hatch {
        if is_plain(spot, direction, @atlas.polygons) {
          times_covered(pieces, spot) == Int(@outline(shape).is_due_at(spot, direction))
        }
      }
    }
  }

  polygon = @atlas.polygons[shape]
  tracks = Tracks.of(polygon)
  var pieces = List<Piece>(), fronts = List<Size>()
  for index in 0..polygon.corners.size {
    invariant every spot: Spot {
      every direction: Hatch {
        if is_plain(spot, direction, @atlas.polygons) {
          times_covered(pieces, spot) == Int(
            is_on_first_edges(spot, polygon, index) and @outline(shape).is_due_at(spot, direction)
          )
        }
      }
    }

    invariant index % batch == 0
      or every each in index..min(index.round_up(batch), polygon.corners.size) {
        @are_fronts(fronts, shape, each)
      }

    if index % batch == 0 {
      // Unlike a fill, an outline can be changed by a shape that only touches it along a line.
      end = min(index + batch, polygon.corners.size)
      area = stretches.hull_of(polygon, index, end)
      fronts = @atlas.fronts_near(shape, area, :at_a_point)
      prove every each in index..end { @are_fronts(fronts, shape, each) } by {
        fronts_serve_edge(self, fronts, shape, each, area)
      }
    }

    pieces.append(@pieces_of_edge(fronts, tracks, shape, index))
    if pieces.size > room { return none }
  }

  proof due_spots_are_on_edges(@outline(shape))
  pieces
}

fn Outliner.pieces_of_edge(
  self,
  fronts: [Size],
  tracks: Tracks,
  shape: Size,
  index: Size,
) -> List<Piece> {
  proved require @are_fronts(fronts, shape, index),
    @is_outlined[shape],
    index < @atlas.polygons[shape].corners.size,
    tracks.are_of(@atlas.polygons[shape])
  claim every spot: Spot {
    every direction: Hatch {
      if is_plain(spot, direction, @atlas.polygons) {
        times_covered(result, spot) == Int(
          is_first_pass(spot, @atlas.polygons[shape], index)
            and @outline(shape).is_due_at(spot, direction)
        )
      }
    }
  }

  edge = edge_of(@atlas.polygons[shape], index)
  proof plain_spots_are_carried(self, shape, index)
  if edge.from == edge.to { return [] }
  spans = @drawn_spans(fronts, tracks, shape, index)
  pieces = spans.map(span => Piece { from: edge.point_at(span.from), to: edge.point_at(span.to) })
  prove every spot: Spot {
    times_covered(pieces, spot)
      == if edge.carries(spot) { times_held(spans, edge.position_of(spot)) } else { 0 }
  } by {
    prove every span in spans {
      is_on_step(spot, edge.point_at(span.from), edge.point_at(span.to))
        == (edge.carries(spot) and span.holds(edge.position_of(spot)))
    } by {
      segments.span_is_its_step(edge, span, spot)
    }
  }

  pieces
}

fn Outliner.drawn_spans(
  self,
  fronts: [Size],
  tracks: Tracks,
  shape: Size,
  index: Size,
) -> List<Span> {
  proved require @are_fronts(fronts, shape, index),
    @is_outlined[shape],
    index < @atlas.polygons[shape].corners.size,
    tracks.are_of(@atlas.polygons[shape])
  proved require edge_at(@atlas.polygons[shape], index).from
    != edge_at(@atlas.polygons[shape], index).to
  claim every span in result { span.from.position < span.to.position }
  claim @are_due(result, shape, index)

  polygon = @atlas.polygons[shape]
  edge = edge_of(polygon, index)
  hull = Hull.around([edge.from, edge.to])
  passes = tracks.passes(polygon, edge, hull)
  if passes.any(leg => leg.first < index and edge.is_covered_by(leg.segment)) {
    proof retraced_edge_is_not_due(self, passes, shape, index)
    return []
  }

  // The shape is on just one side wherever it passes an odd number of times. Finding out which side
  // takes all of its edges that cross this one, and only matters beside an edge of a shape in
  // front. So until there's one of those, it's taken to be the left.
  var crossings = earlier_passes(edge, index, passes), is_side_known = false
  spec unsided = crossings
  add_passes(edit crossings, edge, shape, passes)
  proof passes_describe_shape(self, unsided, crossings, passes, shape, index)
  proof others_are_skipped(self, crossings, fronts, shape, index, 0, false)

  // An edge that's retraced, such as the bridge to a hole, is seldom drawn even with none in front.
  var added = 0, next_try = if passes.size > 1 { 0 } else { 1 }
  for done, front in fronts {
    invariant @is_described_by(
      crossings,
      shape,
      index,
      next_front(fronts, done, shape),
      is_side_known,
    )

    if not hull.is_apart_from(@atlas.stretches[front].hull, :at_a_point) {
      // In a deep pile, the first few shapes usually hide the whole edge.
      if added == next_try {
        if edge_sweep.drawn_spans(crossings, shape, @is_outlined).is_empty() {
          proof hidden_edge_is_not_due(self, crossings, shape, index, front, is_side_known)
          return []
        }

        next_try = max(1, growth * added)
      }

      legs = @atlas.stretches[front].legs_near(@atlas.tours[front], edge, hull)
      if not is_side_known and legs.any(leg => edge.overlap(leg.segment) is not none) {
        @find_side(edit crossings, passes, shape, index, hull, front)
        is_side_known = true
      }

      spec before = crossings
      add_borders(edit crossings, edge, front, legs)
      added += 1
      proof one_more_front(self, before, crossings, legs, shape, index, front, is_side_known)
    } else {
      proof apart_shape_is_far(self, front, edge, hull)
    }

    proof others_are_skipped(self, crossings, fronts, shape, index, done + 1, is_side_known)
  }

  spans = edge_sweep.drawn_spans(crossings, shape, @is_outlined)
  proof swept_edge_is_due(self, crossings, spans, shape, index, is_side_known)
  spans
}

// Puts the shape on the side of the edge where it really is.
fn Outliner.find_side(
  self,
  edit crossings: List<EdgeCrossing>,
  passes: [Leg],
  shape: Size,
  index: Size,
  hull: Hull,
  depth: Size,
) {
  proved require @is_described_by(crossings, shape, index, depth, false),
    index < @atlas.polygons[shape].corners.size
  proved require @are_passes(passes, shape, index)
  proved require hull.holds(edge_at(@atlas.polygons[shape], index).from),
    hull.holds(edge_at(@atlas.polygons[shape], index).to)
  claim @is_described_by(crossings, shape, index, depth, true)

  polygon = @atlas.polygons[shape]
  edge = edge_of(polygon, index)
  add_passes(edit crossings, edge, shape, passes)  // A second time cancels the first.
  prove every spot: Spot {
    if edge.carries(spot) {
      every hand: Hand {
        not is_inside(crossings, hand, shape, edge.position_of(spot))
      }
    }
  } by {
    stretches.passes_decide_sides(polygon, edge, spot)
  }

  add_borders(
    edit crossings,
    edge,
    shape,
    @atlas.stretches[shape].legs_near(@atlas.tours[shape], edge, hull),
  )
}

fn earlier_passes(edge: Segment, index: Size, legs: [Leg]) -> List<EdgeCrossing> {
  require edge.from != edge.to
  claim every crossing in result { crossing.change is not :border(_, _) }
  claim every spot: Spot {
    if edge.carries(spot) {
      earlier_passes_at(result, edge.position_of(spot)) == legs_along(legs, index, edge, spot)
    }
  }

  var crossings = List<EdgeCrossing>()
  for done, leg in legs {
    invariant every spot: Spot {
      if edge.carries(spot) {
        earlier_passes_at(crossings, edge.position_of(spot))
          == legs_along(legs[..done], index, edge, spot)
      }
    }

    if leg.first < index and edge.overlap(leg.segment) is some(span) {
      crossings.push(EdgeCrossing { at: span.from, change: :earlier_pass_begins })
      crossings.push(EdgeCrossing { at: span.to, change: :earlier_pass_ends })
    }
  }

  crossings
}

// Puts the shape on the left of the edge wherever an odd number of the legs run along it.
fn add_passes(edit crossings: List<EdgeCrossing>, edge: Segment, shape: Size, legs: [Leg]) {
  require edge.from != edge.to
  claim has_passes_added(old crossings, crossings, edge, shape, legs)

  for done, leg in legs {
    invariant has_passes_added(old crossings, crossings, edge, shape, legs[..done])

    if edge.overlap(leg.segment) is some(span) {
      crossings.push(EdgeCrossing { at: span.from, change: :border(:left, shape) })
      crossings.push(EdgeCrossing { at: span.to, change: :border(:left, shape) })
    }
  }
}

fn add_borders(edit crossings: List<EdgeCrossing>, edge: Segment, shape: Size, legs: [Leg]) {
  claim has_borders_added(old crossings, crossings, edge, shape, legs)

  for done, leg in legs {
    invariant has_borders_added(old crossings, crossings, edge, shape, legs[..done])

    prove every hand: Hand { hand == :left or hand == :right }
    add_border(edit crossings, edge, shape, leg, :left)
    add_border(edit crossings, edge, shape, leg, :right)
  }
}

fn add_border(
  edit crossings: List<EdgeCrossing>,
  edge: Segment,
  shape: Size,
  leg: Leg,
  hand: Hand,
) {
  claim every spot: Spot {
    every change: Change {
      position = edge.position_of(spot)
      if edge.carries(spot) {
        times_passed(crossings, change, position)
          == times_passed(old crossings, change, position)
            + Int(change == :border(hand, shape) and edge.has_passed(spot, leg.segment, hand))
      }
    }
  }

  at = edge.crossing(leg.segment, hand) else return
  crossings.push(EdgeCrossing { at, change: :border(hand, shape) })
}
