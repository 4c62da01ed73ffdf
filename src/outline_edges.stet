// Finds the pieces of one edge that its shape draws, by gathering what meets it and sweeping that.
part proofs/outline_edges

import ./atlas { Atlas }
import ./borders { Outline, is_on_step, is_plain }
import ./edge_sweep { Change, EdgeCrossing, earlier_passes_at, is_inside, times_held, times_passed }
import ./geometry { Polygon, WidePoint }
import ./hatch { Hatch }
import ./hulls { Hull, are_apart }
import ./segments { Hand, Segment, Span }
import ./stretches {
  Leg, edge_at, edge_of, edges_along, is_beside, is_far, legs_along, legs_passed, times_along,
}
import ./tracks { Tracks, has_all_passes }
import ./visibility { Spot, corner_after }

// An edge is swept again each time that it has this many times as many shapes in front.
const growth = 4

// An unbroken part of one edge, in the direction of the shape's points.
pub data Piece { from: WidePoint, to: WidePoint }

pub spec fn times_covered(pieces: [Piece], spot: Spot) -> Int {
  pieces.count(piece => is_on_step(spot, piece.from, piece.to))
}

pub spec fn is_on_edge_at(spot: Spot, polygon: Polygon, index: Int) -> Bool {
  opaque

  spot.is_on_edge(edge_at(polygon, index).from, edge_at(polygon, index).to)
}

pub spec fn is_on_first_edges(spot: Spot, polygon: Polygon, count: Int) -> Bool {
  any index in 0..count { is_on_edge_at(spot, polygon, index) }
}

// The edge at `index` of one of a drawing's shapes. It's more than a point.
pub type OutlineEdge {
  pub readonly atlas: read Atlas,
  pub readonly is_outlined: [Bool],
  pub readonly shape: Size,
  pub readonly index: Size,
  pub readonly segment: Segment,
  hull: Hull,
}
  claim @shape < @atlas.polygons.size and @atlas.polygons.size == @is_outlined.size
  claim @index < @atlas.polygons[@shape].corners.size
    and @segment == edge_at(@atlas.polygons[@shape], @index)
  claim @segment.from != @segment.to and @hull.holds(@segment.from) and @hull.holds(@segment.to)

// Returns none for the edge between a point and its repeat, which has nothing to draw.
pub fn OutlineEdge.of(atlas: Atlas, is_outlined: [Bool], shape: Size, index: Size) -> OutlineEdge? {
  proved require shape < atlas.polygons.size,
    atlas.polygons.size == is_outlined.size,
    index < atlas.polygons[shape].corners.size
  claim if result is none {
    every spot: Spot {
      every direction: Hatch {
        not (is_plain(spot, direction, atlas.polygons)
          and is_on_edge_at(spot, atlas.polygons[shape], index))
      }
    }
  }

  segment = edge_of(atlas.polygons[shape], index)
  proof plain_spots_are_carried(atlas.polygons, atlas.polygons[shape], index)
  if segment.from == segment.to { return none }
  hull = Hull.around([segment.from, segment.to])
  OutlineEdge { atlas, is_outlined, shape, index, segment, hull }
}

pub fn OutlineEdge.polygon(self) -> read Polygon { @atlas.polygons[@shape] }

spec fn OutlineEdge.outline(self) -> Outline {
  Outline { polygons: @atlas.polygons, is_outlined: @is_outlined, shape: @shape }
}

// The outline is due at the spot, and no earlier edge goes through it.
pub spec fn OutlineEdge.is_to_draw(self, spot: Spot, direction: Hatch) -> Bool {
  not is_on_first_edges(spot, @polygon(), @index) and @outline().is_due_at(spot, direction)
}

// `fronts` lists, in order, shapes in front of the edge's own. Any that it leaves out is far away.
pub spec fn OutlineEdge.is_near_only(self, fronts: [Size]) -> Bool {
  (every i in 0..fronts.size {
    fronts[i] < @shape and every j in 0..i { fronts[j] < fronts[i] }
  })
    and every other in 0..@shape {
      fronts.has(other) or is_far(@atlas.polygons[other], @segment)
    }
}

pub fn OutlineEdge.pieces(self, fronts: [Size], tracks: Tracks) -> List<Piece> {
  proved require @is_near_only(fronts), tracks.are_of(@polygon())
  claim every spot: Spot {
    every direction: Hatch {
      if is_plain(spot, direction, @atlas.polygons) {
        times_covered(result, spot)
          == Int(is_on_edge_at(spot, @polygon(), @index) and @is_to_draw(spot, direction))
      }
    }
  }

  passes = tracks.passes(@polygon(), @segment, @hull)
  proof plain_spots_are_carried(@atlas.polygons, @polygon(), @index)
  if @is_retraced(passes) { return [] }
  spans = @spans_behind(fronts, passes)
  pieces =
    spans.map(span => Piece { from: @segment.point_at(span.from), to: @segment.point_at(span.to) })

  proof pieces_are_spans(@segment, spans, pieces)
  pieces
}

// Whether an earlier edge runs along all of this one, and so has drawn whatever is due there.
fn OutlineEdge.is_retraced(self, passes: [Leg]) -> Bool {
  proved require @has_passes(passes)
  claim if result { @is_drawn_by([]) }

  is_retraced = passes.any(leg => leg.first < @index and @segment.is_covered_by(leg.segment))
  prove if is_retraced { @is_drawn_by([]) } by { retraced_edge_is_not_due(self, passes) }
  is_retraced
}

// Adds the shapes in front to a survey, one at a time, and returns what's left to draw.
fn OutlineEdge.spans_behind(self, fronts: [Size], passes: [Leg]) -> List<Span> {
  proved require @is_near_only(fronts), @has_passes(passes)
  claim every span in result { span.from.position < span.to.position }
  claim @is_drawn_by(result)

  var survey = Survey.new(self, passes)

  // In a deep pile, the first few shapes usually hide the whole edge, so it's swept now and then on
  // the way. One with several passes, such as the bridge to a hole, is tried before there are any.
  var added = 0, next_try = if passes.size > 1 { 0 } else { 1 }
  for done, front in fronts {
    invariant survey.describes(self, next_front(fronts, done, @shape))

    if not @is_far_from(front) {
      if added == next_try {
        if survey.sweep(self).is_empty() { return [] }
        next_try = max(1, growth * added)
      }

      survey.add_front(self, front)
      added += 1
    }

    proof others_are_skipped(survey, self, fronts, done + 1)
  }

  survey.sweep(self)
}

inline fn OutlineEdge.is_far_from(self, shape: Size) -> Bool {
  require shape < @atlas.polygons.size
  claim if result { is_far(@atlas.polygons[shape], @segment) }

  is_apart = @hull.is_apart_from(@atlas.stretches[shape].hull, :at_a_point)
  prove if is_apart { is_far(@atlas.polygons[shape], @segment) } by {
    apart_shape_is_far(self, shape, @hull)
  }

  is_apart
}

// Returns a shape's edges, with shortcuts past those that keep away from this one.
fn OutlineEdge.legs_of(self, shape: Size) -> List<Leg> {
  require shape < @atlas.polygons.size

  @atlas.stretches[shape].legs_near(@atlas.tours[shape], @segment, @hull)
}

// What a walk along an edge is known to cross.
//
// The edge's shape is on just one side wherever it passes an odd number of times. Finding out which
// side takes all of its edges that cross this one, and only matters beside an edge of a shape in
// front. So until there's one of those, `own` puts the shape on the left.
type Survey {
  own: List<EdgeCrossing>,     // The borders of the edge's own shape.
  others: List<EdgeCrossing>,  // Its earlier passes, and the borders of the shapes in front.
  is_side_known: Bool,
}

fn Survey.new(edge: OutlineEdge, passes: [Leg]) -> Survey {
  proved require edge.has_passes(passes)
  claim result.describes(edge, 0)

  Survey {
    own: edge.borders_if_on_left(passes),
    others: edge.earlier_passes(passes),
    is_side_known: false,
  }
}

fn Survey.add_front(edit self, edge: OutlineEdge, front: Size) {
  proved require front < edge.shape, @describes(edge, front)
  claim @describes(edge, front + 1)

  legs = edge.legs_of(front)
  if not @is_side_known and legs.any(leg => edge.segment.overlap(leg.segment) is not none) {
    @own = edge.true_borders()
    @is_side_known = true
  }

  spec before = self
  add_borders(edit @others, edge.segment, front, legs)
  proof one_more_front(before, self, edge, front, legs)
}

// Returns what would be drawn if there were no more shapes in front.
fn Survey.sweep(self, edge: OutlineEdge) -> List<Span> {
  claim every span in result { span.from.position < span.to.position }
  claim every depth: Size {
    if @describes(edge, depth) and (depth == edge.shape or result.is_empty()) {
      edge.is_drawn_by(result)
    }
  }

  // The sweep sorts its crossings, so it gets a copy.
  var crossings = copy @own
  crossings.extend(@others)
  spans = edge_sweep.drawn_spans(crossings, edge.shape, edge.is_outlined)
  prove every depth: Size {
    if @describes(edge, depth) and (depth == edge.shape or spans.is_empty()) {
      edge.is_drawn_by(spans)
    }
  } by {
    swept_edge_is_due(self, edge, depth, spans)
  }

  spans
}

// Puts the shape on the left of the edge wherever an odd number of its passes run along it.
fn OutlineEdge.borders_if_on_left(self, passes: [Leg]) -> List<EdgeCrossing> {
  proved require @has_passes(passes)
  claim @has_own_borders(result, false)

  var crossings = List<EdgeCrossing>()
  for done, leg in passes {
    invariant are_passes_on_left(crossings, @segment, @shape, passes[..done])

    if @segment.overlap(leg.segment) is some(span) {
      crossings.push(EdgeCrossing { at: span.from, change: :border(:left, @shape) })
      crossings.push(EdgeCrossing { at: span.to, change: :border(:left, @shape) })
    }
  }

  proof passes_describe_shape(self, crossings, passes)
  crossings
}

fn OutlineEdge.true_borders(self) -> List<EdgeCrossing> {
  claim @has_own_borders(result, true)

  var crossings = List<EdgeCrossing>()
  add_borders(edit crossings, @segment, @shape, @legs_of(@shape))
  crossings
}

fn OutlineEdge.earlier_passes(self, passes: [Leg]) -> List<EdgeCrossing> {
  claim every crossing in result { crossing.change is not :border(_, _) }
  claim every spot: Spot {
    if @segment.carries(spot) {
      earlier_passes_at(result, @segment.position_of(spot))
        == legs_along(passes, @index, @segment, spot)
    }
  }

  var crossings = List<EdgeCrossing>()
  for done, leg in passes {
    invariant every spot: Spot {
      if @segment.carries(spot) {
        earlier_passes_at(crossings, @segment.position_of(spot))
          == legs_along(passes[..done], @index, @segment, spot)
      }
    }

    if leg.first < @index and @segment.overlap(leg.segment) is some(span) {
      crossings.push(EdgeCrossing { at: span.from, change: :earlier_pass_begins })
      crossings.push(EdgeCrossing { at: span.to, change: :earlier_pass_ends })
    }
  }

  crossings
}

fn add_borders(edit crossings: List<EdgeCrossing>, edge: Segment, shape: Size, legs: [Leg]) {
  claim has_borders_added(old crossings, crossings, edge, shape, legs)

  for done, leg in legs {
    invariant has_borders_added(old crossings, crossings, edge, shape, legs[..done])

    prove every hand: Hand { hand == :left or hand == :right }
    add_border(edit crossings, edge, shape, leg, :left)
    add_border(edit crossings, edge, shape, leg, :right)
  }
}

fn add_border(
  edit crossings: List<EdgeCrossing>,
  edge: Segment,
  shape: Size,
  leg: Leg,
  hand: Hand,
) {
  claim every spot: Spot {
    every change: Change {
      position = edge.position_of(spot)
      if edge.carries(spot) {
        times_passed(crossings, change, position)
          == times_passed(old crossings, change, position)
            + Int(change == :border(hand, shape) and edge.has_passed(spot, leg.segment, hand))
      }
    }
  }

  at = edge.crossing(leg.segment, hand) else return
  crossings.push(EdgeCrossing { at, change: :border(hand, shape) })
}
