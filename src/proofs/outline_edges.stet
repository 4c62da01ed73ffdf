// Why the sweep along an edge draws just the spots where the outline is due.
part of outline_edges

spec fn next_front(fronts: [Size], done: Size, shape: Size) -> Size { fronts.get(done) else shape }

spec fn has_borders_added(
  before: [EdgeCrossing],
  after: [EdgeCrossing],
  edge: Segment,
  shape: Size,
  legs: [Leg],
) -> Bool {
  every spot: Spot {
    position = edge.position_of(spot)
    if edge.carries(spot) {
      earlier_passes_at(after, position) == earlier_passes_at(before, position)
        and every hand: Hand {
          every other: Size {
            times_passed(after, :border(hand, other), position)
              == times_passed(before, :border(hand, other), position)
                + if other == shape { legs_passed(legs, edge, hand, spot) } else { 0 }
          }
        }
    }
  }
}

spec fn are_passes_on_left(
  crossings: [EdgeCrossing],
  edge: Segment,
  shape: Size,
  legs: [Leg],
) -> Bool {
  every spot: Spot {
    position = edge.position_of(spot)
    passes = legs.count(leg => edge.is_retraced_by(leg.segment, spot))
    if edge.carries(spot) {
      earlier_passes_at(crossings, position) == 0 and every hand: Hand {
        every other: Size {
          is_inside(crossings, hand, other, position)
            == (other == shape and hand == :left and passes % 2 == 1)
        }
      }
    }
  }
}

// The legs have all of the shape's edges that run along this one.
spec fn OutlineEdge.has_passes(self, legs: [Leg]) -> Bool {
  every spot: Spot {
    if @segment.carries(spot) { has_all_passes(legs, @polygon(), @segment, spot) }
  }
}

// How many of the shape's earlier edges run along this one at a spot.
spec fn OutlineEdge.earlier_edges_at(self, spot: Spot) -> Int {
  edges_along(@polygon(), 0, @polygon().corners.size, @index, @segment, spot)
}

spec fn is_on_one_side(polygon: Polygon, edge: Segment, spot: Spot) -> Bool {
  is_beside(polygon, edge, :left, spot) != is_beside(polygon, edge, :right, spot)
}

// Whether the shape is on this hand at a spot. If its side isn't known, that's taken to be the
// left.
spec fn OutlineEdge.has_shape_on(self, hand: Hand, spot: Spot, is_side_known: Bool) -> Bool {
  if is_side_known {
    is_beside(@polygon(), @segment, hand, spot)
  } else {
    hand == :left and is_on_one_side(@polygon(), @segment, spot)
  }
}

// The crossings describe the edge's own shape, and nothing else.
spec fn OutlineEdge.has_own_borders(self, crossings: [EdgeCrossing], is_side_known: Bool) -> Bool {
  every spot: Spot {
    position = @segment.position_of(spot)
    if @segment.carries(spot) {
      earlier_passes_at(crossings, position) == 0 and every hand: Hand {
        every other: Size {
          is_inside(crossings, hand, other, position)
            == (other == @shape and @has_shape_on(hand, spot, is_side_known))
        }
      }
    }
  }
}

// The survey describes the edge's shape and the drawing's first `depth`. If the shape's side isn't
// known, each of those is on both sides or on neither.
spec fn Survey.describes(self, edge: OutlineEdge, depth: Size) -> Bool {
  (polygons, segment) = (edge.atlas.polygons, edge.segment)
  depth <= edge.shape and edge.has_own_borders(@own, @is_side_known) and every spot: Spot {
    position = segment.position_of(spot)
    if segment.carries(spot) {
      earlier_passes_at(@others, position) == edge.earlier_edges_at(spot)
        and (@is_side_known
          or every other in 0..depth { not is_on_one_side(polygons[other], segment, spot) })
        and every hand: Hand {
          every other: Size {
            is_inside(@others, hand, other, position)
              == (other < depth and is_beside(polygons[other], segment, hand, spot))
          }
        }
    }
  }
}

// The spans hold each plain spot of the edge once if it's to draw that, and otherwise never.
spec fn OutlineEdge.is_drawn_by(self, spans: [Span]) -> Bool {
  every spot: Spot {
    every direction: Hatch {
      if is_plain(spot, direction, @atlas.polygons) and @segment.carries(spot) {
        times_held(spans, @segment.position_of(spot)) == Int(@is_to_draw(spot, direction))
      }
    }
  }
}

proof fn pieces_are_spans(edge: Segment, spans: [Span], pieces: [Piece]) {
  require edge.from != edge.to, every span in spans { span.from.position < span.to.position }
  require pieces
    == spans.map(span => Piece { from: edge.point_at(span.from), to: edge.point_at(span.to) })
  claim every spot: Spot {
    times_covered(pieces, spot)
      == if edge.carries(spot) { times_held(spans, edge.position_of(spot)) } else { 0 }
  } by {
    prove every span in spans {
      is_on_step(spot, edge.point_at(span.from), edge.point_at(span.to))
        == (edge.carries(spot) and span.holds(edge.position_of(spot)))
    } by {
      segments.span_is_its_step(edge, span, spot)
    }
  }
}

// The shapes between one of `fronts` and the next are far from the edge.
proof fn others_are_skipped(survey: Survey, edge: OutlineEdge, fronts: [Size], done: Size) {
  require edge.is_near_only(fronts), done <= fronts.size
  require survey.describes(edge, if done == 0 { 0 } else { fronts[done - 1] + 1 })
  claim survey.describes(edge, next_front(fronts, done, edge.shape))
}

proof fn plain_spot_is_carried(
  polygons: [Polygon],
  polygon: Polygon,
  index: Size,
  spot: Spot,
  direction: Hatch,
) {
  require is_plain(spot, direction, polygons), polygons.has(polygon)
  claim edge_at(polygon, index).has_no_end_at(spot, direction)
  claim edge_at(polygon, index).carries(spot) == is_on_edge_at(spot, polygon, index)

  segments.carrying_is_being_on(edge_at(polygon, index), spot, direction)
}

proof fn plain_spots_are_carried(polygons: [Polygon], polygon: Polygon, index: Size) {
  require polygons.has(polygon)
  claim every spot: Spot {
    every direction: Hatch {
      if is_plain(spot, direction, polygons) {
        edge_at(polygon, index).carries(spot) == is_on_edge_at(spot, polygon, index)
      }
    }
  } by {
    plain_spot_is_carried(polygons, polygon, index, spot, direction)
  }
}

proof fn edges_meet_plainly(edge: OutlineEdge, shape: Size, spot: Spot, direction: Hatch) {
  require is_plain(spot, direction, edge.atlas.polygons), edge.segment.carries(spot)
  require shape < edge.atlas.polygons.size

  spec other = edge.atlas.polygons[shape]
  claim every each in 0..other.corners.size {
    edge.segment.meets_plainly(edge_at(other, each), spot, direction)
  }

  plain_spot_is_carried(edge.atlas.polygons, edge.polygon(), edge.index, spot, direction)
  prove borders.runs_along(spot, other, edge.segment.from, edge.segment.to)
}

// An outline leaves the wedge between the walk and the ray as often as it enters it.
proof fn walk_and_ray_agree(
  polygon: Polygon,
  edge: Segment,
  hand: Hand,
  spot: Spot,
  direction: Hatch,
) {
  require every each in 0..polygon.corners.size {
    edge.meets_plainly(edge_at(polygon, each), spot, direction)
  }

  claim is_beside(polygon, edge, hand, spot)
    == spot.is_inside(polygon, direction, edge.side_on(hand, direction))

  (corners, side) = (polygon.corners, edge.side_on(hand, direction))
  indexes = range_list(0, corners.size)
  prove every i in indexes {
    (edge.has_passed(spot, edge_at(polygon, i), hand)
        != spot.has_passed(corners[i], corner_after(polygon, i), direction, side))
      == (edge.has_in_wedge(corners[i], hand, spot, direction)
        != edge.has_in_wedge(corner_after(polygon, i), hand, spot, direction))
  } by {
    segments.segment_enters_wedge(edge, edge_at(polygon, i), hand, spot, direction)
  }

  visibility.outline_changes_evenly(
    polygon,
    corner => edge.has_in_wedge(corner, hand, spot, direction),
  )
  visibility.parities_add(
    indexes,
    i => edge.has_passed(spot, edge_at(polygon, i), hand),
    i => spot.has_passed(corner_after(polygon, i - 1), corner_after(polygon, i), direction, side),
    i => edge.has_in_wedge(corner_after(polygon, i - 1), hand, spot, direction)
      != edge.has_in_wedge(corner_after(polygon, i), hand, spot, direction),
  )
}

// The sweep draws all that's due. With every shape in front, it draws nothing else.
proof fn sweep_decides(
  survey: Survey,
  edge: OutlineEdge,
  depth: Size,
  spot: Spot,
  direction: Hatch,
) {
  require survey.describes(edge, depth)
  require is_plain(spot, direction, edge.atlas.polygons), edge.segment.carries(spot)

  spec crossings = survey.own + survey.others
  spec position = edge.segment.position_of(spot)
  spec is_drawn = edge_sweep.is_drawn_at(crossings, edge.shape, edge.is_outlined, position)
  claim if edge.is_to_draw(spot, direction) { is_drawn }
  claim if is_drawn and depth == edge.shape { edge.is_to_draw(spot, direction) }

  (polygons, segment, shape) = (edge.atlas.polygons, edge.segment, edge.shape)
  crossings_add_up(survey.own, survey.others, position)
  earlier_passes_are_on_first_edges(edge, spot, direction)
  prove every other in 0..=shape {
    every hand: Hand {
      is_beside(polygons[other], segment, hand, spot)
        == spot.is_inside(polygons[other], direction, segment.side_on(hand, direction))
    }
  } by {
    edges_meet_plainly(edge, other, spot, direction)
    walk_and_ray_agree(polygons[other], segment, hand, spot, direction)
  }

  before: Hand = if segment.side_on(:left, direction) == :before { :left } else { :right }
  if survey.is_side_known {
    rules_agree(edge.outline(), crossings, shape, depth, position, before, spot, direction)
  } else {
    either_side_will_do(edge.outline(), crossings, shape, depth, position, spot, direction)
  }
}

proof fn crossings_add_up(a: [EdgeCrossing], b: [EdgeCrossing], position: i128) {
  claim earlier_passes_at(a + b, position)
    == earlier_passes_at(a, position) + earlier_passes_at(b, position)
  claim every hand: Hand {
    every shape: Size {
      is_inside(a + b, hand, shape, position)
        == (is_inside(a, hand, shape, position) != is_inside(b, hand, shape, position))
    }
  }
}

proof fn rules_agree(
  outline: Outline,
  crossings: [EdgeCrossing],
  shape: Size,
  depth: Size,
  position: i128,
  before: Hand,
  spot: Spot,
  direction: Hatch,
) {
  require outline.shape == shape, depth <= shape
  require every other: Size {
    is_inside(crossings, before, other, position)
      == ((other == shape or other < depth)
        and spot.is_inside(outline.polygons[other], direction, :before))
  }

  require every other: Size {
    is_inside(crossings, segments.opposite(before), other, position)
      == ((other == shape or other < depth)
        and spot.is_inside(outline.polygons[other], direction, :after))
  }

  spec is_drawn = edge_sweep.is_drawn_at(crossings, shape, outline.is_outlined, position)
  spec is_due = earlier_passes_at(crossings, position) == 0 and outline.is_due_at(spot, direction)
  claim if is_due { is_drawn }
  claim if is_drawn and depth == shape { is_due }

  prove segments.opposite(segments.opposite(before)) == before
}

// If the shapes in front are the same on both sides, it doesn't matter which one the shape is on.
proof fn either_side_will_do(
  outline: Outline,
  crossings: [EdgeCrossing],
  shape: Size,
  depth: Size,
  position: i128,
  spot: Spot,
  direction: Hatch,
) {
  require outline.shape == shape, depth <= shape

  spec own = outline.polygons[shape]

  require is_inside(crossings, :left, shape, position)
    == (spot.is_inside(own, direction, :before) != spot.is_inside(own, direction, :after))
  require not is_inside(crossings, :right, shape, position)
  require every other in 0..depth {
    spot.is_inside(outline.polygons[other], direction, :before)
      == spot.is_inside(outline.polygons[other], direction, :after)
  }

  require every hand: Hand {
    every other: Size {
      other == shape
        or is_inside(crossings, hand, other, position)
          == (other < depth and spot.is_inside(outline.polygons[other], direction, :before))
    }
  }

  spec is_drawn = edge_sweep.is_drawn_at(crossings, shape, outline.is_outlined, position)
  spec is_due = earlier_passes_at(crossings, position) == 0 and outline.is_due_at(spot, direction)
  claim if is_due { is_drawn }
  claim if is_drawn and depth == shape { is_due }
}

proof fn apart_shape_is_far(edge: OutlineEdge, shape: Size, area: Hull) {
  spec atlas = edge.atlas

  require shape < atlas.polygons.size, area.holds(edge.segment.from), area.holds(edge.segment.to)
  require are_apart(area, atlas.stretches[shape].hull, :at_a_point)

  claim is_far(atlas.polygons[shape], edge.segment)

  stretches.apart_polygon_is_far(atlas.stretches[shape], atlas.tours[shape], edge.segment, area)
}

// The shapes that are near an area will do for each edge that's in it.
pub proof fn fronts_serve_edge(edge: OutlineEdge, fronts: [Size], area: Hull) {
  require edge.atlas.are_fronts(fronts, edge.shape, area, :at_a_point)
  require area.holds(edge.segment.from), area.holds(edge.segment.to)
  claim edge.is_near_only(fronts)

  prove every other in 0..edge.shape {
    if not fronts.has(other) { is_far(edge.atlas.polygons[other], edge.segment) }
  } by {
    apart_shape_is_far(edge, other, area)
  }
}

proof fn passes_describe_shape(edge: OutlineEdge, crossings: [EdgeCrossing], passes: [Leg]) {
  require edge.has_passes(passes), are_passes_on_left(crossings, edge.segment, edge.shape, passes)
  claim edge.has_own_borders(crossings, false)

  prove every spot: Spot {
    if edge.segment.carries(spot) {
      is_on_one_side(edge.polygon(), edge.segment, spot)
        == (passes.count(leg => edge.segment.is_retraced_by(leg.segment, spot)) % 2 == 1)
    }
  } by {
    stretches.passes_decide_sides(edge.polygon(), edge.segment, spot)
  }
}

proof fn one_more_front(
  before: Survey,
  after: Survey,
  edge: OutlineEdge,
  front: Size,
  legs: [Leg],
) {
  require before.describes(edge, front), front < edge.shape
  require after.own == before.own, after.is_side_known == before.is_side_known

  spec segment = edge.segment
  spec tour = edge.atlas.tours[front]

  require has_borders_added(before.others, after.others, segment, front, legs)
  require every spot: Spot {
    if segment.carries(spot) {
      (every hand: Hand {
        (legs_passed(legs, segment, hand, spot) % 2 == 1) == is_beside(tour, segment, hand, spot)
      })
        and (before.is_side_known
          or edges_along(tour, 0, tour.corners.size, tour.corners.size, segment, spot) == 0)
    }
  }

  claim after.describes(edge, front + 1)

  prove every spot: Spot {
    if segment.carries(spot) and not before.is_side_known {
      not is_on_one_side(tour, segment, spot)
    }
  } by {
    prove times_along(tour, segment, spot) == 0
    stretches.passes_decide_sides(tour, segment, spot)
  }
}

proof fn retraced_edge_is_not_due(edge: OutlineEdge, passes: [Leg]) {
  require edge.has_passes(passes)
  require every spot: Spot {
    if edge.segment.carries(spot) { legs_along(passes, edge.index, edge.segment, spot) > 0 }
  }

  claim edge.is_drawn_by([])

  prove every spot: Spot {
    every direction: Hatch {
      if is_plain(spot, direction, edge.atlas.polygons) and edge.segment.carries(spot) {
        is_on_first_edges(spot, edge.polygon(), edge.index)
      }
    }
  } by {
    earlier_passes_are_on_first_edges(edge, spot, direction)
  }
}

proof fn earlier_passes_are_on_first_edges(edge: OutlineEdge, spot: Spot, direction: Hatch) {
  require is_plain(spot, direction, edge.atlas.polygons), edge.segment.carries(spot)

  spec polygon = edge.polygon()
  claim (edge.earlier_edges_at(spot) == 0) == not is_on_first_edges(spot, polygon, edge.index)

  edges_meet_plainly(edge, edge.shape, spot, direction)
  prove every each in 0..polygon.corners.size {
    edge.segment.is_retraced_by(edge_at(polygon, each), spot) == is_on_edge_at(spot, polygon, each)
  }
}

// More shapes in front can only hide more, so a sweep that draws nothing needn't have them all.
proof fn swept_edge_is_due(survey: Survey, edge: OutlineEdge, depth: Size, spans: [Span]) {
  require survey.describes(edge, depth), depth == edge.shape or spans.is_empty()
  require every position in 0..segments.end_position {
    times_held(spans, position) == Int(
      edge_sweep.is_drawn_at(survey.own + survey.others, edge.shape, edge.is_outlined, position)
    )
  }

  claim edge.is_drawn_by(spans)

  prove every spot: Spot {
    every direction: Hatch {
      if is_plain(spot, direction, edge.atlas.polygons) and edge.segment.carries(spot) {
        times_held(spans, edge.segment.position_of(spot)) == Int(edge.is_to_draw(spot, direction))
      }
    }
  } by {
    sweep_decides(survey, edge, depth, spot, direction)
  }
}
