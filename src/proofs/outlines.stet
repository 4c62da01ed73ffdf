// Why the sweep along an edge draws just the spots where the outline is due.
part of outlines

// `fronts` lists, in order, shapes in front of `shape`. Any that it leaves out is far from the
// edge.
spec fn Outliner.are_fronts(self, fronts: [Size], shape: Size, index: Size) -> Bool {
  shape < @atlas.polygons.size
    and (every i in 0..fronts.size {
      fronts[i] < shape and every j in 0..i { fronts[j] < fronts[i] }
    })
    and every other in 0..shape {
      fronts.has(other) or is_far(@atlas.polygons[other], edge_at(@atlas.polygons[shape], index))
    }
}

spec fn next_front(fronts: [Size], done: Size, shape: Size) -> Size { fronts.get(done) else shape }

spec fn is_on_edge_at(spot: Spot, polygon: Polygon, index: Int) -> Bool {
  opaque

  spot.is_on_edge(edge_at(polygon, index).from, edge_at(polygon, index).to)
}

spec fn is_on_first_edges(spot: Spot, polygon: Polygon, count: Int) -> Bool {
  any index in 0..count { is_on_edge_at(spot, polygon, index) }
}

spec fn is_first_pass(spot: Spot, polygon: Polygon, index: Int) -> Bool {
  is_on_edge_at(spot, polygon, index) and not is_on_first_edges(spot, polygon, index)
}

spec fn has_borders_added(
  before: [EdgeCrossing],
  after: [EdgeCrossing],
  edge: Segment,
  shape: Size,
  legs: [Leg],
) -> Bool {
  every spot: Spot {
    position = edge.position_of(spot)
    if edge.carries(spot) {
      earlier_passes_at(after, position) == earlier_passes_at(before, position)
        and every hand: Hand {
          every other: Size {
            times_passed(after, :border(hand, other), position)
              == times_passed(before, :border(hand, other), position)
                + if other == shape { legs_passed(legs, edge, hand, spot) } else { 0 }
          }
        }
    }
  }
}

spec fn has_passes_added(
  before: [EdgeCrossing],
  after: [EdgeCrossing],
  edge: Segment,
  shape: Size,
  legs: [Leg],
) -> Bool {
  every spot: Spot {
    position = edge.position_of(spot)
    passes = legs.count(leg => edge.is_retraced_by(leg.segment, spot))
    if edge.carries(spot) {
      earlier_passes_at(after, position) == earlier_passes_at(before, position)
        and every hand: Hand {
          every other: Size {
            is_inside(after, hand, other, position)
              == (is_inside(before, hand, other, position)
                != (other == shape and hand == :left and passes % 2 == 1))
          }
        }
    }
  }
}

// The legs have all of the shape's edges that run along this one.
spec fn Outliner.are_passes(self, legs: [Leg], shape: Size, index: Size) -> Bool {
  if shape >= @atlas.polygons.size { return false }
  polygon = @atlas.polygons[shape]
  edge = edge_at(polygon, index)
  edge.from != edge.to and every spot: Spot {
    if edge.carries(spot) { has_all_passes(legs, polygon, edge, spot) }
  }
}

spec fn is_on_one_side(polygon: Polygon, edge: Segment, spot: Spot) -> Bool {
  is_beside(polygon, edge, :left, spot) != is_beside(polygon, edge, :right, spot)
}

// Along one of a shape's edges, the crossings describe that shape and the first `depth` of the
// stack. If the shape's side isn't known they say that it's the left, and each of the others is on
// both sides or on neither.
spec fn Outliner.is_described_by(
  self,
  crossings: [EdgeCrossing],
  shape: Size,
  index: Size,
  depth: Size,
  is_side_known: Bool,
) -> Bool {
  if not depth <= shape < @atlas.polygons.size { return false }
  polygon = @atlas.polygons[shape]
  edge = edge_at(polygon, index)
  every spot: Spot {
    position = edge.position_of(spot)
    if edge.carries(spot) {
      earlier_passes_at(crossings, position)
          == stretches.edges_along(polygon, 0, polygon.corners.size, index, edge, spot)
        and (is_side_known
          or every other in 0..depth { not is_on_one_side(@atlas.polygons[other], edge, spot) })
        and every hand: Hand {
          every other: Size {
            is_inside(crossings, hand, other, position)
              == if other == shape and not is_side_known {
                hand == :left and is_on_one_side(polygon, edge, spot)
              } else {
                (other == shape or other < depth)
                  and is_beside(@atlas.polygons[other], edge, hand, spot)
              }
          }
        }
    }
  }
}

// The spans hold each plain spot of an edge once if that edge is to draw it, and otherwise never.
spec fn Outliner.are_due(self, spans: [Span], shape: Size, index: Size) -> Bool {
  if shape >= @atlas.polygons.size { return false }
  edge = edge_at(@atlas.polygons[shape], index)
  every spot: Spot {
    every direction: Hatch {
      if is_plain(spot, direction, @atlas.polygons) and edge.carries(spot) {
        times_held(spans, edge.position_of(spot)) == Int(
          not is_on_first_edges(spot, @atlas.polygons[shape], index)
            and @outline(shape).is_due_at(spot, direction)
        )
      }
    }
  }
}

// The shapes between one of `fronts` and the next are far from the edge.
proof fn others_are_skipped(
  outliner: Outliner,
  crossings: [EdgeCrossing],
  fronts: [Size],
  shape: Size,
  index: Size,
  done: Size,
  is_side_known: Bool,
) {
  require outliner.are_fronts(fronts, shape, index), done <= fronts.size
  require outliner.is_described_by(
    crossings,
    shape,
    index,
    if done == 0 { 0 } else { fronts[done - 1] + 1 },
    is_side_known,
  )
  claim outliner.is_described_by(
    crossings,
    shape,
    index,
    next_front(fronts, done, shape),
    is_side_known,
  )
}

proof fn plain_spot_is_carried(
  outliner: Outliner,
  shape: Size,
  index: Size,
  spot: Spot,
  direction: Hatch,
) {
  require is_plain(spot, direction, outliner.atlas.polygons), shape < outliner.atlas.polygons.size
  claim edge_at(outliner.atlas.polygons[shape], index).has_no_end_at(spot, direction)
  claim edge_at(outliner.atlas.polygons[shape], index).carries(spot)
    == is_on_edge_at(spot, outliner.atlas.polygons[shape], index)

  segments.carrying_is_being_on(edge_at(outliner.atlas.polygons[shape], index), spot, direction)
}

proof fn plain_spots_are_carried(outliner: Outliner, shape: Size, index: Size) {
  require shape < outliner.atlas.polygons.size
  claim every spot: Spot {
    every direction: Hatch {
      if is_plain(spot, direction, outliner.atlas.polygons) {
        edge_at(outliner.atlas.polygons[shape], index).carries(spot)
          == is_on_edge_at(spot, outliner.atlas.polygons[shape], index)
      }
    }
  } by {
    plain_spot_is_carried(outliner, shape, index, spot, direction)
  }
}

proof fn edges_meet_plainly(
  outliner: Outliner,
  shape: Size,
  index: Size,
  other: Size,
  spot: Spot,
  direction: Hatch,
) {
  require is_plain(spot, direction, outliner.atlas.polygons),
    shape < outliner.atlas.polygons.size,
    other < outliner.atlas.polygons.size
  require index < outliner.atlas.polygons[shape].corners.size,
    edge_at(outliner.atlas.polygons[shape], index).carries(spot)
  claim every each in 0..outliner.atlas.polygons[other].corners.size {
    edge_at(outliner.atlas.polygons[shape], index)
      .meets_plainly(edge_at(outliner.atlas.polygons[other], each), spot, direction)
  }

  edge = edge_at(outliner.atlas.polygons[shape], index)
  plain_spot_is_carried(outliner, shape, index, spot, direction)
  prove borders.runs_along(spot, outliner.atlas.polygons[other], edge.from, edge.to)
}

// An outline leaves the wedge between the walk and the ray as often as it enters it.
proof fn walk_and_ray_agree(
  polygon: Polygon,
  edge: Segment,
  hand: Hand,
  spot: Spot,
  direction: Hatch,
) {
  require every each in 0..polygon.corners.size {
    edge.meets_plainly(edge_at(polygon, each), spot, direction)
  }

  claim is_beside(polygon, edge, hand, spot)
    == spot.is_inside(polygon, direction, edge.side_on(hand, direction))

  (corners, side) = (polygon.corners, edge.side_on(hand, direction))
  indexes = range_list(0, corners.size)
  prove every i in indexes {
    (edge.has_passed(spot, edge_at(polygon, i), hand)
        != spot.has_passed(corners[i], corner_after(polygon, i), direction, side))
      == (edge.has_in_wedge(corners[i], hand, spot, direction)
        != edge.has_in_wedge(corner_after(polygon, i), hand, spot, direction))
  } by {
    segments.segment_enters_wedge(edge, edge_at(polygon, i), hand, spot, direction)
  }

  visibility.outline_changes_evenly(
    polygon,
    corner => edge.has_in_wedge(corner, hand, spot, direction),
  )
  visibility.parities_add(
    indexes,
    i => edge.has_passed(spot, edge_at(polygon, i), hand),
    i => spot.has_passed(corner_after(polygon, i - 1), corner_after(polygon, i), direction, side),
    i => edge.has_in_wedge(corner_after(polygon, i - 1), hand, spot, direction)
      != edge.has_in_wedge(corner_after(polygon, i), hand, spot, direction),
  )
}

// The sweep draws all that's due. With every shape in front, it draws nothing else.
proof fn sweep_decides(
  outliner: Outliner,
  crossings: [EdgeCrossing],
  shape: Size,
  index: Size,
  depth: Size,
  is_side_known: Bool,
  spot: Spot,
  direction: Hatch,
) {
  require outliner.is_described_by(crossings, shape, index, depth, is_side_known),
    index < outliner.atlas.polygons[shape].corners.size

  spec edge = edge_at(outliner.atlas.polygons[shape], index)

  require is_plain(spot, direction, outliner.atlas.polygons), edge.carries(spot)

  spec is_drawn =
    edge_sweep.is_drawn_at(crossings, shape, outliner.is_outlined, edge.position_of(spot))
  spec is_due = not is_on_first_edges(spot, outliner.atlas.polygons[shape], index)
    and outliner.outline(shape).is_due_at(spot, direction)
  claim if is_due { is_drawn }
  claim if is_drawn and depth == shape { is_due }

  (polygon, position) = (outliner.atlas.polygons[shape], edge.position_of(spot))
  earlier_passes_are_on_first_edges(outliner, shape, index, spot, direction)
  prove every other in 0..=shape {
    every hand: Hand {
      is_beside(outliner.atlas.polygons[other], edge, hand, spot)
        == spot.is_inside(outliner.atlas.polygons[other], direction, edge.side_on(hand, direction))
    }
  } by {
    edges_meet_plainly(outliner, shape, index, other, spot, direction)
    walk_and_ray_agree(outliner.atlas.polygons[other], edge, hand, spot, direction)
  }

  before: Hand = if edge.side_on(:left, direction) == :before { :left } else { :right }
  if is_side_known {
    rules_agree(outliner.outline(shape), crossings, shape, depth, position, before, spot, direction)
  } else {
    either_side_will_do(outliner.outline(shape), crossings, shape, depth, position, spot, direction)
  }
}

proof fn rules_agree(
  outline: Outline,
  crossings: [EdgeCrossing],
  shape: Size,
  depth: Size,
  position: i128,
  before: Hand,
  spot: Spot,
  direction: Hatch,
) {
  require outline.shape == shape, depth <= shape
  require every other: Size {
    is_inside(crossings, before, other, position)
      == ((other == shape or other < depth)
        and spot.is_inside(outline.polygons[other], direction, :before))
  }

  require every other: Size {
    is_inside(crossings, segments.opposite(before), other, position)
      == ((other == shape or other < depth)
        and spot.is_inside(outline.polygons[other], direction, :after))
  }

  spec is_drawn = edge_sweep.is_drawn_at(crossings, shape, outline.is_outlined, position)
  spec is_due = earlier_passes_at(crossings, position) == 0 and outline.is_due_at(spot, direction)
  claim if is_due { is_drawn }
  claim if is_drawn and depth == shape { is_due }

  prove segments.opposite(segments.opposite(before)) == before
  prove every hand: Hand { hand == before or hand == segments.opposite(before) }
}

// If the shapes in front are the same on both sides, it doesn't matter which one the shape is on.
proof fn either_side_will_do(
  outline: Outline,
  crossings: [EdgeCrossing],
  shape: Size,
  depth: Size,
  position: i128,
  spot: Spot,
  direction: Hatch,
) {
  require outline.shape == shape, depth <= shape

  spec own = outline.polygons[shape]

  require is_inside(crossings, :left, shape, position)
    == (spot.is_inside(own, direction, :before) != spot.is_inside(own, direction, :after))
  require not is_inside(crossings, :right, shape, position)
  require every other in 0..depth {
    spot.is_inside(outline.polygons[other], direction, :before)
      == spot.is_inside(outline.polygons[other], direction, :after)
  }

  require every hand: Hand {
    every other: Size {
      other == shape
        or is_inside(crossings, hand, other, position)
          == (other < depth and spot.is_inside(outline.polygons[other], direction, :before))
    }
  }

  spec is_drawn = edge_sweep.is_drawn_at(crossings, shape, outline.is_outlined, position)
  spec is_due = earlier_passes_at(crossings, position) == 0 and outline.is_due_at(spot, direction)
  claim if is_due { is_drawn }
  claim if is_drawn and depth == shape { is_due }
}

proof fn apart_shape_is_far(outliner: Outliner, shape: Size, edge: Segment, area: Hull) {
  require shape < outliner.atlas.polygons.size, area.holds(edge.from), area.holds(edge.to)
  require are_apart(area, outliner.atlas.stretches[shape].hull, :at_a_point)
  claim is_far(outliner.atlas.polygons[shape], edge)

  stretches.apart_polygon_is_far(
    outliner.atlas.stretches[shape],
    outliner.atlas.tours[shape],
    edge,
    area,
  )
}

proof fn fronts_serve_edge(
  outliner: Outliner,
  fronts: [Size],
  shape: Size,
  index: Size,
  area: Hull,
) {
  require outliner.atlas.are_fronts(fronts, shape, area, :at_a_point)

  spec edge = edge_at(outliner.atlas.polygons[shape], index)

  require area.holds(edge.from), area.holds(edge.to)

  claim outliner.are_fronts(fronts, shape, index)

  prove every other in 0..shape {
    if not fronts.has(other) { is_far(outliner.atlas.polygons[other], edge) }
  } by {
    apart_shape_is_far(outliner, other, edge, area)
  }
}

proof fn passes_describe_shape(
  outliner: Outliner,
  before: [EdgeCrossing],
  after: [EdgeCrossing],
  passes: [Leg],
  shape: Size,
  index: Size,
) {
  require outliner.are_passes(passes, shape, index)

  spec edge = edge_at(outliner.atlas.polygons[shape], index)

  require every crossing in before { crossing.change is not :border(_, _) }
  require every spot: Spot {
    if edge.carries(spot) {
      earlier_passes_at(before, edge.position_of(spot)) == legs_along(passes, index, edge, spot)
    }
  }

  require has_passes_added(before, after, edge, shape, passes)

  claim outliner.is_described_by(after, shape, index, 0, false)

  prove every spot: Spot {
    if edge.carries(spot) {
      is_on_one_side(outliner.atlas.polygons[shape], edge, spot)
        == (passes.count(leg => edge.is_retraced_by(leg.segment, spot)) % 2 == 1)
    }
  } by {
    stretches.passes_decide_sides(outliner.atlas.polygons[shape], edge, spot)
  }
}

proof fn one_more_front(
  outliner: Outliner,
  before: [EdgeCrossing],
  after: [EdgeCrossing],
  legs: [Leg],
  shape: Size,
  index: Size,
  front: Size,
  is_side_known: Bool,
) {
  require outliner.is_described_by(before, shape, index, front, is_side_known), front < shape

  spec edge = edge_at(outliner.atlas.polygons[shape], index)
  spec polygon = outliner.atlas.tours[front]

  require has_borders_added(before, after, edge, front, legs)
  require every spot: Spot {
    if edge.carries(spot) {
      (every hand: Hand {
        (legs_passed(legs, edge, hand, spot) % 2 == 1) == is_beside(polygon, edge, hand, spot)
      })
        and (is_side_known
          or stretches.edges_along(
            polygon,
            0,
            polygon.corners.size,
            polygon.corners.size,
            edge,
            spot,
          ) == 0)
    }
  }

  claim outliner.is_described_by(after, shape, index, front + 1, is_side_known)

  prove every spot: Spot {
    if edge.carries(spot) and not is_side_known { not is_on_one_side(polygon, edge, spot) }
  } by {
    prove times_along(polygon, edge, spot) == 0
    stretches.passes_decide_sides(polygon, edge, spot)
  }
}

proof fn retraced_edge_is_not_due(outliner: Outliner, passes: [Leg], shape: Size, index: Size) {
  require outliner.are_passes(passes, shape, index),
    index < outliner.atlas.polygons[shape].corners.size

  spec polygon = outliner.atlas.polygons[shape]
  spec edge = edge_at(polygon, index)

  require every spot: Spot {
    if edge.carries(spot) { legs_along(passes, index, edge, spot) > 0 }
  }

  claim outliner.are_due([], shape, index)

  prove every spot: Spot {
    every direction: Hatch {
      if is_plain(spot, direction, outliner.atlas.polygons) and edge.carries(spot) {
        is_on_first_edges(spot, polygon, index)
      }
    }
  } by {
    earlier_passes_are_on_first_edges(outliner, shape, index, spot, direction)
  }
}

proof fn earlier_passes_are_on_first_edges(
  outliner: Outliner,
  shape: Size,
  index: Size,
  spot: Spot,
  direction: Hatch,
) {
  require is_plain(spot, direction, outliner.atlas.polygons), shape < outliner.atlas.polygons.size

  spec polygon = outliner.atlas.polygons[shape]
  spec edge = edge_at(polygon, index)

  require index < polygon.corners.size, edge.carries(spot)

  claim (stretches.edges_along(polygon, 0, polygon.corners.size, index, edge, spot) == 0)
    == not is_on_first_edges(spot, polygon, index)

  edges_meet_plainly(outliner, shape, index, shape, spot, direction)
  prove every each in 0..polygon.corners.size {
    edge.is_retraced_by(edge_at(polygon, each), spot) == is_on_edge_at(spot, polygon, each)
  }
}

proof fn hidden_edge_is_not_due(
  outliner: Outliner,
  crossings: [EdgeCrossing],
  shape: Size,
  index: Size,
  depth: Size,
  is_side_known: Bool,
) {
  require outliner.is_described_by(crossings, shape, index, depth, is_side_known),
    index < outliner.atlas.polygons[shape].corners.size
  require every position in 0..segments.end_position {
    not edge_sweep.is_drawn_at(crossings, shape, outliner.is_outlined, position)
  }

  claim outliner.are_due([], shape, index)

  prove every spot: Spot {
    every direction: Hatch {
      if is_plain(spot, direction, outliner.atlas.polygons)
          and edge_at(outliner.atlas.polygons[shape], index).carries(spot) {
        is_on_first_edges(spot, outliner.atlas.polygons[shape], index)
          or not outliner.outline(shape).is_due_at(spot, direction)
      }
    }
  } by {
    sweep_decides(outliner, crossings, shape, index, depth, is_side_known, spot, direction)
  }
}

proof fn swept_edge_is_due(
  outliner: Outliner,
  crossings: [EdgeCrossing],
  spans: [Span],
  shape: Size,
  index: Size,
  is_side_known: Bool,
) {
  require outliner.is_described_by(crossings, shape, index, shape, is_side_known),
    index < outliner.atlas.polygons[shape].corners.size
  require every position in 0..segments.end_position {
    times_held(spans, position)
      == Int(edge_sweep.is_drawn_at(crossings, shape, outliner.is_outlined, position))
  }

  claim outliner.are_due(spans, shape, index)

  edge = edge_at(outliner.atlas.polygons[shape], index)
  prove every spot: Spot {
    every direction: Hatch {
      if is_plain(spot, direction, outliner.atlas.polygons) and edge.carries(spot) {
        edge_sweep.is_drawn_at(crossings, shape, outliner.is_outlined, edge.position_of(spot))
          == (not is_on_first_edges(spot, outliner.atlas.polygons[shape], index)
            and outliner.outline(shape).is_due_at(spot, direction))
      }
    }
  } by {
    sweep_decides(outliner, crossings, shape, index, shape, is_side_known, spot, direction)
  }
}

// Off its outline, a shape is on both sides of a spot or on neither.
proof fn due_spots_are_on_edges(outline: Outline) {
  spec polygon = outline.polygons[outline.shape]
  claim every spot: Spot {
    every direction: Hatch {
      if outline.is_due_at(spot, direction) {
        is_on_first_edges(spot, polygon, polygon.corners.size)
      }
    }
  } by {
    if not spot.is_on_outline(polygon) {
      visibility.any_ray_will_do(polygon, spot, direction, :before, direction, :after)
    }
  }
}
