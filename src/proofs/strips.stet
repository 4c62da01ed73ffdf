// Why a strip's edges tell as much as the whole drawing does.
part of strips

proof fn outline_has_one_shape(polygon: Polygon, shape: Size, hatch: Hatch) {
  claim every other: Size {
    outline(polygon, shape, hatch).filter(edge => edge.shape == other)
      == if other == shape { outline(polygon, shape, hatch) } else { [] }
  }
}

proof fn filtering_cuts(strip: Strip, edges: [Edge], region: Region) {
  require strip.shape == region.shape, strip.hatch == region.hatch
  require strip.edges == edges.filter(edge => strip.is_entered_by(edge))
  require every shape: Size {
    edges.filter(edge => edge.shape == shape) == edges_in(region, shape)
  }

  claim strip.is_cut_from(region)

  prove every shape: Size {
    strip.edges.filter(edge => edge.shape == shape)
      == edges_in(region, shape).filter(edge => strip.is_entered_by(edge))
  } by {
    filters_commute(edges, edge => strip.is_entered_by(edge), edge => edge.shape == shape)
  }
}

pub proof fn filters_commute(edges: [Edge], f: fn(Edge) -> Bool, g: fn(Edge) -> Bool) {
  claim edges.filter(f).filter(g) == edges.filter(g).filter(f)
}

// A spot that's inside a shape is between its lowest and highest corners, so its line has a strip.
proof fn lines_cover(strips: [Strip], region: Region, first_line: Int) {
  require every corner in region.polygons[region.shape].corners {
    (first_line - 1) * region.hatch.pitch
      < level_of(corner, region.hatch)
      <= (first_line + strips.size) * region.hatch.pitch
  }

  require every index, strip in strips {
    strip.is_cut_from(region) and strip.level == (first_line + index) * region.hatch.pitch
  }

  claim cover(strips, region)

  hatch = region.hatch
  prove every spot: Spot {
    if spot.is_on_a_line(hatch) and region.shows(spot, :after) {
      any strip in strips { spot.is_at(strip.level, hatch) }
    }
  } by {
    prove (first_line - 1) * hatch.pitch
      < spot.whole_level(hatch)
      < (first_line + strips.size) * hatch.pitch
    line = spot.whole_level(hatch).floor_div(hatch.pitch)
    prove spot.is_at(strips[line - first_line].level, hatch)
  }
}

// Among a shape's edges, those that pass a test can be counted around its outline instead, if
// they all enter the strip.
pub proof fn count_around_outline(
  strip: Strip,
  region: Region,
  shape: Size,
  test: fn(Edge) -> Bool,
) {
  require strip.is_cut_from(region)
  require every edge in edges_in(region, shape) {
    if test(edge) { strip.is_entered_by(edge) }
  }

  claim strip.edges.count(edge => edge.shape == shape and test(edge))
    == edges_in(region, shape).count(test)

  prove strip.edges.count(edge => edge.shape == shape and test(edge))
    == strip.edges.filter(edge => edge.shape == shape).count(test)
}

proof fn edges_decide_one_shape(strip: Strip, region: Region, shape: Size, spot: Spot, side: Side) {
  require strip.is_cut_from(region), strip.holds(spot)
  claim strip.encloses(shape, spot, side)
    == (shape <= region.shape and spot.is_inside(region.polygons[shape], region.hatch, side))

  hatch = region.hatch
  count_around_outline(
    strip,
    region,
    shape,
    edge => spot.has_passed(edge.low, edge.high, hatch, side),
  )
  if shape <= region.shape {
    polygon = region.polygons[shape]
    prove outline(polygon, shape, hatch)
        .count(edge => spot.has_passed(edge.low, edge.high, hatch, side))
      == range_list(0, polygon.corners.size).count(index => {
        spot.has_passed(polygon.corners[index], corner_after(polygon, index), hatch, side)
      })
  }
}

proof fn stroke_is_carried(strip: Strip, crossings: [LineCrossing], stroke: Stroke) {
  require strip.crosses(strip.edges, crossings), line_sweep.ends_at(stroke, crossings)
  require stroke.from.position < stroke.to.position
  claim strip.carries(stroke)

  hatch.positions_keep_order(strip.hatch, stroke.from.point, stroke.to.point)
}

// The sweep knows only positions. This is the one that stands for a spot: that of the last crossing
// that the spot has reached.
spec fn last_reached(crossings: [LineCrossing], spot: Spot, hatch: Hatch) -> i128 {
  claim result == i128.min_value() or any crossing in crossings {
    crossing.at.position == result and not spot.is_before(spot_at(crossing.at.point), hatch)
  }

  claim every crossing in crossings {
    crossing.at.position <= result or spot.is_before(spot_at(crossing.at.point), hatch)
  }

  last = crossings.last() else return i128.min_value()
  earlier = last_reached(crossings[..crossings.size - 1], spot, hatch)
  if spot.is_before(spot_at(last.at.point), hatch) {
    earlier
  } else {
    max(earlier, last.at.position)
  }
}

proof fn position_stands_for_spot(
  strip: Strip,
  crossings: [LineCrossing],
  spot: Spot,
  place: LinePlace,
) {
  require every crossing in crossings { strip.has_place(crossing.at) }
  require any crossing in crossings { crossing.at == place }
  claim (last_reached(crossings, spot, strip.hatch) < place.position)
    == spot.is_before(spot_at(place.point), strip.hatch)

  prove strip.has_place(place)
  prove i128.min_value() < place.position
  prove every reached in crossings {
    if not spot.is_before(spot_at(reached.at.point), strip.hatch)
        and spot.is_before(spot_at(place.point), strip.hatch) {
      reached.at.position < place.position
    }
  } by {
    order_is_transitive(spot_at(reached.at.point), spot, spot_at(place.point), strip.hatch)
    hatch.positions_keep_order(strip.hatch, reached.at.point, place.point)
  }
}

proof fn order_is_transitive(a: Spot, b: Spot, c: Spot, hatch: Hatch) {
  require not b.is_before(a, hatch), b.is_before(c, hatch)
  claim a.is_before(c, hatch)
}

// A spot on a line has passed an edge just when it has reached the edge's crossing.
proof fn passing_is_reaching(edge: Edge, crossing: Spot, spot: Spot, level: Int, hatch: Hatch) {
  require level_of(edge.low, hatch) <= level < level_of(edge.high, hatch)
  require crossing.is_at(level, hatch), crossing.offset_from(edge.low, edge.high) == 0
  require spot.is_at(level, hatch)
  claim spot.has_passed(edge.low, edge.high, hatch, :after) == not spot.is_before(crossing, hatch)

  rise = level_of(edge.high, hatch) - level_of(edge.low, hatch)
  lead = crossing.scaled_advance(hatch) * spot.w - spot.scaled_advance(hatch) * crossing.w
  length_squared = hatch.across * hatch.across + hatch.up * hatch.up
  offset = spot.offset_from(edge.low, edge.high)
  prove offset * (crossing.w * length_squared) == rise * lead
  prove crossing.w * length_squared > 0
}

proof fn crossings_decide_one_shape(
  strip: Strip,
  crossings: [LineCrossing],
  spot: Spot,
  shape: Size,
) {
  require strip.crosses(strip.edges, crossings), spot.is_at(strip.level, strip.hatch)
  require every edge in strip.edges {
    level_of(edge.low, strip.hatch) <= level_of(edge.high, strip.hatch)
  }

  claim line_sweep.is_inside(crossings, shape, last_reached(crossings, spot, strip.hatch))
    == strip.encloses(shape, spot, :after)

  hatch = strip.hatch
  position = last_reached(crossings, spot, hatch)
  edges = strip.edges.filter(edge => edge.rises_past(strip.level, hatch))
  prove every index, edge in edges {
    (crossings[index].at.position <= position)
      == spot.has_passed(edge.low, edge.high, hatch, :after)
  } by {
    position_stands_for_spot(strip, crossings, spot, crossings[index].at)
    passing_is_reaching(edge, spot_at(crossings[index].at.point), spot, strip.level, hatch)
  }

  prove edges.count(
    edge => edge.shape == shape and spot.has_passed(edge.low, edge.high, hatch, :after)
  )
    == strip.edges.count(
      edge => edge.shape == shape and spot.has_passed(edge.low, edge.high, hatch, :after)
    )
}

pub proof fn edges_rise(strip: Strip, region: Region) {
  require strip.is_cut_from(region)
  claim every edge in strip.edges {
    level_of(edge.low, strip.hatch) <= level_of(edge.high, strip.hatch)
      and strip.is_entered_by(edge)
  } by {
    prove edges_in(region, edge.shape).has(edge)
  }
}

// An outline is closed, so a line crosses it an even number of times.
proof fn line_leaves_shape(strip: Strip, region: Region, crossings: [LineCrossing]) {
  require strip.is_cut_from(region), strip.crosses(strip.edges, crossings)
  claim crossings.count(crossing => crossing.shape == strip.shape) % 2 == 0

  (hatch, polygon) = (strip.hatch, region.polygons[strip.shape])
  count_around_outline(strip, region, strip.shape, edge => edge.rises_past(strip.level, hatch))
  visibility.outline_changes_evenly(polygon, corner => level_of(corner, hatch) <= strip.level)
  prove outline(polygon, strip.shape, hatch).count(edge => edge.rises_past(strip.level, hatch)) % 2
    == 0
  prove crossings.count(crossing => crossing.shape == strip.shape)
    == strip.edges
      .filter(edge => edge.rises_past(strip.level, hatch))
      .count(edge => edge.shape == strip.shape)
}

proof fn separate_strokes_cover_once(strokes: [Stroke], position: i128) {
  require line_sweep.are_separate(strokes)
  decreases strokes.size
  claim strokes.count(stroke => stroke.from.position <= position < stroke.to.position)
    == Int(line_sweep.is_inked(strokes, position))
  claim every stroke in strokes { stroke.to.position <= strokes[strokes.size - 1].to.position }

  if strokes.size > 0 {
    separate_strokes_cover_once(strokes[..strokes.size - 1], position)
  }
}

proof fn sweep_fills_line(
  strip: Strip,
  region: Region,
  crossings: [LineCrossing],
  strokes: [Stroke],
  spot: Spot,
) {
  require strip.is_cut_from(region),
    strip.crosses(strip.edges, crossings),
    line_sweep.are_separate(strokes)
  require every stroke in strokes {
    line_sweep.ends_at(stroke, crossings) and strip.carries(stroke)
  }

  require every position: i128 {
    line_sweep.is_inked(strokes, position)
      == (line_sweep.is_visible(crossings, strip.shape, position)
        and any crossing in crossings { position < crossing.at.position })
  }

  claim times_covered(strokes, spot, strip.hatch)
    == Int(spot.is_at(strip.level, strip.hatch) and region.shows(spot, :after))

  hatch = strip.hatch
  if spot.is_at(strip.level, hatch) {
    position = last_reached(crossings, spot, hatch)
    prove spot.whole_level(hatch) == strip.level
    prove every stroke in strokes {
      spot.is_on_stroke(stroke.from.point, stroke.to.point, hatch)
        == (stroke.from.position <= position < stroke.to.position)
    } by {
      position_stands_for_spot(strip, crossings, spot, stroke.from)
      position_stands_for_spot(strip, crossings, spot, stroke.to)  // Both ends are crossings.
    }

    separate_strokes_cover_once(strokes, position)
    prove times_covered(strokes, spot, hatch) == Int(line_sweep.is_inked(strokes, position))
    edges_rise(strip, region)
    prove every shape: Size {
      line_sweep.is_inside(crossings, shape, position) == strip.encloses(shape, spot, :after)
    } by {
      crossings_decide_one_shape(strip, crossings, spot, shape)
    }

    edges_decide_what_shows(strip, region, spot, :after)
    prove line_sweep.is_visible(crossings, strip.shape, position) == region.shows(spot, :after)
    line_leaves_shape(strip, region, crossings)
    prove if line_sweep.is_inside(crossings, strip.shape, position) {
      any crossing in crossings { position < crossing.at.position }
    }
  } else {
    prove every stroke in strokes {
      not spot.is_on_stroke(stroke.from.point, stroke.to.point, hatch)
    }
  }
}

// Each corner inside a strip has two edges there. So of any set of such corners, an even number of
// a shape's edges have just one end in the set.
pub proof fn corners_pair_up(
  strip: Strip,
  region: Region,
  shape: Size,
  is_marked: fn(Point) -> Bool,
) {
  require strip.is_cut_from(region)
  require every corner: Point {
    if is_marked(corner) {
      strip.level < level_of(corner, strip.hatch) < strip.level + strip.hatch.pitch
    }
  }

  claim strip.edges.count(
    edge => edge.shape == shape and is_marked(edge.low) != is_marked(edge.high)
  ) % 2 == 0

  prove every edge in edges_in(region, shape) {
    level_of(edge.low, strip.hatch) <= level_of(edge.high, strip.hatch)
  }

  count_around_outline(strip, region, shape, edge => is_marked(edge.low) != is_marked(edge.high))
  if shape <= region.shape {
    polygon = region.polygons[shape]
    visibility.outline_changes_evenly(polygon, is_marked)
    prove outline(polygon, shape, strip.hatch)
        .count(edge => is_marked(edge.low) != is_marked(edge.high))
      == range_list(0, polygon.corners.size).count(
        index => is_marked(polygon.corners[index]) != is_marked(corner_after(polygon, index))
      )
  }
}
