// Cuts a shape into strips, one for each hatch line, so that work on a line or on a link only looks
// at the edges that are near it.
part proofs/strips

import ./geometry { Point, Polygon }
import ./hatch { Hatch, Level, max_level }
import ./line_sweep { LineCrossing, LinePlace, Stroke }
import ./visibility { Region, Side, Spot, corner_after, level_of, spot_at }

// A side of a shape. The level of `low` isn't above that of `high`.
pub data Edge { low: Point, high: Point, shape: Size }

// The band from the hatch line at `level` up to the next line. Its edges are those of `shape`, and
// of the shapes in front, that pass between the two lines.
pub data Strip { shape: Size, hatch: Hatch, level: Level, edges: List<Edge> }

// Whether a spot is on the strip's lower line, or between that and the upper one.
pub spec fn Strip.holds(self, spot: Spot) -> Bool {
  @level <= spot.whole_level(@hatch) < @level + @hatch.pitch
}

pub spec fn Strip.is_entered_by(self, edge: Edge) -> Bool {
  level_of(edge.low, @hatch) < @level + @hatch.pitch and @level < level_of(edge.high, @hatch)
}

pub spec fn edge_between(a: Point, b: Point, shape: Size, hatch: Hatch) -> Edge {
  if level_of(a, hatch) <= level_of(b, hatch) {
    Edge { low: a, high: b, shape }
  } else {
    Edge { low: b, high: a, shape }
  }
}

pub spec fn outline(polygon: Polygon, shape: Size, hatch: Hatch) -> [Edge] {
  range_list(0, polygon.corners.size).map(index => {
    edge_between(polygon.corners[index], corner_after(polygon, index), shape, hatch)
  })
}

// A shape's edges, if it's the region's own or is in front of that. No others change what shows.
pub spec fn edges_in(region: Region, shape: Size) -> [Edge] {
  if shape <= region.shape { outline(region.polygons[shape], shape, region.hatch) } else { [] }
}

// The strip has each of those edges that enters it, and no others.
pub spec fn Strip.is_cut_from(self, region: Region) -> Bool {
  @shape == region.shape and @hatch == region.hatch and every shape: Size {
    @edges.filter(edge => edge.shape == shape)
      == edges_in(region, shape).filter(edge => @is_entered_by(edge))
  }
}

// The strips follow one another, and there's one for every hatch line on which the region shows.
pub spec fn cover(strips: [Strip], region: Region) -> Bool {
  pitch = region.hatch.pitch
  (every strip in strips { strip.is_cut_from(region) and strip.level % pitch == 0 })
    and (every index, strip in strips { strip.level == strips[0].level + index * pitch })
    and every spot: Spot {
      if spot.is_on_a_line(region.hatch) and region.shows(spot, :after) {
        any strip in strips { spot.is_at(strip.level, region.hatch) }
      }
    }
}

// Returns the strips of `polygons[shape]`, from the lowest level up. Earlier polygons are in front.
pub fn of_shape(polygons: [Polygon], shape: Size, hatch: Hatch) -> List<Strip> {
  require shape < polygons.size
  claim cover(result, Region { polygons, shape, hatch })

  spec region = Region { polygons, shape, hatch }
  (first_line, end_line) = lines_spanned(polygons[shape], hatch)
  edges = edges_up_to(polygons, shape, hatch)
  var strips = List.filled_by(end_line - first_line, index => {
    Strip { shape, hatch, level: (first_line + index) * hatch.pitch, edges: [] }
  })

  for done, edge in edges {
    invariant every index, strip in strips {
      strip.shape == shape
        and strip.hatch == hatch
        and strip.level == (first_line + index) * hatch.pitch
        and strip.edges == edges[..done].filter(each => strip.is_entered_by(each))
    }

    (first, end) = lines_passed(edge, hatch)
    for line in max(first, first_line)..min(end, end_line) {
      strips[line - first_line].edges.push(edge)
    }

    prove every index, strip in strips {
      strip.is_entered_by(edge) == (first <= first_line + index < end)
    }
  }

  prove every strip in strips { strip.is_cut_from(region) } by {
    filtering_cuts(strip, edges, region)
  }

  proof lines_cover(strips, region, first_line)
  strips
}

// Returns the range of hatch lines that a polygon spans. It has a line through the lowest corner,
// but not one through the highest.
pub fn lines_spanned(polygon: Polygon, hatch: Hatch) -> (Int, Int) {
  claim result.0 <= result.1
  claim -max_level <= result.0 * hatch.pitch and (result.1 - 1) * hatch.pitch <= max_level
  claim every corner in polygon.corners {
    (result.0 - 1) * hatch.pitch < level_of(corner, hatch) <= result.1 * hatch.pitch
  }

  levels = polygon.corners.map(corner => hatch.level(corner))
  lowest = levels.min() else panic("a polygon has corners")
  highest = levels.max() else panic("a polygon has corners")
  (lowest.ceil_div(hatch.pitch), highest.ceil_div(hatch.pitch))
}

// Returns the edges of `polygons[shape]`, and then those of each shape in front of it.
pub fn edges_up_to(polygons: [Polygon], shape: Size, hatch: Hatch) -> List<Edge> {
  require shape < polygons.size
  claim every other: Size {
    result.filter(edge => edge.shape == other) == edges_in(Region { polygons, shape, hatch }, other)
  }

  spec region = Region { polygons, shape, hatch }
  var edges = edges_of(polygons[shape], shape, hatch)
  proof outline_has_one_shape(polygons[shape], shape, hatch)
  for front in 0..shape {
    invariant every other: Size {
      edges.filter(edge => edge.shape == other)
        == if other < front or other == shape { edges_in(region, other) } else { [] }
    }

    proof outline_has_one_shape(polygons[front], front, hatch)
    edges.append(edges_of(polygons[front], front, hatch))
  }

  edges
}

fn edges_of(polygon: Polygon, shape: Size, hatch: Hatch) -> List<Edge> {
  claim result == outline(polygon, shape, hatch)

  corners = polygon.corners
  List.filled_by(corners.size, index => {
    a = corners[index]
    b = corners[(index + 1) % corners.size]
    if hatch.level(a) <= hatch.level(b) {
      Edge { low: a, high: b, shape }
    } else {
      Edge { low: b, high: a, shape }
    }
  })
}

// Returns the range of lines whose strips the edge passes through.
pub fn lines_passed(edge: Edge, hatch: Hatch) -> (Int, Int) {
  claim every line: Int {
    (result.0 <= line < result.1)
      == (hatch.level(edge.low) < (line + 1) * hatch.pitch
        and line * hatch.pitch < hatch.level(edge.high))
  }

  (hatch.level(edge.low).floor_div(hatch.pitch), hatch.level(edge.high).ceil_div(hatch.pitch))
}

pub spec fn Edge.rises_past(self, level: Int, hatch: Hatch) -> Bool {
  level_of(@low, hatch) <= level < level_of(@high, hatch)
}

// Whether the edge is there just above a level. Treating a line as a hair above its level settles
// every tie: a corner on the line is counted consistently, and a line that runs along a shared edge
// belongs to just one of the two shapes.
pub fn Edge.spans(self, hatch: Hatch, level: Int) -> Bool {
  claim result == @rises_past(level, hatch)

  hatch.level(@low) <= level < hatch.level(@high)
}

// Whether the strip's own edges put a spot inside a shape.
pub spec fn Strip.encloses(self, shape: Size, spot: Spot, side: Side) -> Bool {
  @edges.count(edge => edge.shape == shape and spot.has_passed(edge.low, edge.high, @hatch, side))
      % 2
    == 1
}

// Within a strip, the edges that were left out make no difference to what shows.
pub proof fn edges_decide_what_shows(strip: Strip, region: Region, spot: Spot, side: Side) {
  require strip.is_cut_from(region), strip.holds(spot)
  claim region.shows(spot, side)
    == every shape: Size { strip.encloses(shape, spot, side) == (shape == strip.shape) }

  hatch = region.hatch
  prove every shape: Size {
    strip.encloses(shape, spot, side)
      == (shape <= region.shape and spot.is_inside(region.polygons[shape], hatch, side))
  } by {
    edges_decide_one_shape(strip, region, shape, spot, side)
  }
}

// Both of a stroke's ends are on the strip's lower line, and it has some length.
pub spec fn Strip.carries(self, stroke: Stroke) -> Bool {
  (from, to) = (spot_at(stroke.from.point), spot_at(stroke.to.point))
  from.is_at(@level, @hatch) and to.is_at(@level, @hatch) and from.is_before(to, @hatch)
}

pub spec fn times_covered(strokes: [Stroke], spot: Spot, hatch: Hatch) -> Int {
  strokes.count(stroke => spot.is_on_stroke(stroke.from.point, stroke.to.point, hatch))
}

// The strokes cover each spot of the lower line once if the shape shows there, and nothing else.
pub spec fn Strip.is_filled_by(self, strokes: [Stroke]) -> Bool {
  every region: Region {
    every spot: Spot {
      if @is_cut_from(region) {
        times_covered(strokes, spot, @hatch)
          == Int(spot.is_at(@level, @hatch) and region.shows(spot, :after))
      }
    }
  }
}

// Returns the visible strokes on the strip's lower line, in the hatch's direction.
pub fn Strip.strokes(self) -> List<Stroke> {
  claim every stroke in result { @carries(stroke) }
  claim @is_filled_by(result)

  crossings = @crossings()
  strokes = line_sweep.visible_strokes(crossings, @shape)
  prove every stroke in strokes { @carries(stroke) } by {
    stroke_is_carried(self, crossings, stroke)
  }

  prove every region: Region {
    every spot: Spot {
      if @is_cut_from(region) {
        times_covered(strokes, spot, @hatch)
          == Int(spot.is_at(@level, @hatch) and region.shows(spot, :after))
      }
    }
  } by {
    sweep_fills_line(self, region, crossings, strokes, spot)
  }

  strokes
}

// The place is on the strip's lower line, and its position is that of its point.
spec fn Strip.has_place(self, place: LinePlace) -> Bool {
  spot_at(place.point).is_at(@level, @hatch) and place.position == @hatch.position(place.point)
}

// The crossings are where the edges meet the lower line, one for each edge that's there.
spec fn Strip.crosses(self, all_edges: [Edge], crossings: [LineCrossing]) -> Bool {
  edges = all_edges.filter(edge => edge.rises_past(@level, @hatch))
  crossings.size == edges.size and every index, crossing in crossings {
    crossing.shape == edges[index].shape
      and @has_place(crossing.at)
      and spot_at(crossing.at.point).offset_from(edges[index].low, edges[index].high) == 0
  }
}

fn Strip.crossings(self) -> List<LineCrossing> {
  claim @crosses(@edges, result)

  var crossings = List<LineCrossing>()
  for done, edge in @edges {
    invariant @crosses(@edges[..done], crossings)

    if not edge.spans(@hatch, @level) { continue }
    point = @hatch.point_at(edge.low, edge.high, @level)
    crossings.push(LineCrossing {
      at: LinePlace { position: @hatch.position(point), point },
      shape: edge.shape,
    })
  }

  crossings
}
