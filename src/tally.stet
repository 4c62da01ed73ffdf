// Counts a shape's strokes one line at a time. Holding all of its strips at once, as drawing it
// does, would use up the memory if its spacing was mistyped.
part proofs/tally

import ./geometry { Polygon }
import ./hatch { Hatch, max_level }
import ./strips { Edge, Strip, edges_in }
import ./line_sweep { Stroke }
import ./visibility { Region, Spot }

// The strips of a shape from `first_line` up to, but not including, `end_line`.
type Band { shape: Size, hatch: Hatch, first_line: Int, end_line: Int }
  claim @first_line <= @end_line
  claim -max_level <= @first_line * @hatch.pitch and (@end_line - 1) * @hatch.pitch <= max_level

// The region shows on none of the band's lines.
spec fn Band.is_blank(self, region: Region) -> Bool {
  every spot: Spot {
    not (@first_line * @hatch.pitch <= spot.whole_level(@hatch) < @end_line * @hatch.pitch
      and spot.is_on_a_line(@hatch)
      and region.shows(spot, :after))
  }
}

// Of the edges that enter the band, these are just the region's.
spec fn Band.has_edges_of(self, edges: [Edge], region: Region) -> Bool {
  @shape == region.shape and @hatch == region.hatch and every shape: Size {
    edges.filter(edge => edge.shape == shape).filter(edge => @is_entered_by(edge))
      == edges_in(region, shape).filter(edge => @is_entered_by(edge))
  }
}

fn Band.across(polygon: Polygon, shape: Size, hatch: Hatch) -> Band {
  (first_line, end_line) = strips.lines_spanned(polygon, hatch)
  Band { shape, hatch, first_line, end_line }
}

fn Band.is_entered_by(self, edge: Edge) -> Bool {
  @hatch.level(edge.low) < @end_line * @hatch.pitch
    and @first_line * @hatch.pitch < @hatch.level(edge.high)
}

// The edges cross the band's lines no more than this many times.
fn Band.most_crossings(self, edges: [Edge]) -> i128 {
  var total: i128 = 0
  for edge in edges {
    (first, end) = strips.lines_passed(edge, @hatch)
    (low, high) = (max(first, @first_line), min(end, @end_line))
    if low < high { total += high - low }
  }

  total
}

// Returns `room` less the number of the band's strokes, or none as soon as that runs out.
fn Band.room_left(self, edges: [Edge], room: Size) -> Size? {
  claim if result is some(left) { left <= room }
  claim every region: Region {
    if result == room and @has_edges_of(edges, region) { @is_blank(region) }
  }

  if @first_line == @end_line { return room }
  entering = edges.filter(edge => @is_entered_by(edge))
  if @first_line + 1 == @end_line {
    strip = Strip {
      shape: @shape,
      hatch: @hatch,
      level: @first_line * @hatch.pitch,
      edges: entering,
    }

    strokes = strip.strokes()
    proof empty_strip_is_blank(self, edges, strip, strokes)
    return Size.of(room - strokes.size)
  }

  // Halving saves each line a pass over the edges that are far from it.
  middle = @first_line + (@end_line - @first_line) / 2
  (lower, upper) = (Band { ..self, end_line: middle }, Band { ..self, first_line: middle })
  proof part_keeps_its_edges(self, lower, edges)
  proof part_keeps_its_edges(self, upper, edges)
  upper.room_left(entering, try lower.room_left(entering, room))
}

pub spec fn has_no_ink(region: Region) -> Bool {
  every spot: Spot {
    not (spot.is_on_a_line(region.hatch) and region.shows(spot, :after))
  }
}

pub fn has_no_strokes(polygons: [Polygon], shape: Size, hatch: Hatch) -> Bool {
  require shape < polygons.size
  claim if result { has_no_ink(Region { polygons, shape, hatch }) }

  edges = strips.edges_up_to(polygons, shape, hatch)
  band = Band.across(polygons[shape], shape, hatch)
  band.room_left(edges, 0) is not none
}

// Whether `polygons[shape]` has no more than `room` strokes.
pub fn fits_in(room: Size, polygons: [Polygon], shape: Size, hatch: Hatch) -> Bool {
  require shape < polygons.size

  // Each stroke ends at two crossings, so most shapes fit without being counted.
  edges = strips.edges_up_to(polygons, shape, hatch)
  band = Band.across(polygons[shape], shape, hatch)
  band.most_crossings(edges) <= 2 * room or band.room_left(edges, room) is not none
}
