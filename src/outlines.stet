// Finds the pieces of a shape's outline that are drawn.
import ./atlas { Atlas }
import ./borders { Outline, is_plain }
import ./outline_edges { OutlineEdge, Piece, is_on_first_edges, times_covered }
import ./tracks { Tracks }
import ./hatch { Hatch }
import ./stretches
import ./visibility { Spot }

// The shapes in front are found for this many edges at a time, since few of a long outline's are
// near any one part of it.
const batch = 256

// What an outline depends on: where the drawing's shapes are, and which of them are outlined.
pub data Outliner { atlas: read Atlas, is_outlined: [Bool] }
  where atlas.polygons.size == is_outlined.size

// The pieces go once over each plain spot of the outline's first edges where it's due, and over no
// other.
spec fn draw_first_edges(pieces: [Piece], outline: Outline, count: Int) -> Bool {
  every spot: Spot {
    every direction: Hatch {
      if is_plain(spot, direction, outline.polygons) {
        times_covered(pieces, spot) == Int(
          is_on_first_edges(spot, outline.polygons[outline.shape], count)
            and outline.is_due_at(spot, direction)
        )
      }
    }
  }
}

// Returns a shape's drawn pieces in the order of its points, or none as soon as there are more than
// `room` of them.
pub fn Outliner.pieces(self, shape: Size, room: Size) -> List<Piece>? {
  require shape < @atlas.polygons.size, @is_outlined[shape]

  spec outline = Outline { polygons: @atlas.polygons, is_outlined: @is_outlined, shape }
  claim if result is some(pieces) { pieces.size <= room }
  claim if result is some(pieces) {
    every spot: Spot {
      every direction: Hatch {
        if is_plain(spot, direction, @atlas.polygons) {
          times_covered(pieces, spot) == Int(outline.is_due_at(spot, direction))
        }
      }
    }
  }

  polygon = @atlas.polygons[shape]
  tracks = Tracks.of(polygon)
  var pieces = List<Piece>(), first = 0
  while first < polygon.corners.size {
    invariant draw_first_edges(pieces, outline, first)

    // Unlike a fill, an outline can be changed by a shape that only touches it along a line.
    end = min(first + batch, polygon.corners.size)
    area = stretches.hull_of(polygon, first, end)
    fronts = @atlas.fronts_near(shape, area, :at_a_point)
    for index in first..end {
      invariant draw_first_edges(pieces, outline, index)

      edge = OutlineEdge.of(@atlas, @is_outlined, shape, index) else continue
      proof outline_edges.fronts_serve_edge(edge, fronts, area)
      pieces.append(edge.pieces(fronts, tracks))
      if pieces.size > room { return none }
    }

    first = end
  }

  proof due_spots_are_on_edges(outline)
  pieces
}

// Off its outline, a shape is on both sides of a spot or on neither.
proof fn due_spots_are_on_edges(outline: Outline) {
  spec polygon = outline.polygons[outline.shape]
  claim every spot: Spot {
    every direction: Hatch {
      if outline.is_due_at(spot, direction) {
        is_on_first_edges(spot, polygon, polygon.corners.size)
      }
    }
  } by {
    if not spot.is_on_outline(polygon) {
      visibility.any_ray_will_do(polygon, spot, direction, :before, direction, :after)
    }
  }
}
