// Says which parts of an outline are to be drawn, straight from the polygons. As in
// visibility.stet, nothing here is run, and it calls none of the code that it judges.
import ./geometry { Point, Polygon, WidePoint }
import ./hatch { Hatch }
import ./visibility { Region, Spot, corner_after, level_of }

pub spec fn is_in_line(a: Point, b: Point, c: Point) -> Bool {
  (b.x - a.x) * (c.y - a.y) == (b.y - a.y) * (c.x - a.x)
}

// The ray through the spot meets none of the polygon's corners. An outline has no hatch of its own,
// so here a Hatch only gives the ray its direction, and any will do.
pub spec fn misses_corners(spot: Spot, direction: Hatch, polygon: Polygon) -> Bool {
  every corner in polygon.corners { not spot.is_at(level_of(corner, direction), direction) }
}

// Each of the polygon's edges that goes through the spot is in line with `a` and `b`.
pub spec fn runs_along(spot: Spot, polygon: Polygon, a: Point, b: Point) -> Bool {
  every index, corner in polygon.corners {
    next = corner_after(polygon, index)
    if spot.is_on_edge(corner, next) { is_in_line(a, b, corner) and is_in_line(a, b, next) }
  }
}

// No edges cross at the spot, and the ray through it meets no corner. So if it's on an edge, then
// just before it and just after it are that edge's two sides. Any ray that isn't parallel to an
// edge leaves out only finitely many of its points.
pub spec fn is_plain(spot: Spot, direction: Hatch, polygons: [Polygon]) -> Bool {
  opaque

  every polygon in polygons {
    misses_corners(spot, direction, polygon) and every index, corner in polygon.corners {
      next = corner_after(polygon, index)
      if spot.is_on_edge(corner, next) {
        every other in polygons { runs_along(spot, other, corner, next) }
      }
    }
  }
}

// The shape lies on just one side of the spot, and shows on that side.
pub spec fn is_on_border(spot: Spot, direction: Hatch, polygons: [Polygon], shape: Int) -> Bool {
  if not 0 <= shape < polygons.size { return false }
  region = Region { polygons, shape, hatch: direction }
  spot.is_inside(polygons[shape], direction, :before)
      != spot.is_inside(polygons[shape], direction, :after)
    and (region.shows(spot, :before) or region.shows(spot, :after))
}

// The outline of `polygons[shape]`. Earlier polygons are in front.
pub spec data Outline { polygons: List<Polygon>, is_outlined: List<Bool>, shape: Int }
  where 0 <= shape < polygons.size and polygons.size == is_outlined.size

// The spot is on the shape's border, and on that of no outlined shape in front.
pub spec fn Outline.is_due_at(self, spot: Spot, direction: Hatch) -> Bool {
  opaque

  is_on_border(spot, direction, @polygons, @shape) and every front in 0..@shape {
    not (@is_outlined[front] and is_on_border(spot, direction, @polygons, front))
  }
}

// The move from one spot to another, multiplied by both of their `w`s.
pub spec data Move { x: Int, y: Int }

pub spec fn move_between(a: Spot, b: Spot) -> Move {
  Move { x: b.x * a.w - a.x * b.w, y: b.y * a.w - a.y * b.w }
}

pub spec fn Move.dot(self, other: Move) -> Int { @x * other.x + @y * other.y }
pub spec fn Move.cross(self, other: Move) -> Int { @x * other.y - @y * other.x }

pub spec fn wide_spot(point: WidePoint) -> Spot {
  Spot { x: point.x, y: point.y, w: point.denominator }
}

// A step of the pen has its start and not its end, so steps that meet don't overlap.
pub spec fn is_on_step(spot: Spot, from: WidePoint, to: WidePoint) -> Bool {
  opaque

  (a, b) = (wide_spot(from), wide_spot(to))
  step = move_between(a, b)
  step.cross(move_between(a, spot)) == 0
    and step.dot(move_between(a, spot)) >= 0
    and step.dot(move_between(b, spot)) < 0
}

// How many of the steps between these points go over a spot.
pub spec fn times_traced(trace: [WidePoint], spot: Spot) -> Int {
  decreases trace.size

  if trace.size < 2 { return 0 }
  times_traced(trace[..trace.size - 1], spot)
    + Int(is_on_step(spot, trace[trace.size - 2], trace[trace.size - 1]))
}

// The traces go once over each plain spot where the outline is due, and over no other.
pub spec fn Outline.is_drawn_by(self, traces: [List<WidePoint>]) -> Bool {
  every spot: Spot {
    every direction: Hatch {
      if is_plain(spot, direction, @polygons) {
        traces.sum(trace => times_traced(trace, spot)) == Int(@is_due_at(spot, direction))
      }
    }
  }
}
