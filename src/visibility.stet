// Says where a shape can be seen, straight from the polygons. The claims of the other modules are
// stated in these terms. Nothing here is run, and it calls none of the code that it judges.
part proofs/visibility

import ./geometry { ExactPoint, Point, Polygon }
import ./hatch { Hatch }

// The point (x / w, y / w). Its numbers can be of any size.
pub spec data Spot { x: Int, y: Int, w: Int } where w >= 1

pub spec fn spot_at(point: ExactPoint) -> Spot {
  Spot { x: point.x, y: point.y, w: point.denominator }
}

pub spec fn level_of(corner: Point, hatch: Hatch) -> Int {
  hatch.across * corner.y - hatch.up * corner.x
}

// The spot's level, as a numerator over `w`.
pub spec fn Spot.scaled_level(self, hatch: Hatch) -> Int { hatch.across * @y - hatch.up * @x }

// The spot's level, rounded down. A corner is above the spot exactly when it's above this.
pub spec fn Spot.whole_level(self, hatch: Hatch) -> Int {
  claim result * @w <= @scaled_level(hatch) < (result + 1) * @w

  @scaled_level(hatch).floor_div(@w)
}

pub spec fn Spot.is_at(self, level: Int, hatch: Hatch) -> Bool {
  @scaled_level(hatch) == level * @w
}

pub spec fn Spot.is_on_a_line(self, hatch: Hatch) -> Bool {
  @is_at(@whole_level(hatch), hatch) and @whole_level(hatch) % hatch.pitch == 0
}

// How far the spot is in the hatch's direction, as a numerator over `w`.
pub spec fn Spot.scaled_advance(self, hatch: Hatch) -> Int { hatch.across * @x + hatch.up * @y }

pub spec fn Spot.is_before(self, other: Spot, hatch: Hatch) -> Bool {
  @scaled_advance(hatch) * other.w < other.scaled_advance(hatch) * @w
}

// A stroke has the end that comes first in the hatch's direction and not the other, so strokes that
// meet don't overlap.
pub spec fn Spot.is_on_stroke(self, a: ExactPoint, b: ExactPoint, hatch: Hatch) -> Bool {
  level = @whole_level(hatch)
  @is_at(level, hatch)
    and spot_at(a).is_at(level, hatch)
    and spot_at(b).is_at(level, hatch)
    and @is_before(spot_at(a), hatch) != @is_before(spot_at(b), hatch)
}

// Positive on the left of the line from `a` to `b`, negative on its right, and 0 on it.
pub spec fn Spot.offset_from(self, a: Point, b: Point) -> Int {
  (b.x - a.x) * (@y - a.y * @w) - (b.y - a.y) * (@x - a.x * @w)
}

// The same, for the line between two spots.
pub spec fn Spot.offset_from_spots(self, a: Spot, b: Spot) -> Int {
  @x * (a.y * b.w - a.w * b.y) + @y * (a.w * b.x - a.x * b.w) + @w * (a.x * b.y - a.y * b.x)
}

// Whether the spot is on a link that goes up from one hatch line to another. This leaves out the
// link's separate points at whole levels, where a corner may touch it. They have no length.
pub spec fn Spot.is_on_link(self, from: Spot, to: Spot, hatch: Hatch) -> Bool {
  level = @whole_level(hatch)
  @offset_from_spots(from, to) == 0
    and from.whole_level(hatch) <= level < to.whole_level(hatch)
    and not @is_at(level, hatch)
}

// A spot that's on an outline is neither in nor out, so we look a hair before it or after it in the
// hatch's direction. That makes no difference anywhere else.
pub type Side = before | after

// Whether a ray from the spot, going against the hatch's direction, crosses the edge from `a` to
// `b`. The ray passes a hair above any corner that's in its way.
pub spec fn Spot.has_passed(self, a: Point, b: Point, hatch: Hatch, side: Side) -> Bool {
  level = @whole_level(hatch)
  offset = if level_of(a, hatch) <= level { @offset_from(a, b) } else { @offset_from(b, a) }
  (level_of(a, hatch) <= level) != (level_of(b, hatch) <= level)
    and (offset < 0 or (offset == 0 and side == :after))
}

pub spec fn corner_after(polygon: Polygon, index: Int) -> Point {
  polygon.corners[if 0 <= index < polygon.corners.size - 1 { index + 1 } else { 0 }]
}

// The even-odd rule.
pub spec fn Spot.is_inside(self, polygon: Polygon, hatch: Hatch, side: Side) -> Bool {
  crossed = range_list(0, polygon.corners.size).count(index => {
    @has_passed(polygon.corners[index], corner_after(polygon, index), hatch, side)
  })

  crossed % 2 == 1
}

pub spec fn Spot.is_on_edge(self, a: Point, b: Point) -> Bool {
  // From a spot between the ends, they're in opposite directions.
  @offset_from(a, b) == 0
    and (a.x * @w - @x) * (b.x * @w - @x) + (a.y * @w - @y) * (b.y * @w - @y) <= 0
}

pub spec fn Spot.is_on_outline(self, polygon: Polygon) -> Bool {
  any index, corner in polygon.corners { @is_on_edge(corner, corner_after(polygon, index)) }
}

// The hatch and the side only settle ties. Off the outline, every ray gives the same answer.
pub proof fn any_ray_will_do(
  polygon: Polygon,
  spot: Spot,
  hatch: Hatch,
  side: Side,
  other: Hatch,
  other_side: Side,
) {
  require not spot.is_on_outline(polygon)
  claim spot.is_inside(polygon, hatch, side) == spot.is_inside(polygon, other, other_side)

  if hatch.across * other.up >= hatch.up * other.across {
    rays_agree(polygon, spot, hatch, side, other, other_side)
  } else {
    rays_agree(polygon, spot, other, other_side, hatch, side)
  }
}

// The visible part of `polygons[shape]`, and the hatch that fills it. Earlier polygons are in
// front.
pub spec data Region { polygons: List<Polygon>, shape: Int, hatch: Hatch }
  where 0 <= shape < polygons.size

// The spot is inside the shape, and inside none in front of it.
pub spec fn Region.shows(self, spot: Spot, side: Side) -> Bool {
  every other in 0..=@shape {
    spot.is_inside(@polygons[other], @hatch, side) == (other == @shape)
  }
}

// All along a link, the shape shows on one side of it or on both. So the link is in the visible
// part of the shape or on that part's border, and never inside a shape in front.
pub spec fn Region.shows_along(self, from: Spot, to: Spot) -> Bool {
  every spot: Spot {
    if spot.is_on_link(from, to, @hatch) { @shows(spot, :before) or @shows(spot, :after) }
  }
}

// A run is the points that a pen visits without lifting. Its strokes go from `run[2 * n]` to
// `run[2 * n + 1]`, each along the next hatch line, and the links between them stay visible.
pub spec fn Region.is_zigzag(self, run: [ExactPoint]) -> Bool {
  run.size >= 2 and run.size % 2 == 0 and every n in 0..run.size / 2 {
    (start, end) = (spot_at(run[2 * n]), spot_at(run[2 * n + 1]))
    level = spot_at(run[0]).whole_level(@hatch) + n * @hatch.pitch
    start.is_on_a_line(@hatch)
      and start.is_at(level, @hatch)
      and end.is_at(level, @hatch)
      and (start.is_before(end, @hatch) or end.is_before(start, @hatch))
      and (n == 0 or @shows_along(spot_at(run[2 * n - 1]), start))
  }
}

pub spec fn Spot.is_on_stroke_of(self, run: [ExactPoint], n: Int, hatch: Hatch) -> Bool {
  0 <= n < run.size / 2 and @is_on_stroke(run[2 * n], run[2 * n + 1], hatch)
}

// How many of a run's strokes go over a spot.
pub spec fn times_drawn(run: [ExactPoint], spot: Spot, hatch: Hatch) -> Int {
  range_list(0, run.size / 2).count(n => spot.is_on_stroke_of(run, n, hatch))
}

// The runs are zigzags, whose strokes go once over each spot of a hatch line where the shape shows,
// and over no other spot.
pub spec fn Region.is_filled_by(self, runs: [List<ExactPoint>]) -> Bool {
  (every run in runs { @is_zigzag(run) }) and every spot: Spot {
    runs.sum(run => times_drawn(run, spot, @hatch))
      == Int(spot.is_on_a_line(@hatch) and @shows(spot, :after))
  }
}
