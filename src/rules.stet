// The spec's promises, in the artist's terms. `plot.pen_paths` claims that each shape's runs fill
// its region and that its traces draw its outline, and these lemmas show what follows from that.
import ./borders { Outline, is_on_border, is_plain, times_traced }
import ./drawing { Fill }
import ./geometry { ExactPoint, Point, Polygon, WidePoint }
import ./hatch { Hatch }
import ./visibility { Region, Side, Spot, spot_at, times_drawn }

// Whether the pen goes over a spot, on a stroke or on a link.
spec fn is_inked(run: [ExactPoint], spot: Spot, hatch: Hatch) -> Bool {
  times_drawn(run, spot, hatch) > 0 or any n in 1..run.size / 2 {
    spot.is_on_link(spot_at(run[2 * n - 1]), spot_at(run[2 * n]), hatch)
  }
}

// Ink may be on an outline. Otherwise it's inside its own shape, and outside each shape in front,
// whichever way the ray is cast that decides what's inside.
pub proof fn ink_stays_where_it_shows(
  region: Region,
  runs: [List<ExactPoint>],
  run: List<ExactPoint>,
  spot: Spot,
  shape: Int,
  direction: Hatch,
  side: Side,
) {
  require region.is_filled_by(runs), runs.has(run), is_inked(run, spot, region.hatch)
  require 0 <= shape <= region.shape, not spot.is_on_outline(region.polygons[shape])
  claim spot.is_inside(region.polygons[shape], direction, side) == (shape == region.shape)

  // The shape shows beside the ink, by a ray along its own hatch. Any other ray then agrees.
  prove region.shows(spot, :before) or region.shows(spot, :after)

  visibility.any_ray_will_do(region.polygons[shape], spot, region.hatch, :before, direction, side)
  visibility.any_ray_will_do(region.polygons[shape], spot, region.hatch, :after, direction, side)
}

// Two shapes with the same hatch draw its lines as if they were one shape: once over each spot
// where either shows. So where they adjoin, the lines have no gap, no overlap and no step.
pub proof fn lines_meet(
  a: Region,
  a_runs: [List<ExactPoint>],
  b: Region,
  b_runs: [List<ExactPoint>],
  spot: Spot,
) {
  require a.polygons == b.polygons, a.shape != b.shape, a.hatch == b.hatch
  require a.is_filled_by(a_runs), b.is_filled_by(b_runs)
  claim (a_runs + b_runs).sum(run => times_drawn(run, spot, a.hatch))
    == Int(spot.is_on_a_line(a.hatch) and (a.shows(spot, :after) or b.shows(spot, :after)))

  prove not (a.shows(spot, :after) and b.shows(spot, :after))
}

// Along either layer's direction, the strokes of both together draw just what that one's do. So
// the strokes only meet at points, though a link may lie along a stroke of the other layer.
pub proof fn layers_share_no_line(
  fill: Fill,
  first: Region,
  first_runs: [List<ExactPoint>],
  second: Region,
  second_runs: [List<ExactPoint>],
  spot: Spot,
) {
  require first.hatch == fill.hatch, fill.cross == second.hatch
  require first.is_filled_by(first_runs), second.is_filled_by(second_runs)
  claim (first_runs + second_runs).sum(run => times_drawn(run, spot, first.hatch))
    == Int(spot.is_on_a_line(first.hatch) and first.shows(spot, :after))
  claim (first_runs + second_runs).sum(run => times_drawn(run, spot, second.hatch))
    == Int(spot.is_on_a_line(second.hatch) and second.shows(spot, :after))

  prove every run in second_runs { times_drawn(run, spot, first.hatch) == 0 } by {
    strokes_keep_to_their_direction(second, run, spot, first.hatch)
  }

  prove every run in first_runs { times_drawn(run, spot, second.hatch) == 0 } by {
    strokes_keep_to_their_direction(first, run, spot, second.hatch)
  }
}

proof fn strokes_keep_to_their_direction(
  region: Region,
  run: [ExactPoint],
  spot: Spot,
  other: Hatch,
) {
  require region.is_zigzag(run), region.hatch.across * other.up != region.hatch.up * other.across
  claim times_drawn(run, spot, other) == 0

  prove every n in 0..run.size / 2 { not spot.is_on_stroke_of(run, n, other) } by {
    level = spot_at(run[0]).whole_level(region.hatch) + n * region.hatch.pitch
    (start, end) = (spot_at(run[2 * n]), spot_at(run[2 * n + 1]))
    if spot.is_on_stroke_of(run, n, other) {
      lines_cross_once(start, end, region.hatch, level, other, spot.whole_level(other))
    }
  }
}

// Two spots that are on the same line of each hatch are in the same place.
proof fn lines_cross_once(
  a: Spot,
  b: Spot,
  hatch: Hatch,
  level: Int,
  other: Hatch,
  other_level: Int,
) {
  require hatch.across * other.up != hatch.up * other.across
  require a.is_at(level, hatch), b.is_at(level, hatch)
  require a.is_at(other_level, other), b.is_at(other_level, other)
  claim a.x * b.w == b.x * a.w and a.y * b.w == b.y * a.w

  // The gap between them runs along both directions, which only a gap of nothing can do.
  (dx, dy) = (a.x * b.w - b.x * a.w, a.y * b.w - b.y * a.w)
  turn = hatch.across * other.up - hatch.up * other.across
  prove turn * dx == 0
  prove turn * dy == 0
}

// An outline's ink is on one of the shape's own edges, and no shape in front is on both sides of
// it.
pub proof fn outline_stays_out_of_fronts(
  outline: Outline,
  traces: [List<WidePoint>],
  spot: Spot,
  direction: Hatch,
  front: Int,
) {
  require outline.is_drawn_by(traces), is_plain(spot, direction, outline.polygons)
  require traces.sum(trace => times_traced(trace, spot)) > 0
  claim spot.is_on_outline(outline.polygons[outline.shape])
  claim if 0 <= front < outline.shape {
    not spot.is_inside(outline.polygons[front], direction, :before)
      or not spot.is_inside(outline.polygons[front], direction, :after)
  }

  own = outline.polygons[outline.shape]
  prove outline.is_due_at(spot, direction)
  if not spot.is_on_outline(own) {
    visibility.any_ray_will_do(own, spot, direction, :before, direction, :after)
  }
}

// Over all the shapes and pens, the pen goes once over a spot that's on the visible border of an
// outlined shape, and never over any other. `traces` has what was drawn for each of the first
// shapes.
pub proof fn borders_are_inked_once(
  polygons: [Polygon],
  is_outlined: [Bool],
  traces: [List<List<WidePoint>>],
  spot: Spot,
  direction: Hatch,
) {
  require traces.size <= polygons.size,
    polygons.size == is_outlined.size,
    is_plain(spot, direction, polygons)
  require every shape, drawn in traces {
    if is_outlined[shape] {
      Outline { polygons, is_outlined, shape }.is_drawn_by(drawn)
    } else {
      drawn.is_empty()
    }
  }

  decreases traces.size
  claim traces.sum(drawn => drawn.sum(trace => times_traced(trace, spot)))
    == Int(any shape in 0..traces.size {
      is_outlined[shape] and is_on_border(spot, direction, polygons, shape)
    })

  if traces.size > 0 {
    borders_are_inked_once(polygons, is_outlined, traces[..traces.size - 1], spot, direction)
  }
}

// The claims on outlines leave out spots that aren't plain, so this shows that an ordinary one is.
pub proof fn a_triangle_is_due_halfway_along_its_base(triangle: Polygon, direction: Hatch) {
  require triangle.corners == [Point { x: 0, y: 0 }, Point { x: 2, y: 0 }, Point { x: 0, y: 2 }]
  require direction.across == 0, direction.up == 1

  spec spot = Spot { x: 1, y: 0, w: 1 }
  claim is_plain(spot, direction, [triangle])
  claim Outline { polygons: [triangle], is_outlined: [true], shape: 0 }.is_due_at(spot, direction)

  prove range_list(0, 3) == [0, 1, 2]
  prove not spot.is_inside(triangle, direction, :before)
    and spot.is_inside(triangle, direction, :after)
}
