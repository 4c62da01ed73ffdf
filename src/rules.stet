// The spec's promises, in the artist's terms. `plot.pen_paths` claims that each shape's runs fill
// its region, and these lemmas show what follows from that.
import ./geometry { ExactPoint }
import ./hatch { Hatch }
import ./visibility { Region, Side, Spot, spot_at, times_drawn }

// Whether the pen goes over a spot, on a stroke or on a link.
spec fn is_inked(run: [ExactPoint], spot: Spot, hatch: Hatch) -> Bool {
  times_drawn(run, spot, hatch) > 0 or any n in 1..run.size / 2 {
    spot.is_on_link(spot_at(run[2 * n - 1]), spot_at(run[2 * n]), hatch)
  }
}

// Ink may be on an outline. Otherwise it's inside its own shape, and outside each shape in front,
// whichever way the ray is cast that decides what's inside.
pub proof fn ink_stays_where_it_shows(
  region: Region,
  runs: [List<ExactPoint>],
  run: List<ExactPoint>,
  spot: Spot,
  shape: Int,
  ray: Hatch,
  side: Side,
) {
  require region.is_filled_by(runs), runs.has(run), is_inked(run, spot, region.hatch)
  require 0 <= shape <= region.shape, not spot.is_on_outline(region.polygons[shape])
  claim spot.is_inside(region.polygons[shape], ray, side) == (shape == region.shape)

  // The shape shows beside the ink, by a ray along its own hatch. Any other ray then agrees.
  prove region.shows(spot, :before) or region.shows(spot, :after)

  visibility.any_ray_will_do(region.polygons[shape], spot, region.hatch, :before, ray, side)
  visibility.any_ray_will_do(region.polygons[shape], spot, region.hatch, :after, ray, side)
}

// Two shapes with the same hatch draw its lines as if they were one shape: once over each spot
// where either shows. So where they adjoin, the lines have no gap, no overlap and no step.
pub proof fn lines_meet(
  a: Region,
  a_runs: [List<ExactPoint>],
  b: Region,
  b_runs: [List<ExactPoint>],
  spot: Spot,
) {
  require a.polygons == b.polygons, a.shape != b.shape, a.hatch == b.hatch
  require a.is_filled_by(a_runs), b.is_filled_by(b_runs)
  claim (a_runs + b_runs).sum(run => times_drawn(run, spot, a.hatch))
    == Int(spot.is_on_a_line(a.hatch) and (a.shows(spot, :after) or b.shows(spot, :after)))

  prove not (a.shows(spot, :after) and b.shows(spot, :after))
}
