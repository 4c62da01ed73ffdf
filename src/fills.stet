// Fills one shape, a layer at a time.
import ./atlas { Atlas, scene_shows_shape }
import ./drawing { Fill }
import ./geometry { Polygon }
import ./hatch { Hatch }
import ./pen_path { FillRun }
import ./piles
import ./size_limits { room_after }
import ./strips
import ./tally
import ./unjoining { without_links }
import ./visibility { Region, Side, Spot }
import ./zigzags

// The runs draw all of the first layer, and then all of any second one. No run is in both.
pub spec fn are_layers(runs: [FillRun], polygons: [Polygon], shape: Int, fill: Fill) -> Bool {
  if not 0 <= shape < polygons.size { return false }
  first = Region { polygons, shape, hatch: fill.hatch }
  cross = fill.cross else return first.is_filled_by(runs)
  any start in 0..=runs.size {
    first.is_filled_by(runs[..start])
      and Region { polygons, shape, hatch: cross }.is_filled_by(runs[start..])
  }
}

// Returns none if the shape has more than `room` strokes.
pub fn fill_shape(atlas: Atlas, shape: Size, fill: Fill, room: Size) -> List<FillRun>? {
  require shape < atlas.polygons.size
  claim if result is some(runs) { are_layers(runs, atlas.polygons, shape, fill) }
  claim if result is some(runs) {
    fill.is_joined or every run in runs { run.size == 2 }
  }

  first = try fill_layer(atlas, shape, fill.hatch, fill.is_joined, room)
  cross = fill.cross else return first
  second = try fill_layer(atlas, shape, cross, fill.is_joined, room_after(first, room))
  proof one_more_layer(first, second, atlas.polygons, shape, fill)
  first + second
}

// Returns none, before any of it is drawn, if the layer has more than `room` strokes.
fn fill_layer(
  atlas: Atlas,
  shape: Size,
  hatch: Hatch,
  is_joined: Bool,
  room: Size,
) -> List<FillRun>? {
  require shape < atlas.polygons.size
  claim if result is some(runs) {
    Region { polygons: atlas.polygons, shape, hatch }.is_filled_by(runs)
  }

  claim if result is some(runs) {
    is_joined or every run in runs { run.size == 2 }
  }

  // These steps are only for speed. The whole drawing would give the same runs as the scene does.
  fronts = atlas.fronts_of(shape)
  if piles.is_buried(fronts, atlas, shape, hatch) { return List<FillRun>() }
  scene = atlas.scene(fronts, shape, hatch)
  last = scene.size - 1

  if not tally.fits_in(room, scene, last, hatch) { return none }
  found = zigzags.fill(strips.of_shape(scene, last, hatch))

  // This moves the points, where `map` would copy them.
  var runs = List<FillRun>()
  for zigzag in take found { runs.push(zigzag.points) }

  proof scene_shows_shape(atlas, scene, fronts, shape, hatch)
  proof same_view_has_same_fill(
    Region { polygons: scene, shape: last, hatch },
    Region { polygons: atlas.polygons, shape, hatch },
    runs,
  )
  if is_joined { runs } else { without_links(runs) }
}

proof fn same_view_has_same_fill(a: Region, b: Region, runs: [FillRun]) {
  require a.hatch == b.hatch, a.is_filled_by(runs)
  require every spot: Spot {
    every side: Side { a.shows(spot, side) == b.shows(spot, side) }
  }

  claim b.is_filled_by(runs)

  prove every from: Spot {
    every to: Spot {
      if a.shows_along(from, to) { b.shows_along(from, to) }
    }
  }
}

proof fn one_more_layer(
  first: [FillRun],
  second: [FillRun],
  polygons: [Polygon],
  shape: Int,
  fill: Fill,
) {
  require 0 <= shape < polygons.size
  require Region { polygons, shape, hatch: fill.hatch }.is_filled_by(first)
  require fill.cross is some(cross)
    and Region { polygons, shape, hatch: cross }.is_filled_by(second)
  claim are_layers(first + second, polygons, shape, fill)

  prove (first + second)[..first.size] == first and (first + second)[first.size..] == second
}
