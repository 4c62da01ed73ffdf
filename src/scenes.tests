// Polygons and hatches for tests.
import random
import ./geometry { Point, Polygon, max_coordinate }
import ./hatch { Hatch }

pub fn polygon(corners: [(Int, Int)]) -> Polygon {
  Polygon { corners: corners.map(((x, y)) => Point { x, y }) }
}

pub fn rectangle(left: Int, bottom: Int, right: Int, top: Int) -> Polygon {
  polygon([(left, bottom), (right, bottom), (right, top), (left, top)])
}

// A small grid is full of ties: shared edges, repeated corners and corners on hatch lines. The
// whole page has the largest numbers, and its corners are on or next to a coarse grid to make near
// ties.
pub type Scale = small_grid | whole_page

pub data Scene { polygons: List<Polygon>, hatch: Hatch }

pub fn between(edit rng: random.Rng, low: Int, high: Int) -> Int { low + rng.below(high - low + 1) }

// Returns a coordinate on or next to a grid whose steps run from `-reach` to `reach`. It's no more
// than three steps from `middle`.
pub fn random_coordinate(
  edit rng: random.Rng,
  scale: Scale,
  middle: Int = 0,
  reach: Int = 3,
) -> Int {
  step = middle + between(edit rng, -3, 3)
  match scale {
    :small_grid => step * 2
    :whole_page => step * (max_coordinate / reach) + between(edit rng, -1, 1)
  }
}

// Returns a direction and a spacing as an artist might write them, so the direction may point
// backward or not be in lowest terms.
pub fn random_hatch_settings(edit rng: random.Rng, scale: Scale) -> (Int, Int, Int) {
  (reach, spacing) = match scale {
    :small_grid => (2, between(edit rng, 1, 4))
    :whole_page => (1000, between(edit rng, 900_000, 1_000_000))
  }

  across = between(edit rng, -reach, reach)
  up = between(edit rng, -reach, reach)
  (if across == 0 and up == 0 { 1 } else { across }, up, spacing)
}

pub fn random_hatch(edit rng: random.Rng, scale: Scale) -> Hatch {
  (across, up, spacing) = random_hatch_settings(edit rng, scale)
  Hatch.new(across, up, spacing)
}

// One time in three, this is the rectangle between the first two corners, which makes more ties.
pub fn rectangle_or_polygon(edit rng: random.Rng, corners: [(Int, Int)]) -> Polygon {
  [a, b, ..] = corners else panic("there are at least three corners")
  if rng.below(3) == 0 { rectangle(a.0, a.1, b.0, b.1) } else { polygon(corners) }
}

// Up to four polygons, which may be concave, cross themselves or have no area.
pub fn random_scene(seed: u64, scale: Scale) -> Scene {
  var rng = random.new(seed), polygons = List<Polygon>()
  for _ in 0..1 + rng.below(4) {
    var corners = List<(Int, Int)>()
    for _ in 0..3 + rng.below(4) {
      corners.push((random_coordinate(edit rng, scale), random_coordinate(edit rng, scale)))
    }

    polygons.push(rectangle_or_polygon(edit rng, corners))
  }

  Scene { polygons, hatch: random_hatch(edit rng, scale) }
}

// A walk in short steps on a small grid, which often crosses and retraces itself.
pub fn random_walk(edit rng: random.Rng, most_steps: Int = 30) -> Polygon {
  var corners = List<(Int, Int)>(), x = rng.below(4), y = rng.below(4)
  for _ in 0..3 + rng.below(most_steps) {
    corners.push((x, y))
    x += rng.below(5) - 2
    y += rng.below(3) - 1
  }

  polygon(corners)
}

// Polygons that are scattered over a page not much wider than they are, so most are hidden.
pub fn random_pile(seed: u64, size: Size) -> Scene {
  var rng = random.new(seed), polygons = List<Polygon>()
  for _ in 0..size {
    (x, y) = (rng.below(40), rng.below(40))
    var corners = List<(Int, Int)>()
    for _ in 0..3 + rng.below(4) { corners.push((x + rng.below(60), y + rng.below(60))) }
    polygons.push(rectangle_or_polygon(edit rng, corners))
  }

  Scene { polygons, hatch: random_hatch(edit rng, :small_grid) }
}
