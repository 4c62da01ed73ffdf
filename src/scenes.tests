// Polygons and hatches for tests.
import random
import ./geometry { Point, Polygon, max_coordinate }
import ./hatch { Hatch }
import ./strips { Strip }

pub fn polygon(corners: [(Int, Int)]) -> Polygon {
  Polygon.new(corners.map(((x, y)) => Point { x, y }))
}

pub fn rectangle(left: Int, bottom: Int, right: Int, top: Int) -> Polygon {
  polygon([(left, bottom), (right, bottom), (right, top), (left, top)])
}

pub fn strips_of(polygons: [Polygon], shape: Size, hatch: Hatch) -> List<Strip> {
  strips.behind(strips.fronts_of(polygons, shape), polygons, shape, hatch)
}

// A small grid is full of ties: shared edges, repeated corners and corners on hatch lines. The
// whole page has the largest numbers, and its corners are on or next to a coarse grid to make near
// ties.
pub type Scale = small_grid | whole_page

pub data Scene { polygons: List<Polygon>, hatch: Hatch }

fn random_coordinate(edit rng: random.Rng, scale: Scale) -> Int {
  step = rng.below(7) - 3
  match scale {
    :small_grid => step * 2
    :whole_page => step * (max_coordinate / 3) + rng.below(3) - 1
  }
}

pub fn random_hatch(edit rng: random.Rng, scale: Scale) -> Hatch {
  (reach, spacing) = match scale {
    :small_grid => (2, 1 + rng.below(3))
    :whole_page => (1000, 1_000_000 - rng.below(1000))
  }

  across = rng.below(2 * reach + 1) - reach
  up = rng.below(2 * reach + 1) - reach
  if across == 0 and up == 0 { Hatch.new(1, 0, spacing) } else { Hatch.new(across, up, spacing) }
}

// Up to four polygons, which may be concave, cross themselves or have no area.
pub fn random_scene(seed: u64, scale: Scale) -> Scene {
  var rng = random.new(seed), polygons = List<Polygon>()
  for _ in 0..1 + rng.below(4) {
    var corners = List<(Int, Int)>()
    for _ in 0..3 + rng.below(4) {
      corners.push((random_coordinate(edit rng, scale), random_coordinate(edit rng, scale)))
    }

    [a, b, ..] = corners else panic("there are at least three corners")
    polygons.push(if rng.below(3) == 0 { rectangle(a.0, a.1, b.0, b.1) } else { polygon(corners) })
  }

  Scene { polygons, hatch: random_hatch(edit rng, scale) }
}

// A walk in short steps on a small grid, which often crosses and retraces itself.
pub fn random_walk(edit rng: random.Rng, most_steps: Int = 30) -> Polygon {
  var corners = List<(Int, Int)>(), x = rng.below(4), y = rng.below(4)
  for _ in 0..3 + rng.below(most_steps) {
    corners.push((x, y))
    x += rng.below(5) - 2
    y += rng.below(3) - 1
  }

  polygon(corners)
}

// Polygons that are scattered over a page not much wider than they are, so most are hidden.
pub fn random_pile(seed: u64, size: Size) -> Scene {
  var rng = random.new(seed), polygons = List<Polygon>()
  for _ in 0..size {
    (x, y) = (rng.below(40), rng.below(40))
    var corners = List<(Int, Int)>()
    for _ in 0..3 + rng.below(4) { corners.push((x + rng.below(60), y + rng.below(60))) }
    [a, b, ..] = corners else panic("there are at least three corners")
    polygons.push(if rng.below(3) == 0 { rectangle(a.0, a.1, b.0, b.1) } else { polygon(corners) })
  }

  Scene { polygons, hatch: random_hatch(edit rng, :small_grid) }
}
