// Large drawings whose shapes have little to do with one another, for tests of time and memory.
import math { tau }
import random
import ./geometry { Point, Polygon }

// Turns the corners about the origin, and rounds them to micrometers.
fn turned(corners: [(F64, F64)], angle: F64) -> Polygon {
  Polygon.new(corners.map(((x, y)) => Point {
    x: (x * angle.cos() - y * angle.sin()).round().to_int() else panic("it's on the page"),
    y: (x * angle.sin() + y * angle.cos()).round().to_int() else panic("it's on the page"),
  }))
}

fn on_circle(radius: F64, share: F64) -> (F64, F64) {
  (radius * (share * tau).cos(), radius * (share * tau).sin())
}

pub type Sliver = bar | ribbon | wedge

// Long shapes that lie side by side, in any order and at any angle. They're about a meter long, and
// may adjoin.
pub fn slivers(seed: u64, sliver: Sliver, count: Size) -> List<Polygon> {
  var rng = random.new(seed), polygons = List<Polygon>()
  angle = rng.float() * tau
  width = if rng.below(2) == 0 { 1.0 } else { 0.5 }
  steps = if sliver == :bar { 1 } else { 1 + rng.below(12) }
  for index in 0..count {
    var corners = List<(F64, F64)>()
    for step in 0..=steps {
      share = F64(step) / F64(steps)
      if sliver == :wedge {
        corners.push(on_circle(1e6, (F64(index) + width * share) / F64(count)))
      } else {
        x = 100.0 * (F64(index) + F64(step % 2) / 3.0)
        corners.insert(0, (x, 1e6 * share))
        corners.push((x + 100.0 * width, 1e6 * share))
      }
    }

    if sliver == :wedge { corners.push((0.0, 0.0)) }
    polygons.push(turned(corners, angle))
  }

  rng.shuffle(edit polygons)
  polygons
}
