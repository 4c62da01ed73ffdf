// Large drawings whose shapes have little to do with one another, for tests of time and memory.
import math { tau }
import random
import ./geometry { Point, Polygon }
import ./scenes { rectangle }

// Turns the corners about the origin, and rounds them to micrometers.
fn turned(corners: [(F64, F64)], angle: F64) -> Polygon {
  Polygon {
    corners: corners.map(((x, y)) => Point {
      x: (x * angle.cos() - y * angle.sin()).round().to_int() else panic("it's on the page"),
      y: (x * angle.sin() + y * angle.cos()).round().to_int() else panic("it's on the page"),
    }),
  }
}

fn on_circle(radius: F64, share: F64) -> (F64, F64) {
  (radius * (share * tau).cos(), radius * (share * tau).sin())
}

pub type Sliver = bar | ribbon | wedge

// Long shapes that lie side by side, in any order and at any angle. They're about a meter long, and
// may adjoin.
pub fn slivers(seed: u64, sliver: Sliver, count: Size) -> List<Polygon> {
  var rng = random.new(seed), polygons = List<Polygon>()
  angle = rng.float() * tau
  width = if rng.below(2) == 0 { 1.0 } else { 0.5 }
  steps = if sliver == :bar { 1 } else { 1 + rng.below(12) }
  for index in 0..count {
    var corners = List<(F64, F64)>()
    for step in 0..=steps {
      share = F64(step) / F64(steps)
      if sliver == :wedge {
        corners.push(on_circle(1e6, (F64(index) + width * share) / F64(count)))
      } else {
        x = 100.0 * (F64(index) + F64(step % 2) / 3.0)
        corners.insert(0, (x, 1e6 * share))
        corners.push((x + 100.0 * width, 1e6 * share))
      }
    }

    if sliver == :wedge { corners.push((0.0, 0.0)) }
    polygons.push(turned(corners, angle))
  }

  rng.shuffle(edit polygons)
  polygons
}

pub type Bend = chevron | arc | ring

// Bent bands, each of which lies in the hollow of the next, in any order and at any angle.
pub fn bands(seed: u64, bend: Bend, count: Size) -> List<Polygon> {
  var rng = random.new(seed), polygons = List<Polygon>()
  angle = rng.float() * tau
  for index in 0..count {
    near = band_side(bend, 1000.0 * F64(index))
    far = band_side(bend, 1000.0 * F64(index) + 500.0)
    polygons.push(turned(near + far.reversed(), angle))
  }

  rng.shuffle(edit polygons)
  polygons
}

fn band_side(bend: Bend, shift: F64) -> List<(F64, F64)> {
  match bend {
    :chevron => [(-5e5, shift), (0.0, shift + 5e5), (5e5, shift)]
    :arc => List.filled_by(7, n => on_circle(5e5 + shift, F64(n) / 12.0))
    :ring => List.filled_by(13, n => on_circle(5e5 + shift, F64(n % 12) / 12.0))
  }
}

pub type Detail = island | window | comb

// A shape of about this many corners that fits in a circle of a meter, at any angle. A window is a
// hole in a square mat.
pub fn detailed(seed: u64, detail: Detail, count: Size) -> Polygon {
  var rng = random.new(seed), corners = List<(F64, F64)>()
  (bays, depth) = (F64(rng.below(30)), 1e5 * rng.float())
  for index in 0..=count {
    share = F64(index) / F64(count)
    corners.push(
      if detail == :comb {
        // Each of its 50 teeth is ragged along both sides.
        (
          1e6 * share - 5e5 + 50.0 * rng.float(),
          2e6 * (50.0 * share - (50.0 * share).round()).abs() - 5e5,
        )
      } else {
        on_circle(4e5 + depth * (bays * share * tau).sin() + 50.0 * rng.float(), share)
      }
    )
  }

  if detail == :window {
    corners.extend([(6e5, 0.0), (6e5, 6e5), (-6e5, 6e5), (-6e5, -6e5), (6e5, -6e5), (6e5, 0.0)])
  }

  turned(corners, rng.float() * tau)
}

// Small squares with gaps between them, over a square meter.
pub fn dots(across: Size) -> List<Polygon> {
  step = 1_000_000 / across
  List.filled_by(across * across, index => {
    (x, y) = (index % across * step - 500_000, index / across * step - 500_000)
    rectangle(x, y, x + step / 2, y + step / 2)
  })
}

// Where the bridge to a hole starts. In a chain, that's the hole before it.
pub type Bridges = side | corner | middle | chain

// A square plate with this many rows and columns of holes, in any order and at any angle.
pub fn plate(seed: u64, bridges: Bridges, across: Size) -> Polygon {
  var rng = random.new(seed), way_back = List<(F64, F64)>()
  var corners: List<(F64, F64)> = [(0.0, 0.0), (1e6, 0.0), (1e6, 1e6), (0.0, 1e6), (0.0, 0.0)]
  var holes = List.filled_by(across * across, index => index)
  rng.shuffle(edit holes)
  step = 1e6 / F64(across)
  for hole in holes {
    (x, y) = (step * (F64(hole % across) + 0.5), step * (F64(hole / across) + 0.5))
    rim = List
      .filled_by(7, n => on_circle(step / 3.0, F64(n % 6) / 6.0))
      .map(p => (x + p.0, y + p.1))
    match bridges {
      :side => corners.extend([(0.0, y)] + rim + [(0.0, y)])
      :corner => corners.extend(rim + [(0.0, 0.0)])
      :middle => corners.extend([(5e5, 5e5)] + rim + [(5e5, 5e5)])
      :chain => {
        corners.extend(rim)
        way_back.push(rim[0])
      }
    }
  }

  // Rounding would bend the side, so that one is only turned by right angles.
  share = if bridges == :side { F64(rng.below(4)) / 4.0 } else { rng.float() }
  turned(corners + way_back.reversed(), share * tau)
}
