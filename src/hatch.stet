// A hatch is a family of parallel lines that covers the whole page. Its lines are counted from the
// origin and not from a shape, which is why the lines of adjoining shapes meet.
part proofs/hatch

import ./geometry { ExactPoint, Point, max_coordinate }

pub const max_component = 1000
const max_spacing = 1_000_000  // One meter.
pub const max_level = 2 * max_component * max_coordinate

pub type Component = Int where -max_component <= it <= max_component
pub type Spacing = Int where 1 <= it <= max_spacing

// How far a point is to the left of the hatch line through the origin, multiplied by the length of
// the hatch's direction. That factor makes it a whole number at every corner.
pub type Level = Int where -max_level <= it <= max_level

// The distance in levels from one line to the next.
type Pitch = Int where 1 <= it <= 2 * max_component * max_spacing

// Line n is all the points whose level is n * pitch. The direction points right, or straight up.
pub type Hatch {
  pub readonly across: Component,
  pub readonly up: Component,
  pub readonly pitch: Pitch,
} where across > 0 or (across == 0 and up > 0)

spec fn square(number: Int) -> Int { number * number }

spec fn Hatch.length_squared(self) -> Int { square(@across) + square(@up) }

pub fn Hatch.new(across: Component, up: Component, spacing: Spacing) -> Hatch {
  require across != 0 or up != 0
  claim never panics

  // The direction is the one that was asked for, in lowest terms.
  claim result.across * up == result.up * across
  claim result.across.gcd(result.up) == 1

  // The pitch is the whole number that's nearest to the spacing times the direction's length.
  claim square(2 * result.pitch - 1)
    <= square(2 * spacing) * result.length_squared()
    < square(2 * result.pitch + 1)

  // So the true distance between lines, pitch / length, is within half a micrometer of the spacing.
  claim square(2 * spacing - 1) * result.length_squared()
    <= square(2 * result.pitch)
    <= square(2 * spacing + 1) * result.length_squared()

  is_backward = across < 0 or (across == 0 and up < 0)
  divisor = if is_backward { -across.gcd(up) } else { across.gcd(up) }
  short_across = across / divisor
  short_up = up / divisor
  proof dividing_gives_lowest_terms(across, up, divisor, short_across, short_up)
  length_squared = short_across * short_across + short_up * short_up
  pitch = nearest_root(spacing * spacing * length_squared)
  proof rounding_keeps_spacing(spacing, length_squared, pitch)
  Hatch { across: short_across, up: short_up, pitch }
}

// Directions that are parallel, such as (2, 1), (4, 2) and (-2, -1), give the same hatch.
pub proof fn parallel_directions_agree(
  across: Component,
  up: Component,
  other_across: Component,
  other_up: Component,
  spacing: Spacing,
) {
  require across != 0 or up != 0, other_across != 0 or other_up != 0
  require across * other_up == up * other_across
  claim Hatch.new(across, up, spacing) == Hatch.new(other_across, other_up, spacing)

  a = Hatch.new(across, up, spacing)
  b = Hatch.new(other_across, other_up, spacing)
  lowest_terms_are_unique(a, b)
  nearest_root_is_unique(square(2 * spacing) * a.length_squared(), a.pitch, b.pitch)
}

// Returns the whole number that's nearest to the square root.
fn nearest_root(number: Int) -> Int {
  require number >= 1
  claim result >= 1 and square(2 * result - 1) <= 4 * number < square(2 * result + 1)

  root = number.isqrt()
  if number - root * root > root { root + 1 } else { root }
}

pub fn Hatch.is_parallel_to(self, other: Hatch) -> Bool { @across * other.up == @up * other.across }

pub fn Hatch.level(self, point: Point) -> Level { @across * point.y - @up * point.x }

// Returns where the edge from `low` to `high` reaches a level.
pub fn Hatch.point_at(self, low: Point, high: Point, level: Int) -> ExactPoint {
  require @level(low) <= level < @level(high)

  // The point is exactly at that level, and exactly on the edge.
  claim @across * result.y - @up * result.x == level * result.denominator
  claim (result.x - low.x * result.denominator) * (high.y - low.y)
    == (result.y - low.y * result.denominator) * (high.x - low.x)

  below = level - @level(low)
  above = @level(high) - level
  ExactPoint {
    x: low.x * above + high.x * below,
    y: low.y * above + high.y * below,
    denominator: below + above,
  }
}

// Two different fractions are at least 1 / scale apart, so scaling and rounding keeps them apart.
const position_scale: i128 = i128(geometry.max_denominator) * geometry.max_denominator

const max_position: i128 = max_level * position_scale

pub type LinePosition = i128 where -max_position <= it <= max_position

// How far a point is in the hatch's direction, as a numerator over the point's own denominator.
fn Hatch.advance(self, point: ExactPoint) -> i128 { i128(@across) * point.x + i128(@up) * point.y }

// Returns a whole number that orders points exactly by how far they are in the hatch's direction,
// so that they can be sorted and compared without fractions.
pub fn Hatch.position(self, point: ExactPoint) -> LinePosition {
  claim never panics
  claim result * point.denominator
    <= @advance(point) * position_scale
    < (result + 1) * point.denominator

  // The whole part is scaled separately, since the numerator times the scale wouldn't fit.
  advance = @advance(point)
  prove -max_level * point.denominator <= advance <= max_level * point.denominator
  whole = advance.floor_div(point.denominator)
  remainder = advance - whole * point.denominator
  whole * position_scale + remainder * position_scale / point.denominator
}

// Rounding never swaps two points, merges them or splits one in two.
pub proof fn positions_keep_order(hatch: Hatch, a: ExactPoint, b: ExactPoint) {
  claim (hatch.position(a) < hatch.position(b))
    == (hatch.advance(a) * b.denominator < hatch.advance(b) * a.denominator)

  scaling_keeps_fractions_apart(
    hatch.advance(a),
    a.denominator,
    hatch.position(a),
    hatch.advance(b),
    b.denominator,
    hatch.position(b),
  )
}

// `p` and `q` are the fractions a / m and b / n, scaled and rounded down.
proof fn scaling_keeps_fractions_apart(a: Int, m: Int, p: Int, b: Int, n: Int, q: Int) {
  require 1 <= m <= geometry.max_denominator, 1 <= n <= geometry.max_denominator
  require p * m <= a * position_scale < (p + 1) * m, q * n <= b * position_scale < (q + 1) * n
  claim (p < q) == (a * n < b * m)

  prove 1 <= m * n <= position_scale
  prove p * (m * n) <= a * n * position_scale < (p + 1) * (m * n)
  prove q * (m * n) <= b * m * position_scale < (q + 1) * (m * n)
}
