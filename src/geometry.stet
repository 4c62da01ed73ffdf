// Points on the page, in micrometers, with x to the right and y up. Nothing here rounds.

// Ten meters. With the limit on a hatch's direction, this keeps every product within an i128.
pub const max_coordinate = 10_000_000

pub type Coordinate = Int where -max_coordinate <= it <= max_coordinate

// A corner of a polygon.
pub data Point { x: Coordinate, y: Coordinate }

// These ranges are enough for any place where a hatch line crosses an edge.
pub const max_denominator = 40_000_000_000
const max_numerator = max_coordinate * max_denominator
pub type Denominator = Int where 1 <= it <= max_denominator
pub type Numerator = Int where -max_numerator <= it <= max_numerator

// The point (x / denominator, y / denominator). The fractions needn't be in lowest terms.
pub data ExactPoint { x: Numerator, y: Numerator, denominator: Denominator }
  where x.abs() <= max_coordinate * denominator and y.abs() <= max_coordinate * denominator

pub fn Point.exact(self) -> ExactPoint { ExactPoint { x: @x, y: @y, denominator: 1 } }
