// Points on the page, in micrometers, with x to the right and y up. Only `Bounds.middle` rounds.

// Ten meters. With the limit on a hatch's direction, this keeps every product within an i128.
pub const max_coordinate = 10_000_000

pub type Coordinate = Int where -max_coordinate <= it <= max_coordinate

// A corner of a polygon.
pub data Point { x: Coordinate, y: Coordinate }

// These ranges are enough for any place where a hatch line crosses an edge.
pub const max_denominator = 40_000_000_000
const max_numerator = max_coordinate * max_denominator
pub type Denominator = Int where 1 <= it <= max_denominator
pub type Numerator = Int where -max_numerator <= it <= max_numerator

// The point (x / denominator, y / denominator). The fractions needn't be in lowest terms.
pub data ExactPoint { x: Numerator, y: Numerator, denominator: Denominator }
  where x.abs() <= max_coordinate * denominator and y.abs() <= max_coordinate * denominator

pub fn Point.exact(self) -> ExactPoint { ExactPoint { x: @x, y: @y, denominator: 1 } }

// Two edges can cross at a much finer fraction than an edge and a hatch line can.
pub const max_wide_denominator = 8 * max_coordinate * max_coordinate
const max_wide_numerator: i128 = i128(max_coordinate) * max_wide_denominator
pub type WideDenominator = Int where 1 <= it <= max_wide_denominator
pub type WideNumerator = i128 where -max_wide_numerator <= it <= max_wide_numerator

// The same as an ExactPoint, with room for any place where two edges cross. It's twice the size.
pub data WidePoint { x: WideNumerator, y: WideNumerator, denominator: WideDenominator }
  where x.abs() <= i128(max_coordinate) * denominator
    and y.abs() <= i128(max_coordinate) * denominator

pub fn ExactPoint.wide(self) -> WidePoint { WidePoint { x: @x, y: @y, denominator: @denominator } }

pub fn WidePoint.is_same_as(self, other: WidePoint) -> Bool {
  @x * other.denominator == other.x * @denominator
    and @y * other.denominator == other.y * @denominator
}

// Returns 1 if going from `pivot` to `a` and then to `b` turns left, -1 if it turns right, and 0 if
// the three are in line. Rotating the three points doesn't change that.
pub fn turn(pivot: Point, a: ExactPoint, b: ExactPoint) -> Int {
  claim never panics

  ax: i128 = a.x - pivot.x * a.denominator
  ay: i128 = a.y - pivot.y * a.denominator
  bx: i128 = b.x - pivot.x * b.denominator
  by: i128 = b.y - pivot.y * b.denominator
  Int((ax * by - ay * bx).sign())
}

// Positive on the left of the line from `a` to `b`, negative on its right, and 0 on it.
pub fn offset(a: Point, b: Point, point: Point) -> Int {
  (b.x - a.x) * (point.y - a.y) - (b.y - a.y) * (point.x - a.x)
}

pub data Bounds { left: Coordinate, right: Coordinate, bottom: Coordinate, top: Coordinate }

pub spec fn Bounds.holds(self, point: Point) -> Bool {
  @left <= point.x <= @right and @bottom <= point.y <= @top
}

pub fn Bounds.around(points: [Point]) -> Bounds {
  require points.size > 0
  claim every point in points { result.holds(point) }

  var left = points[0].x, right = points[0].x, bottom = points[0].y, top = points[0].y
  for point in points {
    left = min(left, point.x)
    right = max(right, point.x)
    bottom = min(bottom, point.y)
    top = max(top, point.y)
  }

  Bounds { left, right, bottom, top }
}

// Rounds toward the origin. That's close enough to sort things by where they are, but not for ink.
pub fn Bounds.middle(self) -> Point { Point { x: (@left + @right) / 2, y: (@bottom + @top) / 2 } }

pub fn Bounds.area(self) -> Int { (@right - @left) * (@top - @bottom) }

pub fn Bounds.girth(self) -> Int { 2 * (@right - @left + @top - @bottom) }

pub fn Bounds.joined_to(self, other: Bounds) -> Bounds {
  Bounds {
    left: min(@left, other.left),
    right: max(@right, other.right),
    bottom: min(@bottom, other.bottom),
    top: max(@top, other.top),
  }
}

// Bounds that only touch don't overlap.
pub fn Bounds.overlaps(self, other: Bounds) -> Bool {
  @left < other.right and other.left < @right and @bottom < other.top and other.bottom < @top
}

// Whether they have any point in common.
pub fn Bounds.touches(self, other: Bounds) -> Bool {
  @left <= other.right and other.left <= @right and @bottom <= other.top and other.bottom <= @top
}

// The area that two overlapping bounds have in common.
pub fn Bounds.shared_area(self, other: Bounds) -> Int {
  width = min(@right, other.right) - max(@left, other.left)
  height = min(@top, other.top) - max(@bottom, other.bottom)
  width * height
}

// The last corner is joined to the first. The outline may cross itself, and a point is inside if a
// ray from it crosses the outline an odd number of times.
pub data Polygon { corners: List<Point> } where corners.size >= 3
