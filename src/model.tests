// A slow, plain model of the geometry, written from the spec. It uses fractions of any size, tests
// single points against whole polygons, and calls nothing of the program's.
import big { Integer }
import ./geometry { ExactPoint, Point, Polygon, WidePoint }

// The point (x / w, y / w), where w is positive.
pub data Spot { x: Integer, y: Integer, w: Integer }

pub fn spot(point: ExactPoint) -> Spot {
  Spot {
    x: Integer.from_int(point.x),
    y: Integer.from_int(point.y),
    w: Integer.from_int(point.denominator),
  }
}

pub fn wide_spot(point: WidePoint) -> Spot {
  Spot {
    x: Integer.from_i128(point.x),
    y: Integer.from_i128(point.y),
    w: Integer.from_int(point.denominator),
  }
}

pub fn corner(point: Point) -> Spot { spot(ExactPoint { x: point.x, y: point.y, denominator: 1 }) }

// Orders spots by x and then by y, which puts the spots of any one line in order along it.
pub fn Spot.compare(self, other: Spot) -> Int {
  by_x = @x.mul(other.w).compare(other.x.mul(@w))
  if by_x != 0 { by_x } else { @y.mul(other.w).compare(other.y.mul(@w)) }
}

pub fn midpoint(a: Spot, b: Spot) -> Spot {
  Spot {
    x: a.x.mul(b.w).add(b.x.mul(a.w)),
    y: a.y.mul(b.w).add(b.y.mul(a.w)),
    w: a.w.mul(b.w).mul_int(2),
  }
}

// The spots where a * x + b * y + c * w is zero. It's positive on the line's left.
pub data Line { a: Integer, b: Integer, c: Integer }

fn determinant(a: Integer, b: Integer, c: Integer, d: Integer) -> Integer { a.mul(d).sub(b.mul(c)) }

pub fn line_through(p: Spot, q: Spot) -> Line {
  Line {
    a: determinant(p.y, p.w, q.y, q.w),
    b: determinant(p.w, p.x, q.w, q.x),
    c: determinant(p.x, p.y, q.x, q.y),
  }
}

pub fn hatch_line(across: Int, up: Int, level: Int) -> Line {
  Line { a: Integer.from_int(-up), b: Integer.from_int(across), c: Integer.from_int(-level) }
}

// Returns a hatch's lines, with their numbers, from below a polygon to above it.
pub fn hatch_lines(across: Int, up: Int, spacing: Int, polygon: Polygon) -> List<(Int, Line)> {
  var divisor = max(across.abs(), up.abs())
  while across % divisor != 0 or up % divisor != 0 { divisor -= 1 }
  if (across, up) < (0, 0) { divisor = -divisor }
  (x, y) = (across / divisor, up / divisor)
  pitch = ((4 * spacing * spacing * (x * x + y * y)).isqrt() + 1) / 2
  numbers = polygon.corners.map(point => (x * point.y - y * point.x) / pitch).sorted()
  var lines = List<(Int, Line)>()
  for number in numbers[0] - 1..=numbers[numbers.size - 1] + 1 {
    lines.push((number, hatch_line(x, y, number * pitch)))
  }

  lines
}

// 1 on the left, -1 on the right and 0 on the line.
pub fn Line.side(self, p: Spot) -> Int { @a.mul(p.x).add(@b.mul(p.y)).add(@c.mul(p.w)).sign() }

fn Line.meet(self, other: Line) -> Spot? {
  x = determinant(@b, @c, other.b, other.c)
  y = determinant(@c, @a, other.c, other.a)
  w = determinant(@a, @b, other.a, other.b)
  if w.is_zero() { return none }
  Spot { x: x.mul_int(w.sign()), y: y.mul_int(w.sign()), w: w.abs() }
}

// Returns the spot that's a hair to the left of `p` (side 1) or to its right (side -1). The hair is
// far finer than any gap between the spots and edges that a drawing can have.
pub fn Line.beside(self, p: Spot, side: Int) -> Spot {
  Spot {
    x: p.x.shl(512).add(@a.mul(p.w).mul_int(side)),
    y: p.y.shl(512).add(@b.mul(p.w).mul_int(side)),
    w: p.w.shl(512),
  }
}

pub fn sides(polygon: Polygon) -> List<(Spot, Spot)> {
  count = polygon.corners.size
  List.filled_by(count, i => (corner(polygon.corners[i]), corner(polygon.corners[(i + 1) % count])))
}

// Casts a ray to the right from a spot that's on no edge.
fn contains(polygon: Polygon, p: Spot) -> Bool {
  crossed = sides(polygon).count(((a, b)) => {
    is_a_above = a.y.mul(p.w).compare(p.y) > 0
    is_b_above = b.y.mul(p.w).compare(p.y) > 0
    is_a_above != is_b_above and (line_through(a, b).side(p) > 0) == is_b_above
  })

  crossed % 2 == 1
}

// Returns the shape that's seen at a spot that's on no edge.
pub fn shape_seen(polygons: [Polygon], p: Spot) -> Int? {
  polygons.find_where(polygon => contains(polygon, p))
}

// Returns `ends` and every spot where the line meets an edge, in order. What's seen beside the line
// can't change between two of them.
pub fn cuts(polygons: [Polygon], line: Line, ends: [Spot]) -> List<Spot> {
  var spots = copy ends
  for polygon in polygons {
    reached = sides(polygon).filter(((a, b)) => line.side(a) * line.side(b) <= 0)
    spots.append(reached.filter_map(((a, b)) => line.meet(line_through(a, b))))
  }

  spots.sort_with((a, b) => a.compare(b) < 0)
  var distinct = List<Spot>()
  for each in spots {
    if distinct.is_empty() or distinct[distinct.size - 1].compare(each) != 0 { distinct.push(each) }
  }

  distinct
}

// Returns the longest pieces of a line that have the shape showing on their left.
pub fn strokes(polygons: [Polygon], shape: Int, line: Line) -> List<(Spot, Spot)> {
  spots = cuts(polygons[..shape + 1], line, [])
  var pieces = List<(Spot, Spot)>(), was_seen = false
  for i in 1..spots.size {
    is_seen = shape_seen(polygons, line.beside(midpoint(spots[i - 1], spots[i]), 1)) == shape
    if is_seen and was_seen { pieces[pieces.size - 1].1 = spots[i] }
    if is_seen and not was_seen { pieces.push((spots[i - 1], spots[i])) }
    was_seen = is_seen
  }

  pieces
}

// A line counts if the polygon reaches it and has a corner on its left.
pub fn line_count(polygon: Polygon, across: Int, up: Int, spacing: Int) -> Int {
  hatch_lines(across, up, spacing, polygon).count(((_, line)) => {
    found = polygon.corners.map(point => line.side(corner(point)))
    found.any(side => side <= 0) and found.has(1)
  })
}

pub fn stroke_count(polygons: [Polygon], shape: Int, across: Int, up: Int, spacing: Int) -> Int {
  lines = hatch_lines(across, up, spacing, polygons[shape])
  lines.sum(((_, line)) => strokes(polygons, shape, line).size)
}

// Whether every part of a segment has the shape showing beside it.
pub fn stays_visible(polygons: [Polygon], shape: Int, from: Spot, to: Spot) -> Bool {
  line = line_through(from, to)
  spots = cuts(polygons, line, [from, to]).filter(p => p.compare(from) * p.compare(to) <= 0)
  for i in 1..spots.size {
    middle = midpoint(spots[i - 1], spots[i])
    if [1, -1].all(side => shape_seen(polygons, line.beside(middle, side)) != shape) {
      return false
    }
  }

  true
}

// Whether a segment and an edge each have their ends on opposite sides of the other.
pub fn crosses_an_edge(polygons: [Polygon], from: Spot, to: Spot) -> Bool {
  line = line_through(from, to)
  polygons.any(polygon => sides(polygon).any(((a, b)) => {
    edge = line_through(a, b)
    line.side(a) * line.side(b) < 0 and edge.side(from) * edge.side(to) < 0
  }))
}

pub fn is_safe_link(polygons: [Polygon], shape: Int, from: Spot, to: Spot) -> Bool {
  not crosses_an_edge(polygons[..shape + 1], from, to) and stays_visible(polygons, shape, from, to)
}

pub fn is_between(p: Spot, a: Spot, b: Spot) -> Bool {
  line_through(a, b).side(p) == 0 and p.compare(a) * p.compare(b) <= 0
}

// Whether the shape lies on just one side of a line at this spot, and shows on that side.
fn is_bordered(polygons: [Polygon], shape: Int, line: Line, p: Spot) -> Bool {
  filled = [1, -1].filter(side => contains(polygons[shape], line.beside(p, side)))
  filled.size == 1 and shape_seen(polygons, line.beside(p, filled[0])) == shape
}

// Returns the places where something can change along an edge, in order from `a` to `b`.
pub fn stops(polygons: [Polygon], a: Spot, b: Spot) -> List<Spot> {
  corners = polygons.flat_map(polygon => polygon.corners.map(point => corner(point)))
  spots = cuts(polygons, line_through(a, b), corners).filter(p => is_between(p, a, b))
  if a.compare(b) < 0 { spots } else { spots.reversed() }
}

// Returns the unbroken pieces that a shape would draw of each of its edges, in order.
pub fn outline_pieces(polygons: [Polygon], is_outlined: [Bool], shape: Int) -> List<(Spot, Spot)> {
  edges = sides(polygons[shape]).filter(((a, b)) => a.compare(b) != 0)
  var pieces = List<(Spot, Spot)>()
  for index, (a, b) in edges {
    (line, spots) = (line_through(a, b), stops(polygons[..shape + 1], a, b))
    var was_drawn = false
    for i in 1..spots.size {
      middle = midpoint(spots[i - 1], spots[i])
      var is_drawn = is_bordered(polygons, shape, line, middle)
        and not edges[..index].any(((c, d)) => is_between(middle, c, d))
      for front in 0..shape {
        if is_drawn and is_outlined[front] {
          is_drawn = not is_bordered(polygons, front, line, middle)
        }
      }

      if is_drawn and was_drawn { pieces[pieces.size - 1].1 = spots[i] }
      if is_drawn and not was_drawn { pieces.push((spots[i - 1], spots[i])) }
      was_drawn = is_drawn
    }
  }

  pieces
}

// Returns the points of each run that a shape's outline would be drawn in.
pub fn outline_runs(polygons: [Polygon], is_outlined: [Bool], shape: Int) -> List<List<Spot>> {
  var runs = List<List<Spot>>()
  for (from, to) in outline_pieces(polygons, is_outlined, shape) {
    if runs.is_empty() or not ends_at(runs[runs.size - 1], from) { runs.push([from]) }
    runs[runs.size - 1].push(to)
  }

  if runs.size > 1 and ends_at(runs[runs.size - 1], runs[0][0]) {
    first = runs.remove(0)
    runs[runs.size - 1].extend(first[1..])
  }

  runs
}

fn ends_at(run: [Spot], p: Spot) -> Bool { run[run.size - 1].compare(p) == 0 }
