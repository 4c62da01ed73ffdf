// Whole drawings for tests, in the numbers that an artist would write.
import random
import ./geometry { Polygon, max_coordinate }
import ./scenes { Scale, between, polygon, random_coordinate, rectangle_or_polygon }

pub const pen_names: List<Text> = ["red", "green", "blue"]

// The spacing and the corners are in micrometers, and `pen` and `outline` are indexes into
// the drawing's pens.
pub data Sketch {
  pen: Int,
  spacing: Int,
  across: Int,
  up: Int,
  polygon: Polygon,
  cross: (Int, Int)? = none,
  is_filled: Bool = true,
  is_joined: Bool = true,
  outline: Int? = none,
}

// Returns the direction of each layer of lines. A line is only drawn once, so a parallel cross adds
// none.
pub fn Sketch.layers(self) -> List<(Int, Int)> {
  if not @is_filled { return [] }
  if @cross is some((across, up)) and across * @up != up * @across {
    return [(@across, @up), (across, up)]
  }

  [(@across, @up)]
}

fn millimeters(micrometers: Int) -> Text {
  sign = if micrometers < 0 { "-" } else { "" }
  "{sign}{micrometers.abs() / 1000}.{(micrometers.abs() % 1000).zero_pad(3)}"
}

// Returns the JSON of a drawing, given its pens' names and the JSON of each shape.
pub fn drawing_json(pens: [Text], shapes: [Text]) -> Text {
  entries = pens.map(name => "\{\"name\": \"{name}\"}")
  "\{\"pens\": [{entries.join(", ")}], \"shapes\": [{shapes.join(",\n")}]}"
}

fn Sketch.to_json(self, pens: [Text]) -> Text {
  points = @polygon.corners.map(point => "[{millimeters(point.x)}, {millimeters(point.y)}]")
  var fields = ""
  if @is_filled {
    fields.add("\"pen\": \"{pens[@pen]}\", \"spacing\": {millimeters(@spacing)}, ")
    fields.add("\"direction\": [{@across}, {@up}], ")
    if @cross is some((across, up)) { fields.add("\"cross\": [{across}, {up}], ") }
    if not @is_joined { fields.add(`"join": false, `) }
  }

  if @outline is some(pen) { fields.add("\"outline\": \"{pens[pen]}\", ") }
  "\{{fields}\"points\": [{points.join(", ")}]}"
}

pub fn to_json(shapes: [Sketch], pens: [Text] = pen_names) -> Text {
  drawing_json(pens, shapes.map(shape => shape.to_json(pens)))
}

// Gives a polygon a pen and a hatch.
fn random_sketch(edit rng: random.Rng, scale: Scale, outline: Polygon) -> Sketch {
  (across, up, spacing) = scenes.random_hatch_settings(edit rng, scale)
  Sketch { pen: rng.below(pen_names.size), spacing, across, up, polygon: outline }
}

// Up to ten shapes of up to twelve corners. Each keeps to a part of the page, so that some overlap,
// some only touch and some are apart.
pub fn random_drawing(seed: u64, scale: Scale) -> List<Sketch> {
  var rng = random.new(seed), shapes = List<Sketch>()
  for _ in 0..between(edit rng, 2, 10) {
    x = between(edit rng, -3, 3)
    y = between(edit rng, -3, 3)
    var corners = List<(Int, Int)>()
    for _ in 0..between(edit rng, 3, 12) {
      corners.push(
        (
          random_coordinate(edit rng, scale, middle: x, reach: 6),
          random_coordinate(edit rng, scale, middle: y, reach: 6),
        )
      )
    }

    outline = rectangle_or_polygon(edit rng, corners)
    shapes.push(random_sketch(edit rng, scale, outline))
  }

  shapes
}

// Gives most of the shapes an outline, and leaves some without a fill or without links.
pub fn with_outlines(take shapes: List<Sketch>, seed: u64) -> List<Sketch> {
  var rng = random.new(~seed)
  for edit shape in shapes {
    shape.is_filled = rng.below(3) > 0
    shape.is_joined = rng.below(3) > 0
    if rng.below(4) > 0 { shape.outline = rng.below(pen_names.size) }
  }

  shapes
}

// Gives most of the shapes a cross, which is sometimes parallel to the direction.
pub fn with_crosses(take shapes: List<Sketch>, seed: u64, scale: Scale) -> List<Sketch> {
  var rng = random.new(seed +% 1)
  for edit shape in shapes {
    other = random_sketch(edit rng, scale, shape.polygon)
    shape.cross = match rng.below(8) {
      0 | 1 => none
      2 => (-shape.across, -shape.up)
      else => (other.across, other.up)
    }
  }

  shapes
}

pub data Mosaic { whole: Sketch, tiles: List<Sketch> }

// A triangle, and the same one cut into tiles. Each cut ends partway along an edge, so neighbors
// often share only a part of one. The tiles are in any order and wind either way, and each has its
// own pen and its own multiple of the whole's direction.
pub fn random_mosaic(seed: u64, scale: Scale) -> Mosaic {
  var rng = random.new(seed), corners = List<(Int, Int)>()
  unit = if scale == :small_grid { 16 } else { max_coordinate / 4 }
  for _ in 0..3 {
    corners.push((between(edit rng, -4, 4) * unit, between(edit rng, -4, 4) * unit))
  }

  var triangles: List<List<(Int, Int)>> = [corners]
  for _ in 0..between(edit rng, 1, 20) {
    var triangle = triangles.swap_remove(rng.below(triangles.size))
    rng.shuffle(edit triangle)
    [a, b, c] = triangle else panic("a triangle has three corners")

    // The cut has to end on a whole micrometer, or the tiles would leave a gap.
    steps = max((b.0 - a.0).gcd(b.1 - a.1), 1)
    step = between(edit rng, 0, steps)
    cut = (a.0 + (b.0 - a.0) / steps * step, a.1 + (b.1 - a.1) / steps * step)
    triangles.push([a, cut, c])
    triangles.push([cut, b, c])
  }

  rng.shuffle(edit triangles)
  whole = random_sketch(edit rng, scale, polygon(corners))
  divisor = whole.across.gcd(whole.up)
  (across, up) = (whole.across / divisor, whole.up / divisor)
  var tiles = List<Sketch>()
  for triangle in triangles {
    size = between(edit rng, 1, 1000 / max(across.abs(), up.abs()))
    factor = if rng.below(2) == 0 { size } else { -size }
    tiles.push(Sketch {
      pen: rng.below(pen_names.size),
      spacing: whole.spacing,
      across: across * factor,
      up: up * factor,
      polygon: polygon(triangle),
    })
  }

  Mosaic { whole, tiles }
}
