// Reads the artist's drawing from JSON, where lengths are in millimeters.
import json { Json }
import ./geometry { Point, Polygon }
import ./hatch { Component, Hatch }
import ./numerals

// Its units are micrometers, which is what the geometry counts in.
pub type Millimeters = Decimal(3)

type Coordinate = Millimeters where -10_000 <= it <= 10_000
type Length = Millimeters where 0.001 <= it <= 1000

// A pen's name goes into file names, so it can't hold a slash or differ from another only by case.
const name_characters = ascii_set("abcdefghijklmnopqrstuvwxyz0123456789-_")

pub fn is_spelled_like_a_name(text: Str) -> Bool {
  not text.is_empty() and text.bytes.all(byte => name_characters.has(byte))
}

type PenName = Text
  where is_spelled_like_a_name(it), "must be made of a-z, 0-9, - and _",
    it.size <= 200, "must have at most 200 characters"

type Color = Text where is_color(it), "must be a color such as #1d3557"

fn is_color(text: Str) -> Bool {
  digits = text.strip_prefix("#") else return false
  digits.size == 6 and digits.bytes.all(byte => byte.to_digit(16) is not none)
}

// The color and the width only affect how the SVG files look.
pub data Pen is Json { name: PenName, color: Color = "#000000", width: Length = 0.3 }

type Direction = [Component; 2] where it[0] != 0 or it[1] != 0, "can't be [0, 0]"
type Corners = List<[Coordinate; 2]> where it.size >= 3, "must have at least three points"

data ShapeEntry {
  pen: Text?,
  spacing: Length?,
  direction: Direction?,
  cross: Direction?,
  join: Bool?,
  outline: Text?,
  points: Corners,
}

ShapeEntry is Json { null_is_none = false }

data DrawingFile is Json { pens: List<Pen>, shapes: List<ShapeEntry> }

// `hatch` is the first layer of lines, and `cross` the second. `pen` is an index into the drawing's
// pens.
pub data Fill { hatch: Hatch, cross: Hatch? = none, pen: Size, is_joined: Bool = true }
  where if cross is some(second) { not second.is_parallel_to(hatch) } else { true }

// A shape hides what's behind it, even if it has no fill. `outline` is the index of a pen too.
pub data Shape { polygon: Polygon, fill: Fill?, outline: Size? = none }

pub fn Shape.layer_count(self) -> Size {
  fill = @fill else return 0
  if fill.cross is none { 1 } else { 2 }
}

fn Shape.has_pens_below(self, count: Size) -> Bool {
  (if @fill is some(fill) { fill.pen < count } else { true })
    and if @outline is some(pen) { pen < count } else { true }
}

// The shapes are in front-to-back order.
pub data Drawing { pens: List<Pen>, shapes: List<Shape> }
  where shapes.all(shape => shape.has_pens_below(pens.size))

// The message says where the mistake is, and what's wrong.
pub data InvalidDrawing { message: Text }

fn mistake(place: Str, problem: Str) -> InvalidDrawing {
  InvalidDrawing { message: "\"{place}\": {problem}" }
}

fn unreadable(error: json.Error, source: [u8]) -> InvalidDrawing {
  reason = numerals.truer_reason(error, source) else return InvalidDrawing { message: "{error}" }
  mistake(error.path, reason)
}

fn ShapeEntry.fill(self, index: Size, pen_indexes: Map<Text, Size>) -> Fill? {
  if @pen is none and @spacing is none and @direction is none {
    if @join is not none {
      fail mistake("shapes[{index}]", "can't have join, since it's unfilled")
    }

    if @cross is not none {
      fail mistake("shapes[{index}]", "can't have cross, since it's unfilled")
    }

    return none
  }

  (some(name), some(spacing), some(direction)) = (@pen, @spacing, @direction)
    else fail mistake("shapes[{index}]", "must have all of pen, spacing and direction, or none")
  pen = pen_indexes.get(name) else fail mistake("shapes[{index}].pen", "isn't one of the pens")
  hatch = Hatch.new(direction[0], direction[1], spacing.units)
  var cross = @cross.map(second => Hatch.new(second[0], second[1], spacing.units))

  // A parallel cross has the first layer's own lines, and no line may be inked twice.
  if cross is some(second) and second.is_parallel_to(hatch) { cross = none }
  Fill { hatch, cross, pen, is_joined: @join else true }
}

fn ShapeEntry.outline_pen(self, index: Size, pen_indexes: Map<Text, Size>) -> Size? {
  name = try @outline
  pen = pen_indexes.get(name) else fail mistake("shapes[{index}].outline", "isn't one of the pens")
  pen
}

pub fn parse(source: [u8]) -> Drawing {
  file = json.decode_strict<DrawingFile>(source) catch e { fail unreadable(e, source) }

  var pen_indexes = Map<Text, Size>()
  for index, pen in file.pens {
    invariant every _, known in pen_indexes { known < file.pens.size }

    if pen_indexes.has(pen.name) {
      fail mistake("pens[{index}].name", "is already used by another pen")
    }

    pen_indexes[pen.name] = index
  }

  var shapes = List<Shape>()
  for index, entry in file.shapes {
    corners = entry.points.map(point => Point { x: point[0].units, y: point[1].units })
    shapes.push(Shape {
      polygon: Polygon { corners },
      fill: entry.fill(index, pen_indexes),
      outline: entry.outline_pen(index, pen_indexes),
    })
  }

  Drawing { pens: file.pens, shapes }
}
