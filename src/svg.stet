// Writes paths as SVG, at their true size in millimeters. SVG's y points down, so it's negated.
import markup
import ./drawing { Drawing, Millimeters }
import ./geometry { Bounds, Point, WideDenominator, WideNumerator, WidePoint, max_coordinate }
import ./pen_path { PenPath }

const margin = 5000  // In micrometers.

// The part of the page that a file shows, in SVG's coordinates. All of a drawing's files have the
// same one, so that the pens line up when they're plotted one after another.
pub type Sheet { left: Int, top: Int, width: Int, height: Int }

pub fn Sheet.around(drawing: Drawing) -> Sheet {
  corners = drawing.shapes.flat_map(shape => shape.polygon.corners)
  bounds = if corners.is_empty() {
    Bounds.around([Point { x: 0, y: 0 }])
  } else {
    Bounds.around(corners)
  }

  Sheet {
    left: bounds.left - margin,
    top: -bounds.top - margin,
    width: bounds.right - bounds.left + 2 * margin,
    height: bounds.top - bounds.bottom + 2 * margin,
  }
}

// This has nothing but the pen's runs, since plotter software would trace a background too.
pub fn Sheet.pen_file(self, path: PenPath) -> Text { @document([layer(path)]) }

pub fn Sheet.preview(self, paths: [PenPath]) -> Text {
  var parts: List<Html> = [
    "<rect x='{length(@left)}' y='{length(@top)}' width='100%' height='100%' fill='white'/>\n",
  ]
  for path in paths { parts.push(layer(path)) }
  @document(parts)
}

fn Sheet.document(self, parts: [Html]) -> Text {
  view_box = [@left, @top, @width, @height].map(each => length(each)).join(" ")
  document: Html = """
    <svg xmlns='http://www.w3.org/2000/svg' width='{length(@width)}mm' height='{length(@height)}mm' viewBox='{view_box}'>
    {parts}</svg>

    """
  document.xml()
}

fn layer(path: PenPath) -> Html {
  var lines = List<Html>()
  path.write_runs(point_text, points => lines.push(polyline(points)))

  pen = path.pen
  """
    <g id='pen-{pen.name}' fill='none' stroke='{pen.color}' stroke-width='{length(pen.width.units)}' stroke-linecap='round' stroke-linejoin='round'>
    {lines}</g>

    """
}

fn polyline(points: Str) -> Html { "<polyline points='{points}'/>\n" }

fn length(micrometers: Int) -> Text {
  Millimeters.units(micrometers).text().without_trailing_zeros()
}

fn point_text(point: WidePoint) -> Text {
  "{coordinate(point.x, point.denominator)},{coordinate(-point.y, point.denominator)}"
}

// Its units are nanometers.
type FineMillimeters = Decimal(6)

fn coordinate(numerator: WideNumerator, denominator: WideDenominator) -> Text {
  require numerator.abs() <= i128(max_coordinate) * denominator

  FineMillimeters.units(nanometers(numerator, denominator)).text().without_trailing_zeros()
}

// Rounds a fraction of micrometers. Equal fractions round alike, so lines that meet still do.
fn nanometers(numerator: WideNumerator, denominator: WideDenominator) -> Int {
  require numerator.abs() <= i128(max_coordinate) * denominator
  claim (2 * result - 1) * denominator <= 2000 * numerator < (2 * result + 1) * denominator

  Int((numerator * 2000 + denominator).floor_div(2 * denominator))
}

expect point_text(WidePoint { x: 10_000, y: 2000, denominator: 3 }) == "3.333333,-0.666667"
expect point_text(WidePoint { x: -20_000, y: 0, denominator: 2 }) == "-10,0"
