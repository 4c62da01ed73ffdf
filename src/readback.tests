// Reads the files that the tool writes, as a plotter's software would.
import big { Integer }
import ./model { Spot }

// The points that the pen visits without lifting, each as its `x,y` in the file.
pub type TextRun = List<Text>

fn points_in(text: Str) -> TextRun { text.split(' ').map(point => "{point}") }

pub fn exact_runs(file: Str) -> List<TextRun> { file.lines().map(line => points_in(line)) }

pub fn svg_runs(file: Str) -> List<TextRun> {
  file.lines().filter_map(
    line => line.strip_prefix("<polyline points='")
      ?.strip_suffix("'/>")
      .map(points => points_in(points))
  )
}

fn integer(text: Str) -> Integer {
  Integer.from_i128(i128.parse(text) catch _ { panic("{text} isn't a whole number") })
}

// Returns the numerator and the denominator of a number such as `-2`, `10/3` or `0.25`.
fn fraction(text: Str) -> (Integer, Integer) {
  if text.cut('.') is (whole, some(places)) {
    return (integer("{whole}{places}"), Integer.from_int(10).pow(places.size))
  }

  (top, bottom) = text.cut('/')
  (integer(top), integer(bottom else "1"))
}

// Converts a point in millimeters to a spot in micrometers.
pub fn spot(point: Str) -> Spot {
  (x_text, some(y_text)) = point.cut(',') else panic("{point} isn't a point")
  ((x, x_bottom), (y, y_bottom)) = (fraction(x_text), fraction(y_text))
  Spot {
    x: x.mul(y_bottom).mul_int(1000),
    y: y.mul(x_bottom).mul_int(1000),
    w: x_bottom.mul(y_bottom),
  }
}

// Whether an SVG's point is within half a nanometer of an exact one. An SVG's y points down.
pub fn is_rounded_from(svg_point: Str, exact_point: Str) -> Bool {
  (a, b) = (spot(svg_point), spot(exact_point))
  errors = [a.x.mul(b.w).sub(b.x.mul(a.w)), a.y.mul(b.w).add(b.y.mul(a.w))]
  errors.all(error => error.abs().mul_int(2000).compare(a.w.mul(b.w)) <= 0)
}
