// Writes a pen's path with nothing rounded. Each run is a line of points such as `2,10/3`, in
// millimeters, so the pen lifts once at the end of each line.
import ./geometry { WideDenominator, WideNumerator, WidePoint }
import ./pen_path { PenPath }

const micrometers_per_millimeter = 1000

pub fn of_path(path: PenPath) -> Text {
  var text = ""
  path.write_runs(point_text, points => {
    text.add(points)
    text.push('\n')
  })

  text
}

fn point_text(point: WidePoint) -> Text {
  "{fraction_text(point.x, point.denominator)},{fraction_text(point.y, point.denominator)}"
}

fn fraction_text(numerator: WideNumerator, denominator: WideDenominator) -> Text {
  (top, bottom) = in_millimeters(numerator, denominator)
  if bottom == 1 { "{top}" } else { "{top}/{bottom}" }
}

// Converts a fraction of micrometers, and puts it in lowest terms so that equal ones look the same.
fn in_millimeters(numerator: WideNumerator, denominator: WideDenominator) -> (i128, Int) {
  claim result.1 >= 1 and result.0 * 1000 * denominator == numerator * result.1

  bottom = denominator * micrometers_per_millimeter
  common = Int(numerator % bottom).gcd(bottom)
  (numerator / common, bottom / common)
}

expect point_text(WidePoint { x: 10_000, y: -6000, denominator: 3 }) == "10/3,-2"
expect point_text(WidePoint { x: 0, y: 3, denominator: 2 }) == "0,3/2000"
