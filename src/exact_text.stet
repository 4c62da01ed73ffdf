// Writes a pen's path with nothing rounded. Each run is a line of points such as `2,10/3`, in
// millimeters, so the pen lifts once at the end of each line.
import ./geometry { Denominator, ExactPoint, Numerator }
import ./plot { PenPath }

const micrometers_per_millimeter = 1000

pub fn of_path(path: PenPath) -> Text {
  var text = ""
  for run in path.runs {
    text.add(run.map(point => point_text(point)).join(" "))
    text.push('\n')
  }

  text
}

fn point_text(point: ExactPoint) -> Text {
  "{fraction_text(point.x, point.denominator)},{fraction_text(point.y, point.denominator)}"
}

fn fraction_text(numerator: Numerator, denominator: Denominator) -> Text {
  (top, bottom) = in_millimeters(numerator, denominator)
  if bottom == 1 { "{top}" } else { "{top}/{bottom}" }
}

// Converts a fraction of micrometers, and puts it in lowest terms so that equal ones look the same.
fn in_millimeters(numerator: Numerator, denominator: Denominator) -> (Int, Int) {
  claim result.1 >= 1 and result.0 * 1000 * denominator == numerator * result.1

  bottom = denominator * micrometers_per_millimeter
  common = numerator.gcd(bottom)
  (numerator / common, bottom / common)
}

expect point_text(ExactPoint { x: 10_000, y: -6000, denominator: 3 }) == "10/3,-2"
expect point_text(ExactPoint { x: 0, y: 3, denominator: 2 }) == "0,3/2000"
