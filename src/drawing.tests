import random
import tasks

const sample = """
  \{"pens": [\{"name": "ink"}, \{"name": "red", "color": "#ff0000", "width": 0.5}],
   "shapes": [\{"pen": "red", "spacing": 1.5, "direction": [-4, -2],
               "points": [[0, 0], [12.345, 0], [-10000, 10000]]}]}
  """

test "a drawing is read in micrometers" {
  drawing = parse(sample)
  expect drawing.pens == [
    Pen { name: "ink", color: "#000000", width: 0.3 },
    Pen { name: "red", color: "#ff0000", width: 0.5 },
  ]
  [shape] = drawing.shapes else panic("there's one shape")
  expect shape.fill == Fill { hatch: Hatch.new(2, 1, 1500), pen: 1 }
  expect shape.polygon.corners
    == [Point { x: 0, y: 0 }, Point { x: 12_345, y: 0 }, Point { x: -10_000_000, y: 10_000_000 }]
}

// Returns the complaint about the sample, after one part of it is replaced.
fn complaint(part: Str, replacement: Str) -> Text {
  _ = parse(sample.replace(part, replacement)) catch e { return e.message }
  "accepted"
}

test "each mistake in a drawing is refused, with its place" {
  expect complaint(`"pen": "red"`, `"pen": "blue"`) == `"shapes[0].pen": isn't one of the pens`
  expect complaint(`"points"`, `"outline": "blue", "points"`)
    == `"shapes[0].outline": isn't one of the pens`
  expect complaint(`"ink"`, `"red"`) == `"pens[1].name": is already used by another pen`
  expect complaint(`"ink"`, each(`"../ink"`, `"Ink"`, `""`))
    == `"pens[0].name": must be made of a-z, 0-9, - and _`
  expect complaint("#ff0000", each("red", "#ff00zz", "#f00"))
    == `"pens[1].color": must be a color such as #1d3557`
  expect complaint("[-4, -2]", "[0, 0]") == `"shapes[0].direction": can't be [0, 0]`
  expect complaint("[0, 0], ", "") == `"shapes[0].points": must have at least three points`
}

const fill_fields = [`"pen": "red",`, `"spacing": 1.5,`, `"direction": [-4, -2],`]

test "a shape has all three of the fill's fields, or none" {
  var source: Text = sample, left_out = 0
  for field in fill_fields {
    if each(false, true) { continue }
    source = source.replace(field, "")
    left_out += 1
  }

  if left_out is 1 | 2 {
    expect parse(source) fails InvalidDrawing {
      message: `"shapes[0]": must have all of pen, spacing and direction, or none`,
    }
  } else {
    expect (parse(source).shapes[0].fill is none) == (left_out == 3)
  }
}

test "a fill is joined unless it says not, and only a fill can say" {
  (value, is_joined) = each(("true", true), ("false", false))
  join = "\"join\": {value},"
  expect parse(sample.replace(`"points"`, join + `"points"`)).shapes[0].fill?.is_joined == is_joined
  expect complaint(fill_fields.join(" "), join)
    == `"shapes[0]": can't have join, since it's unfilled`
}

fn with_cross(value: Str) -> Text { "\"cross\": {value}, \"points\"" }

test "a cross has the fill's spacing, and only a fill can have one" {
  expect parse(sample.replace(`"points"`, with_cross("[-1000, 1000]"))).shapes[0].fill
    == Fill { hatch: Hatch.new(2, 1, 1500), cross: Hatch.new(1, -1, 1500), pen: 1 }
  expect complaint(fill_fields.join(" "), `"cross": [0, 1],`)
    == `"shapes[0]": can't have cross, since it's unfilled`
  expect complaint("direction", "cross")
    == `"shapes[0]": must have all of pen, spacing and direction, or none`
}

test "a cross makes a second layer unless it's exactly parallel to the direction" {
  expect parse(sample.replace(`"points"`, with_cross(each("[2, 1]", "[-1000, -500]"))))
    == parse(sample)
  expect parse(sample.replace(`"points"`, with_cross("[999, 500]"))).shapes[0].fill?.cross
    == Hatch.new(999, 500, 1500)
}

test "a cross is refused just as a direction would be" {
  value = each("[0, 0]", "[1001, 1]", "[1, -1001]", "[0.5, 1]", "[1]", "[1, 2, 3]", "true", "null")
  message = complaint(`"points"`, with_cross(value))
  expect message.starts_with(`"shapes[0].cross`)
  expect message == complaint("[-4, -2]", value).replace("direction", "cross")
}

test "null doesn't leave a field out" {
  nulls = `"pen": null, "spacing": null, "direction": null,`
  expect complaint(fill_fields.join(" "), nulls) == `"shapes[0].pen": is null`
}

test "a pen's name has at most 200 characters" {
  expect complaint("ink", "a".repeat(200)) == "accepted"
  expect complaint("ink", "a".repeat(each(201, 248)))
    == `"pens[0].name": must have at most 200 characters`
}

test "a number that can't be used exactly is refused" {
  expect complaint("1.5", each("0", "-1", "1000.001"))
    == `"shapes[0].spacing": must be 0.001 to 1000`
  expect complaint("12.345", "12.3456")
    == `"shapes[0].points[1][0]": must have at most 3 digits after the point`
  expect complaint("-10000", "-10000.001") == `"shapes[0].points[2][0]": must be -10000 to 10000`
  expect complaint("-4", "1001") == `"shapes[0].direction[0]": must be -1000 to 1000`
  expect complaint("-4", "0.5") == `"shapes[0].direction[0]": must be a whole number`
}

const too_fine = "must have at most 3 digits after the point"

test "a length with an exponent is refused if it has too many decimals" {
  number = each("6.123e-17", "1e-4", "-1E-4", "1.234567e2", "1e-99999999999999999999")
  expect complaint("12.345", number) == "\"shapes[0].points[1][0]\": {too_fine}"
  expect complaint("1.5", number) == "\"shapes[0].spacing\": {too_fine}"
  expect complaint("0.5", number) == "\"pens[1].width\": {too_fine}"
}

test "a length may have an exponent, and a huge one is out of range" {
  expect parse(sample.replace("0.5", each("5e-1", "500000e-6", "0.00005E+4"))) == parse(sample)
  expect complaint("12.345", each("1e400", "1.23456e30", "1e99999999999999999999"))
    == `"shapes[0].points[1][0]": is out of range`
}

// Writes `digits` times ten to the `power`, with any number of zeros, and the point anywhere.
fn spelled(edit rng: random.Rng, digits: Int, power: Int) -> Text {
  zeros = rng.below(2) * rng.below(25)
  all_digits = "{digits.abs()}" + "0".repeat(zeros)
  point = 1 + rng.below(all_digits.size)
  fraction = if point < all_digits.size { ".{all_digits[point..]}" } else { "" }
  exponent = power + all_digits.size - point - zeros
  marker = if exponent < 0 { ["e", "E"][rng.below(2)] } else { ["e", "E+"][rng.below(2)] }
  ending = if exponent == 0 and rng.below(2) == 0 { "" } else { "{marker}{exponent}" }
  "{if digits < 0 { "-" } else { "" }}{all_digits[..point]}{fraction}{ending}"
}

test "however a number is written, the reason for refusing it is true of it" (seed: u64) {
  // Each has the part of the sample to replace, its range, and the decimals that it may have.
  (part, low, high, decimals) = each(
    ("12.345", -10_000.0, 10_000.0, 3),
    ("1.5", 0.001, 1000.0, 3),
    ("0.5", 0.001, 1000.0, 3),
    ("-4", -1000.0, 1000.0, 0),
  )

  // The last digit isn't 0, so the power says how many decimals the number has.
  var rng = random.new(seed)
  digits = (10 * rng.below(10.pow(rng.below(7))) + 1 + rng.below(9)) * (1 - 2 * rng.below(2))
  power = if rng.below(4) == 0 { rng.below(61) - 30 } else { rng.below(9) - 6 }
  number = spelled(edit rng, digits, power)
  value = "{digits}e{power}".to_float() else panic("it's a number")
  (is_in_range, is_too_fine) = (low <= value <= high, -power > decimals)

  message = complaint(part, number)
  expect match message.cut(' ').1 else message {
    "accepted" => is_in_range and not is_too_fine
    "must have at most 3 digits after the point" => is_too_fine and decimals == 3
    "must be a whole number" => is_too_fine and decimals == 0
    "must be a whole number, without a point" => number.has('.') and decimals == 0
    "can't have an exponent" => number.lower_ascii().has('e') and decimals == 0
    "is out of range" => not is_in_range
    else => message.ends_with("must be {low} to {high}") and not is_in_range
  }
}

test "a misspelled field isn't ignored" {
  expect complaint("color", "colour").contains("colour isn't allowed here")
}

test "damaged input is read or refused, and never panics or hangs" (position: u16, new_byte: u8?) {
  var source = copy sample.bytes
  index = Int(position) % source.size
  if new_byte is some(byte) { source[index] = byte } else { source.truncate(index) }
  _ = tasks.isolated(
    limits: tasks.Limits { cpu: :total(1s), memory: 1 << 28 },
    () => parse(source).shapes.size catch _ { 0 },
  )
}
