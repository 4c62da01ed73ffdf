// The JSON reader's reason for refusing a number can be untrue if the number has an exponent. It
// calls the length 1e-4 out of range, and says that the direction 1.5e1 isn't whole. This finds the
// true reason, from how the number is written.
import json
import ./drawing { Millimeters }
import ./hatch { max_component }

// What a number in a drawing can be.
type Quantity = direction | length

// The reader's error has no type, so this goes by the name of the field.
fn quantity_at(path: Str) -> Quantity {
  if path.contains(".direction[") or path.contains(".cross[") { :direction } else { :length }
}

// The reader's reasons that can be untrue.
type Complaint = out_of_range | not_whole

// The reader only gives these as words. If it rewords one, drawing.tests will fail.
table complaint_in(reason: Str) -> Complaint? {
  "is out of range"        => :out_of_range
  "must be a whole number" => :not_whole
  else                     => none
}

// Returns none if the reader's own reason is true.
pub fn truer_reason(error: json.Error, source: [u8]) -> Text? {
  number = try Scientific.at(source, try error.offset)
  match (quantity_at(error.path), try complaint_in("{error.reason}")) {
    (:length, :out_of_range) if number.has_more_decimals_than(u8(Millimeters.places)) =>
      "must have at most {Millimeters.places} digits after the point"
    (:direction, :out_of_range) if number.has_size_at_most(F64(max_component)) => no_exponent
    (:direction, :not_whole) if not number.has_more_decimals_than(0) => no_exponent
    else => none
  }
}

const no_exponent = "can't have an exponent"

const numeral_characters = ascii_set("0123456789+-.eE")

// A number that's written with an exponent, such as 1.25e-3.
type Scientific { text: Text }

// Returns the number that begins at an offset, if there's one there and it has an exponent.
fn Scientific.at(source: [u8], offset: Size) -> Scientific? {
  rest = try source.slice(offset, source.size)
  text = (try rest[..rest.skip(0, numeral_characters)].utf8()).lower_ascii()
  if text.has('e') { Scientific { text } } else { none }
}

// Whether it would have more than this many digits after the point if it were written out, apart
// from any zeros at the end.
fn Scientific.has_more_decimals_than(self, count: u8) -> Bool {
  (mantissa, some(exponent)) = @text.cut('e') else panic("it has an exponent")
  (whole, fraction) = mantissa.cut('.')
  digits = whole + (fraction else "")
  last = digits.bytes.find_last_where(digit => digit is '1'..='9') else return false

  // An exponent that's too long for an Int outweighs any number of digits.
  power = exponent.to_int() else return exponent.starts_with("-")
  last + 1 - whole.size - count > power
}

fn Scientific.has_size_at_most(self, limit: F64) -> Bool {
  @text.to_float() is some(value) and value.abs() <= limit
}
