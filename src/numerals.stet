// Looks at how a number is written in JSON.

const numeral_characters = ascii_set("0123456789+-.eE")

// A number that's written with an exponent, such as 1.25e-3.
pub type Scientific { text: Text }

// Returns the number that begins at an offset, if there's one there and it has an exponent.
pub fn Scientific.at(source: [u8], offset: Size) -> Scientific? {
  rest = try source.slice(offset, source.size)
  text = (try rest[..rest.skip(0, numeral_characters)].utf8()).lower_ascii()
  if text.has('e') { Scientific { text } } else { none }
}

// Whether it would have more than this many digits after the point if it were written out, apart
// from any zeros at the end.
pub fn Scientific.has_more_decimals_than(self, count: u8) -> Bool {
  (mantissa, some(exponent)) = @text.cut('e') else panic("it has an exponent")
  (whole, fraction) = mantissa.cut('.')
  digits = whole + (fraction else "")
  last = digits.bytes.find_last_where(digit => digit is '1'..='9') else return false

  // An exponent that's too long for an Int outweighs any number of digits.
  power = exponent.to_int() else return exponent.starts_with("-")
  last + 1 - whole.size - count > power
}

pub fn Scientific.has_size_at_most(self, limit: F64) -> Bool {
  @text.to_float() is some(value) and value.abs() <= limit
}
