// Writing numbers as text. A chosen precision is rounded from a float's exact value, with ties away
// from zero, and is laid out as a float prints.

part of complex

// A count of significant digits.
pub type Digits = Int where 1 <= it <= 17

// A count of decimal places.
pub type Places = Int where 0 <= it <= 15

// The letter for the imaginary unit.
pub type Unit = i | j

// Prints as 3+4i, with the fewest digits that identify each part.
Complex<T> is Shown {
  fn text(self) -> Text {
    rectangular(signed(F64(@re), @re.abs()), signed(F64(@im), @im.abs()), :i)
  }
}

// Returns text such as `-4.567-0.5502j`, with each part rounded to this many significant digits.
pub fn Complex.rectangular_text(self, digits: Digits, unit: Unit = :i) -> Text {
  re = signed(F64(@re), numeral.to_digits(F64(@re), digits))
  im = signed(F64(@im), numeral.to_digits(F64(@im), digits))
  rectangular(re, im, unit)
}

// Returns text such as `4.6∠-173.1°`, which is `abs` to this many significant digits and
// `arg_degrees` to this many decimal places.
pub fn Complex.polar_text(self, digits: Digits, places: Places) -> Text {
  degrees = F64(@arg_degrees())
  angle = signed(degrees, numeral.to_places(degrees, places))
  "{numeral.to_digits(F64(@abs()), digits)}∠{sign_text(angle.is_negative)}{angle.size}°"
}

// A real number that's ready to write. Its size is a float or a text, and has no sign of its own.
type Signed<S: Shown> { is_negative: Bool, size: S }

// Gives a size the sign of x. A zero has one too, since that picks the side of a branch cut.
fn signed<S: Shown>(x: F64, take size: S) -> Signed<S> {
  Signed { is_negative: has_minus_sign(x), size }
}

inline fn rectangular<S: Shown>(re: Signed<S>, im: Signed<S>, unit: Unit) -> Text {
  "{sign_text(re.is_negative)}{re.size}{sign_text(im.is_negative, plus: "+")}{im.size}{unit.name}"
}

fn sign_text(is_negative: Bool, plus: Str = "") -> Str {
  if is_negative { "-" } else { plus }
}
