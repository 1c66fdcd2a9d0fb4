// Writing numbers as text. Everything is rounded from a float's exact value, with ties away from
// zero, and is laid out as a float prints.

part of complex

// A count of significant digits.
pub type Digits = Int where 1 <= it <= 17

// A count of decimal places.
pub type Places = Int where 0 <= it <= 15

// The letter for the imaginary unit.
pub type Unit = i | j

// Returns text such as `-4.567-0.5502j`, with each part rounded to this many significant digits.
pub fn Complex.rectangular_text(self, digits: Digits, unit: Unit = :i) -> Text {
  re = numeral.to_digits(F64(@re), digits)
  im = numeral.to_digits(F64(@im), digits)
  rectangular(re, im, unit)
}

// Returns text such as `4.6∠-173.1°`, which is `abs` to this many significant digits and
// `arg_degrees` to this many decimal places.
pub fn Complex.polar_text(self, digits: Digits, places: Places) -> Text {
  "{numeral.to_digits(F64(@abs()), digits)}∠{numeral.to_places(F64(@arg_degrees()), places)}°"
}

fn rectangular(re: Str, im: Str, unit: Unit) -> Text {
  plus = if im.starts_with("-") { "" } else { "+" }
  "{re}{plus}{im}{unit.name}"
}
