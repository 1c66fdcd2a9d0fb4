// Reading numbers from text.

part of complex

// Why a text was refused. It's `empty` if it has nothing but spaces, and `too_large` if all of it
// is well formed, but one of its numbers doesn't fit the type.
pub type ParseError = empty | malformed | too_large

ParseError is Shown {
  fn text(self) -> Text {
    match self {
      :empty => "the text is empty"
      :malformed => "the text isn't a complex number"
      :too_large => "a number in the text is too large"
    }
  }
}

// Reads rectangular text such as `3-4i` or `30 + j40`, or polar text such as `230∠-120°` or
// `230@-120`. Each of its numbers becomes the nearest T. README.md has all of the forms.
pub fn Complex.parse(text: Str) -> Complex<T> fails ParseError {
  match parse_form(text) {
    :rectangular(re, im) => Complex(to_float<T>(re), to_float<T>(im))
    :polar(magnitude, angle) =>
      Complex.from_polar_degrees(to_float<T>(magnitude), to_float<T>(angle))
  }
}

fn parse_form(text: Str) -> syntax.Form fails ParseError {
  if text.trim_chars(syntax.space).is_empty() { fail :empty }
  syntax.form_of(text) else fail :malformed
}

fn to_float<T: Float + Ordered>(number: syntax.Number) -> T fails ParseError {
  size = nearest_float<T>(number.size) else fail :too_large
  if number.is_negative { -size } else { size }
}

fn nearest_float<T: Float + Ordered>(size: Str) -> T? {
  if size.bytes.to_inf_or_nan() is some(special) { return T(special) }

  // An F32 that came by way of an F64 would be rounded twice.
  if T.float_bits() == 32 { T(try size.to_f32()) } else { T(try size.to_float()) }
}
