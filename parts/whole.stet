// Reading and writing complex numbers whose parts are signed integers.

part of complex

// The signed integers and `big.Integer`. This is apart from `Arithmetic`, so that a numeric type
// needn't have any text to be a part.
pub trait Whole: Arithmetic + Shown {
  // Reads plain digits, which may follow a minus sign. Returns none if the number doesn't fit.
  from_digits(text: Str) -> Self? uses nothing
}

// Returns text such as `3-4i`.
pub fn ComplexOver.rectangular_text<T: Whole>(self) -> Text {
  // A `Whole` only shows its sign in its text, so the real part is written just as it prints.
  im = "{@im}"
  "{@re}{sign_text(im.starts_with("-"), plus: "+")}{im.trim_prefix("-")}i"
}

// Reads any rectangular form that `Complex.parse` does, if its numbers are plain digits.
pub fn ComplexOver.parse<T: Whole>(text: Str) -> ComplexOver<T> fails ParseError {
  :rectangular(re, im) = parse_form(text) else fail :malformed
  if not re.is_plain_digits() or not im.is_plain_digits() { fail :malformed }
  ComplexOver(to_whole<T>(re), to_whole<T>(im))
}

// The sign is read with the digits, since the size of a type's least value doesn't fit in it.
fn to_whole<T: Whole>(number: syntax.Number) -> T fails ParseError {
  T.from_digits("{sign_text(number.is_negative)}{number.size}") else fail :too_large
}

pub i8 is Whole {
  fn from_digits(text: Str) -> i8? { i8.of(try text.to_int()) }
}

pub i16 is Whole {
  fn from_digits(text: Str) -> i16? { i16.of(try text.to_int()) }
}

pub i32 is Whole {
  fn from_digits(text: Str) -> i32? { i32.of(try text.to_int()) }
}

pub Int is Whole {
  fn from_digits(text: Str) -> Int? { text.to_int() }
}

pub i128 is Whole {
  fn from_digits(text: Str) -> i128? {
    i128.parse(text) catch _ { none }
  }
}

// With big's usual limit of 5,000 digits, a longer number could be written but not read back. The
// time grows only a little faster than the length.
pub big.Integer is Whole {
  fn from_digits(text: Str) -> big.Integer? { big.Integer.parse_decimal(text, text.size) }
}
