import big
import complex { ComplexOver, ParseError, Whole }

fn rewritten<T: Whole>(text: Str) -> Text { ComplexOver<T>.parse(text).rectangular_text() }

test "whole numbers are written as 3-4i, and still print by their fields" {
  expect ComplexOver(3, -4).rectangular_text() == "3-4i"
  expect ComplexOver(-3, 0).rectangular_text() == "-3+0i"
  expect "{ComplexOver(3, -4)}" == "ComplexOver \{ re: 3, im: -4 }"
}

test "whole numbers are read from any rectangular form" {
  expect rewritten<i8>("j5") == "0+5i" and rewritten<i8>("-7") == "-7+0i"
  expect rewritten<i8>(" +3 - j4 ") == "3-4i" and rewritten<i8>("3-i") == "3-1i"
  expect rewritten<i8>("-0-0j") == "0+0i" and rewritten<big.Integer>("-0-0j") == "0+0i"

  padded = "-{"0".repeat(50)}12i"
  expect rewritten<i8>(padded) == "0-12i" and rewritten<i128>(padded) == "0-12i"
}

test "a whole number has only plain digits, even if another part is too large" {
  text =
    each("1.5+2i", "1.0", "1.", "1e2", "Infinity", "NaNi", "5∠0", "3+4", "999+1.5i", "1.5+999i")
  expect rewritten<i8>(text) fails ParseError.malformed
  expect rewritten<big.Integer>(text) fails ParseError.malformed
  expect rewritten<Int>("  ") fails ParseError.empty
}

// Checks both ends of a type with this many bits, and the numbers just beyond them.
fn expect_range<T: Whole>(bits: Size) {
  least = big.Integer.from_int(-2).pow(bits - 1)
  most = least.neg().sub_int(1)
  for text in ["{least}{least}i", "{most}+{most}i"] { expect rewritten<T>(text) == text }
  for beyond in [least.sub_int(1), most.add_int(1)] {
    expect rewritten<T>("{beyond}") fails ParseError.too_large
    expect rewritten<T>("{beyond}i") fails ParseError.too_large
  }
}

test "a part that doesn't fit is too large" {
  expect rewritten<i8>("-128-128i") == "-128-128i"
  expect rewritten<i8>(each("128i", "9".repeat(50))) fails ParseError.too_large
  expect_range<i8>(8)
  expect_range<i16>(16)
  expect_range<i32>(32)
  expect_range<Int>(64)
  expect_range<i128>(128)
}

test "an unbounded part may have any number of digits" {
  text = each("123456789012345678901234567890123456789012-1i", "1-{"9".repeat(6000)}i")
  expect rewritten<big.Integer>(text) == text
}

fn expect_round_trip<T: Whole + Equal>(z: ComplexOver<T>) {
  expect ComplexOver<T>.parse(z.rectangular_text()) == z
}

test "what's written reads back as the very same number" (
  a: [i8; 2],
  b: [i16; 2],
  c: [i32; 2],
  d: [Int; 2],
  e: [i128; 2],
) {
  expect_round_trip(ComplexOver(a[0], a[1]))
  expect_round_trip(ComplexOver(b[0], b[1]))
  expect_round_trip(ComplexOver(c[0], c[1]))
  expect_round_trip(ComplexOver(d[0], d[1]))
  expect_round_trip(ComplexOver(e[0], e[1]))

  z = ComplexOver(big.Integer.from_i128(e[0]), big.Integer.from_i128(e[1]))
  expect_round_trip(z.mul(z))
}
