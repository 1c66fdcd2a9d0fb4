import big
import complex { Arithmetic, Complex, ComplexOver }
import sim
import tasks

// Checks each operation on 3 + 4i and 1 - 2i. `of` makes a part from a small integer.
fn expect_arithmetic<T: Arithmetic + Equal>(of: fn(Int) -> T) {
  z = ComplexOver(of(3), of(4))
  w = ComplexOver(of(1), of(-2))
  expect z.add(w) == ComplexOver(of(4), of(2))
  expect z.sub(w) == ComplexOver(of(2), of(6))
  expect z.mul(w) == ComplexOver(of(11), of(-2))
  expect z.neg() == ComplexOver(of(-3), of(-4))
  expect z.conj() == ComplexOver(of(3), of(-4))
  expect z.abs_squared() == of(25)
}

test "each of Stet's signed numbers can be a part" {
  expect_arithmetic(n => n)
  expect_arithmetic(n => i8(n))
  expect_arithmetic(n => i16(n))
  expect_arithmetic(n => i32(n))
  expect_arithmetic(n => i128(n))
  expect_arithmetic(n => F32(n))
  expect_arithmetic(n => F64(n))
  expect_arithmetic(n => big.Integer.from_int(n))
}

type Operation = add | sub | mul | neg | conj | abs_squared

// Whether the operation panics on parts at the ends of T's range, where its result can't fit.
fn is_stopped<T: Arithmetic>(operation: Operation, least: T, most: T) -> Bool {
  (z, w) = (ComplexOver(most, least), ComplexOver(least, most))
  tasks.isolated(() => match operation {
    :add => _ = z.add(z)
    :sub => _ = z.sub(w)
    :mul => _ = z.mul(ComplexOver(most, most.sub(most)))
    :neg => _ = z.neg()
    :conj => _ = z.conj()
    :abs_squared => _ = ComplexOver(most, most.sub(most)).abs_squared()
  }) catch tasks.StopReport(_) {
    return true
  }

  false
}

test "a fixed-size integer that overflows panics, and doesn't wrap or saturate" {
  sim.allow_panics(5)
  operation = each(Operation.all)
  expect is_stopped(operation, i8.min_value(), i8.max_value())
  expect is_stopped(operation, i16.min_value(), i16.max_value())
  expect is_stopped(operation, i32.min_value(), i32.max_value())
  expect is_stopped(operation, Int.min_value(), Int.max_value())
  expect is_stopped(operation, i128.min_value(), i128.max_value())
}

test "a step that overflows panics, even if the result would fit" {
  sim.allow_panics(1)
  fits = ComplexOver<i8>(11, 5)
  expect fits.mul(fits) == ComplexOver<i8>(96, 110)

  // The square is 119 + 120i, but 12 * 12 is over 127.
  z = ComplexOver<i8>(12, 5)
  expect tasks.isolated(() => z.mul(z)) fails tasks.StopReport { .. }
}

test "float parts use their own arithmetic, which can overflow where `Complex` doesn't" {
  plain = ComplexOver<F32>(2e19, 8e18)
  expect plain.mul(plain) == ComplexOver<F32>(F32.infinity(), 3.2e38)

  z = Complex<F32>(2e19, 8e18)
  expect z * z == Complex<F32>(3.36e38, 3.2e38)
}

test "big integers stay exact" {
  two = big.Integer.from_int(2)
  one = big.Integer.from_int(1)
  var z = ComplexOver(two, one)
  for _ in 0..8 { z = z.mul(z) }
  expect z.abs_squared() == big.Integer.from_int(5).pow(256)
}

// A user's own type, which is kept in its lowest terms.
data Fraction { top: Int, bottom: Int }

fn Fraction.new(top: Int, bottom: Int) -> Fraction {
  common = top.gcd(bottom)
  Fraction { top: top / common, bottom: bottom / common }
}

Fraction is Arithmetic {
  fn add(self, other: Fraction) -> Fraction {
    Fraction(@top * other.bottom + other.top * @bottom, @bottom * other.bottom)
  }

  fn sub(self, other: Fraction) -> Fraction { @add(other.neg()) }
  fn mul(self, other: Fraction) -> Fraction { Fraction(@top * other.top, @bottom * other.bottom) }
  fn neg(self) -> Fraction { Fraction(-@top, @bottom) }
}

test "a user's fractions stay exact" {
  expect_arithmetic(n => Fraction(n, 1))

  z = ComplexOver(Fraction(3, 5), Fraction(4, 5))
  expect z.mul(z) == ComplexOver(Fraction(-7, 25), Fraction(24, 25))
  expect z.mul(z.conj()) == ComplexOver(Fraction(1, 1), Fraction(0, 1))
}
