// Whole powers of a number whose parts are equal in size, with each kind of exponent.
import complex { Complex }
import random
import ./helpers { c, have_same_sign, inf, is_close, is_same, largest, smallest }

// Returns z^n with n as an integer, as a real and as a complex number with either zero.
fn powers<T: Float + Ordered>(z: Complex<T>, n: Int) -> List<Complex> {
  x = T(n)
  [z.powi(n), z.powf(x), z.pow(Complex(x, T(0.0))), z.pow(Complex(x, T(-0.0)))].map(
    power => power.to_f64()
  )
}

fn powers_in_both_sizes(z: Complex, n: Int) -> List<Complex> {
  powers(z, n) + powers(Complex<F32>.nearest(z), n)
}

test "a power is on the same side of the cut however its exponent is given" {
  side = each(1.0, -1.0)
  for power in powers(c(-1, side), 68) {
    expect is_close(power, c(-17179869184, 0), epsilons: 16)
    expect power.im.bits() == (side * 0).bits()
    expect is_close(power.sqrt(), c(0, side * 131072), epsilons: 16)
  }
}

test "an imaginary zero goes by the signs of the base's imaginary part and the exponent" {
  for power in powers_in_both_sizes(c(1, 1), 12) {
    expect is_same(power, c(-64, 0)) and is_same(power.sqrt(), c(0, 8))
  }

  for power in powers_in_both_sizes(c(1, 1), 8) { expect is_same(power, c(16, 0)) }
  for power in powers_in_both_sizes(c(-1, 1), 4) { expect is_same(power, c(-4, 0)) }
  for power in powers_in_both_sizes(c(-1, 1), -4) { expect is_same(power, c(-0.25, -0.0)) }
}

test "a real zero is positive" {
  for power in powers(c(-1, 1), 66) {
    expect power.re.bits() == 0 and is_close(power, c(0, -8589934592), epsilons: 16)
  }
}

test "a huge real exponent points the same way as an integer one" {
  for power in powers(c(-1, 1), 9_007_199_254_740_994) { expect is_same(power, c(0, -inf)) }
  for power in powers(c(-1, 1), 18_014_398_509_481_988) { expect is_same(power, c(-inf, 0)) }
  for power in powers(c(-1, 1), 3_002_399_751_580_331) { expect is_same(power, c(inf, inf)) }
}

test "a repeated product can be on the other side of the cut from the power" {
  z = c(1, -1)
  product = z * z * z * z
  expect is_same(product, c(-4, 0)) and is_same(product.sqrt(), c(0, 2))
  expect is_same(z.powi(4), c(-4, -0.0)) and is_same(z.powi(4).sqrt(), c(0, -2))
}

test "a base that's off the diagonals has no part in that rule" {
  for power in powers(c(-2, -0.0), 3) { expect is_same(power, c(-8, -0.0)) }
  for power in powers(c(1, 2), 5) { expect is_same(power, c(41, -38)) }
}

test "a power that isn't whole, or of an infinite base, counts as just short of its axis" {
  side = each(1.0, -1.0)
  z = c(-1, side)
  expect z.powf(4.0 / 3).im.bits() == (side * 0).bits()
  expect z.powf(8.0 / 3).im.bits() == (-side * 0).bits()

  infinite = c(inf, side * inf)
  for power in powers(infinite, 4) { expect is_same(power, c(-inf, side * 0)) }
  for power in powers(infinite, 6) { expect is_same(power, c(-0.0, -side * inf)) }
  for power in powers(infinite, 8) { expect is_same(power, c(inf, -side * 0)) }
}

// Returns the signs that the parts of z^n should have, by counting eighths of a turn. A part that's
// exactly zero is that zero, and any other is 1 or -1.
fn right_signs(z: Complex, n: Int) -> Complex {
  eighths = (if z.re > 0 { 1 } else { 3 }) * (if z.im > 0 { 1 } else { -1 })
  zero = if (z.im > 0) == (n > 0) { 0.0 } else { -0.0 }
  compass = [c(1, zero), c(1, 1), c(0, 1), c(-1, 1), c(-1, zero), c(-1, -1), c(0, -1), c(1, -1)]
  compass[(eighths * (n % 8)).floor_mod(8)]
}

fn has_signs(z: Complex, signs: Complex) -> Bool {
  has_sign(z.re, signs.re) and has_sign(z.im, signs.im)
}

// A part that overflows or underflows still has its sign.
fn has_sign(part: F64, sign: F64) -> Bool {
  not part.is_nan() and have_same_sign(part, sign) and (sign != 0 or part == 0)
}

// T has to hold the size and n exactly.
fn expect_right_signs<T: Float + Ordered>(size: T, n: Int) {
  for z in [
    Complex(size, size),
    Complex(-size, size),
    Complex(-size, -size),
    Complex(size, -size),
  ] {
    signs = right_signs(z.to_f64(), n)
    for power in powers(z, n) { expect has_signs(power, signs) }
  }
}

test "each part of a small whole power has the right sign" {
  size = each(smallest, 1e-200, 0.3, (0.5).sqrt(), 1.0, 3.0, 1e200, largest)
  for n in -140..=140 {
    if n != 0 { expect_right_signs(size, n) }
  }
}

// Returns a whole number other than 0, which a float with that many bits can hold exactly.
fn any_exponent(edit rng: random.Rng, bits: Int) -> Int {
  size = 1 + rng.below(62)
  shift = max(size - bits, 0)
  digits = 1 + rng.below(1 << (size - shift))
  (2 * rng.below(2) - 1) * (digits << shift)
}

test "each part of any whole power has the right sign" (seed: u64) {
  var rng = random.new(seed)
  for _ in 0..20 {
    fraction = 1 + rng.float()
    for size in [(0.5).sqrt(), fraction, fraction.ldexp(rng.below(276) - 149)] {
      expect_right_signs(size, any_exponent(edit rng, bits: 53))
      expect_right_signs(F32(size), any_exponent(edit rng, bits: 24))
    }

    expect_right_signs(fraction.ldexp(rng.below(2098) - 1074), any_exponent(edit rng, bits: 53))
  }
}

test "so does each part of a power whose exponent is at the end of its range" {
  z = c(each(1.0, -1.0), each(1.0, -1.0))
  for n in [Int.max_value(), Int.max_value() - 1, Int.min_value(), Int.min_value() + 2] {
    expect has_signs(z.powi(n), right_signs(z, n))
  }

  // These are multiples of 8.
  for x in [1e19, 1e300, largest] {
    expect has_signs(z.powf(x), right_signs(z, 8)) and has_signs(z.powf(-x), right_signs(z, -8))
  }
}
