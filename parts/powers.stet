// Powers. Those with an exponent that isn't whole have the cut of `ln`.

part of complex

// `powf` multiplies up to this exponent. Past it, polar form is often more accurate.
const largest_multiplied_exponent = 64

// A real exponent, and whether the power is found by repeated multiplication or in polar form.
type RealExponent = multiplied(Int) | polar(F64)

// Returns self^n by repeated multiplication, so the error grows with n, but a power of small whole
// parts is exact. Anything to the power 0 is 1.
pub fn Complex.powi(self, n: Int) -> Complex<T> {
  @by_symmetry(z => upper_real_power(z, :multiplied(n)))
}

// Returns the principal value of self^exponent, for a real exponent. Anything to the power 0 is 1.
// Zero to a positive power is zero, and to a negative power it's infinite.
pub fn Complex.powf(self, exponent: T) -> Complex<T> {
  @by_symmetry(z => upper_powf(z, F64(exponent)))
}

// Returns the principal value of self^exponent, which is e^(exponent * ln(self)). Anything to the
// power 0 is 1. Zero to any other power is zero if the exponent's real part is positive, infinite
// if it's negative, and NaN if it's zero.
pub fn Complex.pow(self, exponent: Complex<T>) -> Complex<T> {
  // The exponent has to be mirrored whenever the base is.
  mirrored = mirrored_if_below(exponent, F64(@im))
  @by_symmetry(z => upper_pow(z, mirrored.to_f64()))
}

fn upper_pow(z: Complex, exponent: Complex) -> Complex {
  if exponent.im == 0 { return upper_powf(z, exponent.re) }
  if z.is_nan() or exponent.is_nan() { return undefined }

  // These spiral without end, so the result has a magnitude but no direction.
  if z.is_zero() or z.is_infinite() { return stretched(undefined, (exponent.re * ln_abs(z)).exp()) }

  logarithm = product(exponent, upper_ln(z))
  stretched_by_exp(unit_at(logarithm.im), logarithm.re)
}

inline fn upper_powf(z: Complex, exponent: F64) -> Complex {
  whole = exponent.to_int(-largest_multiplied_exponent, largest_multiplied_exponent)
  if whole is some(n) and F64(n) == exponent { return upper_real_power(z, :multiplied(n)) }
  upper_polar_power(z, exponent)
}

// This is apart so that `upper_powf` stays small, and a small whole exponent costs no extra call.
fn upper_polar_power(z: Complex, exponent: F64) -> Complex { upper_real_power(z, :polar(exponent)) }

// This is inline so that a caller, which knows its kind of exponent, pays nothing for the choice.
inline fn upper_real_power(z: Complex, exponent: RealExponent) -> Complex {
  if is_on_diagonal(z) and z.is_finite() and exponent.is_nonzero_whole() {
    return diagonal_power(z, exponent)
  }

  match exponent {
    :multiplied(n) => multiplied_power(z, n)
    :polar(x) => polar_power(z, x)
  }
}

fn RealExponent.is_nonzero_whole(self) -> Bool {
  match self {
    :multiplied(n) => n != 0
    :polar(x) => x != 0 and x % 1 == 0
  }
}

// Eight times the angle of an axis or a diagonal is whole turns. So for such a base, a whole
// exponent's sign and its remainder by 8 set the power's direction. This returns a small number
// with both, since a large multiple of the angle would be rounded.
fn RealExponent.without_whole_turns(self) -> F64 {
  match self {
    :multiplied(n) => F64(n % 8 + 8 * n.sign())
    :polar(x) => x % 8 + 8 * x.sign()
  }
}

fn polar_power(z: Complex, exponent: F64) -> Complex {
  if z.is_nan() or exponent.is_nan() { return undefined }
  stretched_by_power(angle_of(z).times(exponent).unit(), z, exponent)
}

// Returns unit * |z|^exponent.
fn stretched_by_power(unit: Complex, z: Complex, exponent: F64) -> Complex {
  // The real `pow` is the more accurate way, unless the magnitude has already lost digits that
  // matter, by being close to 1 or out of range.
  magnitude = z.abs()
  is_exact = z.re == 0 or z.im == 0
  is_sound = F64.smallest_normal() <= magnitude <= 0.5 or 2 <= magnitude < infinity
  power = magnitude.pow(exponent)
  if (is_exact or is_sound) and power.is_finite() { return stretched(unit, power) }
  stretched_by_exp(unit, exponent * ln_abs(z))
}

fn multiplied_power(z: Complex, n: Int) -> Complex {
  if n == 0 { return one }
  if n == 1 { return z }

  // These point along an axis or a diagonal, and their magnitude only depends on n's sign.
  if z.is_zero() or not z.is_finite() {
    return polar_power(z, RealExponent.multiplied(n).without_whole_turns())
  }

  count = u64(i128(n).abs())
  ComplexOver { re, im } = repeated_product(ComplexOver(z.re, z.im), count)
  plain = Complex(re, im)

  // A tiny part of z may have underflowed on the way, which `plain` alone wouldn't show.
  if is_moderate(z) and is_moderate(plain) and not plain.is_zero() {
    return if n > 0 { plain } else { plain.reciprocal() }
  }

  wide = repeated_product(to_wide(z), count)
  if n > 0 { from_wide(wide) } else { wide_reciprocal(wide) }
}

// Returns z^count, for a count of 1 or more. It doesn't start from 1, since a product with 1 + 0i
// can change the sign of a zero.
fn repeated_product<N: Arithmetic>(z: ComplexOver<N>, count: u64) -> ComplexOver<N> {
  var power = z
  for bit in reverse 0..63 - Int(count.leading_zeros()) {
    power = power.mul(power)
    if ((count >> bit) & 1) == 1 { power = power.mul(z) }
  }

  power
}
