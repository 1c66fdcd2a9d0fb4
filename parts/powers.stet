// Powers. Those with an exponent that isn't whole have the cut of `ln`.

part of complex

// `powf` multiplies up to this exponent. Past it, polar form is often more accurate.
const largest_multiplied_exponent = 64

// Returns self^n by repeated multiplication, so the error grows with n, but a power of small whole
// parts is exact. Anything to the power 0 is 1.
pub fn Complex.powi(self, n: Int) -> Complex<T> { @by_symmetry(z => upper_powi(z, n)) }

// Returns the principal value of self^exponent, for a real exponent. Anything to the power 0 is 1.
// Zero to a positive power is zero, and to a negative power it's infinite.
pub fn Complex.powf(self, exponent: T) -> Complex<T> {
  @by_symmetry(z => upper_powf(z, F64(exponent)))
}

// Returns the principal value of self^exponent, which is e^(exponent * ln(self)). Anything to the
// power 0 is 1. Zero to any other power is zero if the exponent's real part is positive, infinite
// if it's negative, and NaN if it's zero.
pub fn Complex.pow(self, exponent: Complex<T>) -> Complex<T> {
  // The exponent has to be mirrored whenever the base is.
  mirrored = if has_minus_sign(F64(@im)) { exponent.conj() } else { exponent }
  @by_symmetry(z => upper_pow(z, mirrored.to_f64()))
}

fn upper_pow(z: Complex, exponent: Complex) -> Complex {
  if exponent.im == 0 { return upper_powf(z, exponent.re) }
  if z.is_nan() or exponent.is_nan() { return undefined }

  // These spiral without end, so the result has a magnitude but no direction.
  if z.is_zero() or z.is_infinite() { return stretched(undefined, (exponent.re * ln_abs(z)).exp()) }

  logarithm = product(exponent, upper_ln(z))
  stretched_by_exp(unit_at(logarithm.im), logarithm.re)
}

fn upper_powf(z: Complex, exponent: F64) -> Complex {
  whole = exponent.to_int(-largest_multiplied_exponent, largest_multiplied_exponent)
  power = if whole is some(n) and F64(n) == exponent {
    multiplied_power(z, n)
  } else {
    polar_power(z, exponent)
  }

  with_agreed_zero(power, z, exponent)
}

fn upper_powi(z: Complex, n: Int) -> Complex {
  with_agreed_zero(multiplied_power(z, n), z, short_exponent(n))
}

// An even power of a number on a diagonal lands on an axis, and the base has no zero to say on
// which side. So a real zero is positive, and an imaginary one has the exponent's sign. The base
// has to be above the real axis.
fn with_agreed_zero(power: Complex, base: Complex, exponent: F64) -> Complex {
  if not is_on_diagonal(base) or exponent == 0 { return power }
  rest = (exponent % 4).abs()
  if rest == 0 { return Complex(power.re, (0.0).copysign(exponent)) }
  if rest == 2 { Complex(0.0, power.im) } else { power }
}

fn is_on_diagonal(z: Complex) -> Bool { z.re.abs() == z.im.abs() and z.re != 0 and z.is_finite() }

// Returns a small number with n's sign and its remainder by 8, which are all that set the direction
// of a power of a number on an axis or a diagonal. A large n would lose that remainder as a float.
fn short_exponent(n: Int) -> F64 { F64(n % 8 + 8 * n.sign()) }

fn polar_power(z: Complex, exponent: F64) -> Complex {
  if z.is_nan() or exponent.is_nan() { return undefined }

  // Eight times a diagonal's angle is whole turns. They drop out, or a huge angle would be rounded.
  factor = if is_on_diagonal(z) and exponent % 1 == 0 { exponent % 8 } else { exponent }
  unit = angle_of(z).times(factor).unit()

  // The real `pow` is the more accurate way, unless the magnitude has already lost digits that
  // matter, by being close to 1 or out of range.
  magnitude = z.abs()
  is_exact = z.re == 0 or z.im == 0
  is_sound = F64.smallest_normal() <= magnitude <= 0.5 or 2 <= magnitude < infinity
  power = magnitude.pow(exponent)
  if (is_exact or is_sound) and power.is_finite() { return stretched(unit, power) }
  stretched_by_exp(unit, exponent * ln_abs(z))
}

fn multiplied_power(z: Complex, n: Int) -> Complex {
  if n == 0 { return one }
  if n == 1 { return z }

  // These point along an axis or a diagonal, and their magnitude only depends on n's sign.
  if z.is_zero() or not z.is_finite() { return polar_power(z, short_exponent(n)) }

  count = u64(i128(n).abs())
  ComplexOver { re, im } = repeated_product(ComplexOver(z.re, z.im), count)
  plain = Complex(re, im)

  // A tiny part of z may have underflowed on the way, which `plain` alone wouldn't show.
  if is_moderate(z) and is_moderate(plain) and not plain.is_zero() {
    return if n > 0 { plain } else { plain.reciprocal() }
  }

  wide = repeated_product(to_wide(z), count)
  if n > 0 { from_wide(wide) } else { wide_reciprocal(wide) }
}

// Returns z^count, for a count of 1 or more. It doesn't start from 1, since a product with 1 + 0i
// can change the sign of a zero.
fn repeated_product<N: Arithmetic>(z: ComplexOver<N>, count: u64) -> ComplexOver<N> {
  var power = z
  for bit in reverse 0..63 - Int(count.leading_zeros()) {
    power = power.mul(power)
    if ((count >> bit) & 1) == 1 { power = power.mul(z) }
  }

  power
}

fn wide_reciprocal(z: ComplexOver<Wide>) -> Complex {
  bottom = z.abs_squared()
  from_wide(ComplexOver(z.re.div(bottom), z.im.neg().div(bottom)))
}
