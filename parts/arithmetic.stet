// Products of complex floats. Sums and differences come from the `is vector` line.

part of complex

// This is `self * other`. A part of the result is only infinite if its value is too large, or if an
// operand is infinite.
pub fn Complex.times(self, other: Complex<T>) -> Complex<T> {
  Complex<T>.nearest(product(@to_f64(), other.to_f64()))
}

fn product(z: Complex, w: Complex) -> Complex {
  plain = plain_product(z, w)
  if plain.is_finite() { plain } else { extreme_product(z, w) }
}

fn plain_product(z: Complex, w: Complex) -> Complex {
  Complex(z.re * w.re - z.im * w.im, z.re * w.im + z.im * w.re)
}

fn extreme_product(z: Complex, w: Complex) -> Complex {
  if z.is_finite() and w.is_finite() { return from_wide(to_wide(z).mul(to_wide(w))) }
  if z.is_nan() or w.is_nan() { return undefined }

  // The formula can make NaNs of both parts, when the product should be infinite.
  plain = plain_product(z, w)
  if plain.is_infinite() { plain } else { plain_product(direction(z), direction(w)) * infinity }
}

// Returns a finite number that points the same way as z, which mustn't be NaN.
fn direction(z: Complex) -> Complex {
  if z.is_finite() { z } else { Complex(unit_if_infinite(z.re), unit_if_infinite(z.im)) }
}

fn unit_if_infinite(x: F64) -> F64 {
  if x.abs() == infinity { x.sign() } else { (0.0).copysign(x) }
}

fn to_wide(z: Complex) -> ComplexOver<Wide> { ComplexOver(Wide(z.re), Wide(z.im)) }

fn from_wide(z: ComplexOver<Wide>) -> Complex { Complex(z.re.to_f64(), z.im.to_f64()) }
